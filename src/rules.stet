// The rules that every change has to follow, whichever mutation makes it. Each `proved require` has
// `stet prove` show that no mutation can break the rule above it.
part of state

pub State is saved_state.Stored {
  keeps_members = true
  keeps_jobs = true
  staff_role = Role.manager.rank()

  fn rules(before: State, after: State, edit tx: Tx) {
    // A new table won't compile until it's listed here.
    State { names, original_names, releases: _, areas: _, checks, candidates: _, results, events } =
      after

    only_own_name = names.all_changes(before.names, (user_id, _, _) => user_id == tx.user_id)
    kept_names = tx.keeps_rule(
      "only a manager can set someone else's name",
      only_own_name or tx.role >= Role.manager.rank(),
    )
    proved require kept_names

    // Newer results have their own copy of the name, and a result is never changed.
    credit_stays = names.all_changes(
      before.names,
      (id, _, _) => keeps_original_name(before, after, id),
    )
      and original_names.all_changes(
        before.original_names,
        (id, _, _) => keeps_original_name(before, after, id),
      )
    kept_credit = tx.keeps_rule("no rename changes who a result says recorded it", credit_stays)
    proved require kept_credit

    tx.guard_rule("no two teammates come to share a name", names_stay_apart(before, after))

    kept_releases = tx.keeps_rule(
      "only its manager starts or changes a release",
      manager_owns_release(before, after, tx),
    )
    proved require kept_releases

    is_managers_plan = all_plan_changes(before, after, id => after.is_managed_by(tx, id))
    kept_plans = tx.keeps_rule("only its manager plans a release", is_managers_plan)
    proved require kept_plans

    tx.guard_rule("a platform is never renamed", platforms_keep_names(before, after))
    tx.guard_rule("a platform that's in use isn't removed", used_platforms_stay(before, after))

    checks_stay = checks.all_changes(before.checks, (_, _, now) => now is not none)
    kept_checks = tx.keeps_rule("a check is never erased", checks_stay)
    proved require kept_checks

    kept_edits = tx.keeps_rule(
      "a check's edits are never forgotten, and new areas or platforms take one",
      edits_stay(before, after),
    )
    proved require kept_edits

    earned_no_pass = edits_earn_no_pass(before, after)
    tx.guard_rule("no edit to a check makes it pass", earned_no_pass)
    if not tx.skips_proof {
      proved require if before.revisions_exist() { earned_no_pass }
      proved require if before.revisions_exist() { after.revisions_exist() }
    }

    kept_ticks =
      tx.keeps_rule("a candidate only ever gains or widens ticks", candidates_stay(before, after))
    proved require kept_ticks

    results_stay = results.all_old_rows(before.results, _ => false)
    kept_results = tx.keeps_rule("a result is never changed or removed", results_stay)
    proved require kept_results

    kept_order = tx.keeps_rule(
      "a result goes after its check's earlier ones",
      results_come_last(before, after),
    )
    proved require kept_order

    events_stay = events.all_old_rows(before.events, _ => false)
    kept_events = tx.keeps_rule("a release's activity is never rewritten", events_stay)
    proved require kept_events

    kept_recording = tx.keeps_rule(
      "the team records results in their own names, for what exists",
      results_are_genuine(before, after, tx),
    )
    proved require kept_recording

    kept_shipping = tx.keeps_rule(
      "the manager ships the newest candidate, once every pass stands",
      ships_when_ready(before, after, tx),
    )
    proved require kept_shipping

    kept_closed =
      tx.keeps_rule("a release that has shipped never changes", shipped_stay_closed(before, after))
    proved require kept_closed

    kept_shelved = tx.keeps_rule(
      "a shelved release is only resumed or handed over",
      shelved_stay_closed(before, after),
    )
    proved require kept_shelved
  }

  fn invariants(before: State, after: State, edit guards: saved_state.Checks) {
    guards.guard_rule(
      "every tag is one of the release's areas or platforms",
      tags_exist(before, after),
    )

    used_areas_stay = after.areas.all_changes(before.areas, (key, _, now) => {
      now is not none or not after.is_area_used(key.0, key.1)
    })

    kept_areas = guards.keeps_rule("an area that's in use isn't removed", used_areas_stay)
    proved require kept_areas

    guards.guard_rule("checks are numbered from 1, with no gaps", checks_in_order(before, after))
    guards.guard_rule(
      "candidates are numbered from 1, with no gaps",
      candidates_in_order(before, after),
    )
    proved require if before.is_numbered() and guards.have_passed() { after.is_numbered() }
  }
}

fn keeps_original_name(before: State, after: State, user_id: Str) -> Bool {
  original = before.original_name(user_id) else return true
  after.original_name(user_id) == original
}

// Earlier builds allowed namesakes, so this only tests new names and new teammates.
fn names_stay_apart(before: State, after: State) -> Bool {
  after.names.all_changes(before.names, (user_id, was, now) => {
    (some(previous), some(current)) = (was, now) else return true
    spelling.is_respelling(current, previous) or after.release_with_namesake(user_id) is none
  })
    and after.releases.all_changes(before.releases, (_, was, now) => {
      current = now else return true
      newcomers = current.team().filter(id => was?.has_on_team(id) != true)
      after.shared_name(current, newcomers) is none
    })
}

fn State.is_managed_by(self, tx: Tx, release_id: Str) -> Bool {
  @releases.get(release_id)?.manager_id == tx.user_id and tx.role >= Role.manager.rank()
}

// All that an admin can do to someone else's release is hand it over.
fn manager_owns_release(before: State, after: State, tx: Tx) -> Bool {
  after.releases.all_changes(before.releases, (id, was, now) => {
    current = now else return false
    previous = was else return after.is_managed_by(tx, id)
    before.is_managed_by(tx, id)
      or (tx.role >= Role.admin.rank() and is_hand_over(previous, current))
  })
}

// Nobody leaves the team, and nobody joins it but the new manager.
fn is_hand_over(was: Release, now: Release) -> Bool {
  now == Release { ..was, manager_id: now.manager_id, tester_ids: now.tester_ids }
    and now.manager_id != was.manager_id
    and now.has_on_team(was.manager_id)
    and was.tester_ids.all(id => now.has_on_team(id))
    and now.tester_ids.all(id => was.has_on_team(id))
}

// Tests the id of each release whose areas, checks or candidates have changed.
fn all_plan_changes(before: State, after: State, rule: fn(Str) -> Bool) -> Bool {
  after.areas.all_changes(before.areas, (key, _, _) => rule(key.0))
    and after.checks.all_changes(before.checks, (key, _, _) => rule(key.0))
    and after.candidates.all_changes(before.candidates, (key, _, _) => rule(key.0))
}

fn platforms_keep_names(before: State, after: State) -> Bool {
  after.releases.all_changes(before.releases, (_, was, now) => {
    (some(previous), some(current)) = (was, now) else return true
    previous.platforms.all(it => current.platforms.has(it) or not current.has_platform(it.id))
  })
}

fn used_platforms_stay(before: State, after: State) -> Bool {
  after.releases.all_changes(before.releases, (id, was, now) => {
    (some(previous), some(current)) = (was, now) else return true
    previous.platforms.all(it => {
      current.has_platform(it.id) or not after.is_platform_used(private_rows.read_as(id), it.id)
    })
  })
}

fn edits_stay(before: State, after: State) -> Bool {
  after.checks.all_changes(before.checks, (_, was, now) => {
    current = now else return false
    previous = was else return current.edits.is_empty()
    count = previous.edits.size
    current.edits.size >= count
      and current.edits[..count] == previous.edits
      and is_accounted_for(previous, current, current.edits[count..])
  })
}

// Only an edit that just adds platforms, to a check that has some, may leave the rest standing.
fn is_accounted_for(was: Check, now: Check, new_edits: [CheckEdit]) -> Bool {
  new_edits.any(it => it.only_on.is_empty())
    or (now.areas == was.areas
      and now.platforms.is_empty() == was.platforms.is_empty()
      and was.platforms.all(id => now.platforms.has(id))
      and now.platforms.all(id => was.platforms.has(id) or new_edits.any(it => it.only_on.has(id))))
}

fn edits_earn_no_pass(before: State, after: State) -> Bool {
  after.checks.all_changes(before.checks, (key, was, now) => {
    (some(previous), some(current)) = (was, now) else return true
    before.has_passed(key.0, key.1, previous) or not after.has_passed(key.0, key.1, current)
  })
}

fn State.has_passed(self, release_id: Str, number: Int, check: Check) -> Bool {
  claim result == standing.passes_everywhere(
    check,
    @saved_candidates(release_id),
    @saved_results(release_id, number),
  )

  results = @read_results(private_rows.read_as(release_id), number)
  standing.overall(check, rows_under(@candidates, release_id), results) is :passed
}

fn candidates_stay(before: State, after: State) -> Bool {
  after.candidates.all_changes(before.candidates, (_, was, now) => {
    previous = was else return true
    current = now else return false
    current == Candidate { ..previous, changed: current.changed, narrowed: current.narrowed }
      and previous.changed.all(area_id => current.changed.has(area_id))
      and previous.narrowed.all(
        tick => current.changed.has(tick.area_id) or current.narrowed.any(it => {
          it.area_id == tick.area_id and tick.platforms.all(id => it.platforms.has(id))
        })
      )
  })
}

// A failure that was filed before an earlier pass would seem to have been cleared by it.
fn results_come_last(before: State, after: State) -> Bool {
  after.results.all_changes(before.results, (key, _, _) => before.sorts_after_results(key))
}

fn State.sorts_after_results(self, key: (Text, Int, Text)) -> Bool {
  claim result == every id: Text {
    if @results.row((key.0, key.1, id)) is not none { id < key.2 }
  }

  earlier = @results.all().under((key.0, key.1)).keys()
  prove every it in earlier {
    it == (key.0, key.1, it.2) and @results.row((key.0, key.1, it.2)) is not none
  }

  earlier.all(it => it.2 < key.2)
}

// A pass for a candidate or a revision that's still to come would stand through its changes, and
// one that didn't say what its screen had would clear every failure.
fn results_are_genuine(before: State, after: State, tx: Tx) -> Bool {
  after.results.all_changes(before.results, (key, _, now) => {
    (release_id, number, _) = key
    stored = now else return true
    recorded = stored.read(private_rows.read_as(release_id)) else return false
    recorded.tester_id == tx.user_id
      and recorded.tester_name == before.names.get(tx.user_id)
      and before.releases.get(release_id) is some(release)
      and release.has_on_team(tx.user_id)
      and before.checks.get((release_id, number)) is some(check)
      and not check.is_dropped
      and recorded.revision <= check.edits.size
      and recorded.check_platforms == check.platforms
      and (recorded.platform is none or release.platforms.any(it => recorded.platform == it.id))
      and recorded.seen is some(count)
      and count <= recorded.position
      and before.candidates.has((release_id, recorded.candidate))
  })
}

fn ships_when_ready(before: State, after: State, tx: Tx) -> Bool {
  after.releases.all_changes(before.releases, (id, _, now) => {
    some(:shipped(candidate, _)) = now?.stage else return true
    before.is_managed_by(tx, id)
      and after.is_newest_in(id, candidate)
      and after.all_passes_stand(private_rows.read_as(id))
  })
}

fn shipped_stay_closed(before: State, after: State) -> Bool {
  after.releases.all_changes(before.releases, (id, _, _) => not before.has_shipped(id))
    and all_plan_changes(before, after, id => not before.has_shipped(id))
    and after.results.all_changes(before.results, (key, _, _) => not before.has_shipped(key.0))
}

fn State.has_shipped(self, release_id: Str) -> Bool {
  @releases.get(release_id)?.stage is some(:shipped(_, _))
}

fn shelved_stay_closed(before: State, after: State) -> Bool {
  after.releases.all_changes(before.releases, (_, was, now) => {
    previous = was else return true
    current = now else return false
    previous.stage is not :shelved
      or current == Release { ..previous, stage: :open }
      or is_hand_over(previous, current)
  })
    and all_plan_changes(before, after, id => not before.is_shelved(id))
    and after.results.all_changes(before.results, (key, _, _) => not before.is_shelved(key.0))
}

fn State.is_shelved(self, release_id: Str) -> Bool {
  @releases.get(release_id)?.stage is some(:shelved)
}

fn checks_in_order(before: State, after: State) -> Bool {
  after.checks.all_changes(before.checks, (key, _, now) => {
    now?.number == key.1 and 1 <= key.1 <= after.checks.count_under(key.0)
  })
}

fn candidates_in_order(before: State, after: State) -> Bool {
  after.candidates.all_changes(before.candidates, (key, _, now) => {
    now?.number == key.1 and (key.1 == 1 or after.candidates.has((key.0, key.1 - 1)))
  })
}

fn tags_exist(before: State, after: State) -> Bool {
  after.checks.all_changes(
    before.checks,
    (key, _, now) => after.has_areas(key.0, now?.areas else [])
      and after.has_platforms(key.0, now?.platforms else []),
  )
    and after.candidates.all_changes(
      before.candidates,
      (key, _, now) => after.has_areas(key.0, now?.areas_on(none) else [])
        and after.has_platforms(key.0, now?.narrowed.flat_map(tick => tick.platforms) else []),
    )
}

fn State.has_areas(self, release_id: Str, area_ids: [Text]) -> Bool {
  area_ids.all(area_id => @areas.has((release_id, area_id)))
}

fn State.has_platforms(self, release_id: Str, platform_ids: [Text]) -> Bool {
  platform_ids.all(id => @releases.get(release_id)?.has_platform(id) == true)
}
