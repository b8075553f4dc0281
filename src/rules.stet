// The rules that every change has to follow, whichever mutation makes it. Each `proved require` has
// `stet prove` show that no mutation can break the rule above it.
part of state

pub State is saved_state.Stored {
  keeps_members = true
  keeps_jobs = true
  staff_role = Role.manager.rank()

  fn rules(before: State, after: State, edit tx: Tx) {
    // A new table won't compile until it's listed here.
    State { names, releases, areas, checks, candidates, results } = after

    only_own_name = names.all_changes(before.names, (user_id, _, _) => user_id == tx.user_id)
    tx.guard_rule(
      "only a manager can set someone else's name",
      only_own_name or tx.role >= Role.manager.rank(),
    )

    started_by_manager = releases.all_changes(before.releases, (_, was, now) => {
      was is not none or (now?.manager_id == tx.user_id and tx.role >= Role.manager.rank())
    })

    kept_starting = tx.keeps_rule("only a manager starts a release, as her own", started_by_manager)
    proved require kept_starting

    // All that an admin can do to someone else's release is change who works on it.
    changed_by_manager = releases.all_changes(before.releases, (id, was, now) => {
      previous = was else return true
      current = now else return false
      before.is_managed_by(tx, id)
        or (tx.role >= Role.admin.rank()
          and current == Release {
            ..previous,
            manager_id: current.manager_id,
            tester_ids: current.tester_ids,
          })
    })

    kept_changing = tx.keeps_rule("only its manager changes a release", changed_by_manager)
    proved require kept_changing

    planned_by_manager = areas.all_changes(
      before.areas,
      (key, _, _) => before.is_managed_by(tx, key.0),
    )
      and checks.all_changes(before.checks, (key, _, _) => before.is_managed_by(tx, key.0))
      and candidates.all_changes(before.candidates, (key, _, _) => before.is_managed_by(tx, key.0))
    kept_planning = tx.keeps_rule("only its manager plans a release", planned_by_manager)
    proved require kept_planning

    checks_stay = checks.all_changes(before.checks, (_, _, now) => now is not none)
    kept_checks = tx.keeps_rule("a check can be dropped, but never erased", checks_stay)
    proved require kept_checks

    candidates_stay = candidates.all_changes(before.candidates, (_, was, now) => {
      previous = was else return true
      current = now else return false
      current == Candidate { ..previous, changed: current.changed }
        and previous.changed.all(area_id => current.changed.has(area_id))
    })

    kept_candidates = tx.keeps_rule("a candidate only ever gains ticks", candidates_stay)
    proved require kept_candidates

    results_stay = results.all_old_rows(before.results, _ => false)
    kept_results = tx.keeps_rule("a result is never changed or removed", results_stay)
    proved require kept_results

    // A pass for a candidate that's still to come would stand through that candidate's changes.
    results_are_genuine = results.all_changes(before.results, (key, _, now) => {
      (release_id, number, _) = key
      stored = now else return true
      recorded = stored.read(private_rows.read_as(release_id)) else return false
      recorded.tester_id == tx.user_id
        and before.releases.get(release_id) is some(release)
        and release.has_on_team(tx.user_id)
        and before.checks.has((release_id, number))
        and before.candidates.has((release_id, recorded.candidate))
    })

    kept_recording = tx.keeps_rule(
      "the team records results in their own names, for what exists",
      results_are_genuine,
    )
    proved require kept_recording
  }

  fn invariants(before: State, after: State, edit guards: saved_state.Checks) {
    covered_exist = after.checks.all_changes(before.checks, (key, _, now) => {
      check = now else return true
      after.has_areas(key.0, check.areas)
    })

    guards.guard_rule("a check covers only the release's areas", covered_exist)

    changed_exist = after.candidates.all_changes(before.candidates, (key, _, now) => {
      candidate = now else return true
      after.has_areas(key.0, candidate.changed)
    })

    guards.guard_rule("a candidate changes only the release's areas", changed_exist)

    used_areas_stay = after.areas.all_changes(before.areas, (key, _, now) => {
      now is not none or not after.is_area_used(key.0, key.1)
    })

    guards.guard_rule("an area that's in use isn't removed", used_areas_stay)
  }
}

fn State.is_managed_by(self, tx: Tx, release_id: Str) -> Bool {
  @releases.get(release_id)?.manager_id == tx.user_id and tx.role >= Role.manager.rank()
}

fn State.has_areas(self, release_id: Str, area_ids: [Text]) -> Bool {
  area_ids.all(area_id => @areas.has((release_id, area_id)))
}
