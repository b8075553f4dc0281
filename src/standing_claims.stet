// What the brief says about passes, written out for the prover. None of this runs, and its spec
// functions share no helper with the code that they judge.
part of standing

spec fn touches(candidate: Candidate, areas: [Text], platform: Text?) -> Bool {
  any area in areas {
    ticks.is_changed(candidate.changed, candidate.narrowed, area, platform)
  }
}

pub spec fn are_changes(
  changes: [Int],
  areas: [Text],
  platform: Text?,
  candidates: [Candidate],
) -> Bool {
  (every it in candidates { changes.has(it.number) or not touches(it, areas, platform) })
    and every number in changes {
      any it in candidates { it.number == number and touches(it, areas, platform) }
    }
}

// No later candidate changed any area that the check covers, on that platform.
pub spec fn still_applies(
  recorded: TestResult,
  areas: [Text],
  platform: Text?,
  candidates: [Candidate],
) -> Bool {
  every candidate in candidates {
    candidate.number <= recorded.candidate or not touches(candidate, areas, platform)
  }
}

// It came after the check's last edit. A pass also has to be on the candidate that was then the
// newest, or a later one.
pub spec fn follows_edits(recorded: TestResult, edits: [CheckEdit]) -> Bool {
  edits.is_empty()
    or (recorded.revision >= edits.size
      and if recorded.outcome is :pass { recorded.candidate >= edits[edits.size - 1].candidate })
}

// Only a pass that's recorded afterward, on the same candidate or a newer one, clears a failure.
// Its tester's screen has to have had that failure.
pub spec fn is_uncleared_failure(edits: [CheckEdit], results: [TestResult], at: Int) -> Bool {
  0 <= at < results.size
    and results[at].outcome is :failure
    and follows_edits(results[at], edits)
    and every later in at + 1..results.size {
      results[later].outcome is :failure
        or results[later].candidate < results[at].candidate
        or not follows_edits(results[later], edits)
        or (results[later].seen is some(count) and count <= results[at].position)
    }
}

// `found` has the index of each uncleared failure from `start` on, beginning with the last.
pub spec fn are_open_failures(
  found: [Int],
  start: Int,
  edits: [CheckEdit],
  results: [TestResult],
  first: Int,
) -> Bool {
  (every at in found {
    start <= at <= found[0]
      and is_uncleared_failure(edits, results, at)
      and results[at].candidate >= first
  })
    and every at in start..results.size {
      if is_uncleared_failure(edits, results, at) and results[at].candidate >= first {
        found.has(at)
      }
    }
}

spec fn has_open_failure(
  areas: [Text],
  platform: Text?,
  edits: [CheckEdit],
  candidates: [Candidate],
  results: [TestResult],
) -> Bool {
  any at in 0..results.size {
    is_uncleared_failure(edits, results, at)
      and still_applies(results[at], areas, platform, candidates)
  }
}

// If several failures are open, the team is shown the one that was recorded last.
spec fn is_last_open_failure(
  failure: TestResult,
  areas: [Text],
  platform: Text?,
  edits: [CheckEdit],
  candidates: [Candidate],
  results: [TestResult],
) -> Bool {
  still_applies(failure, areas, platform, candidates) and any at in 0..results.size {
    results[at] == failure
      and is_uncleared_failure(edits, results, at)
      and every later in at + 1..results.size {
        not (is_uncleared_failure(edits, results, later)
          and still_applies(results[later], areas, platform, candidates))
      }
  }
}

// Of the results that follow the edits, none is for a newer candidate, and none for the same one
// was recorded afterward.
spec fn is_newest_result(newest: TestResult, edits: [CheckEdit], results: [TestResult]) -> Bool {
  follows_edits(newest, edits)
    and (every other in results {
      other.candidate <= newest.candidate or not follows_edits(other, edits)
    })
    and any at in 0..results.size {
      results[at] == newest and every later in at + 1..results.size {
        results[later].candidate < newest.candidate or not follows_edits(results[later], edits)
      }
    }
}

pub spec fn has_standing_pass(
  areas: [Text],
  platform: Text?,
  edits: [CheckEdit],
  candidates: [Candidate],
  results: [TestResult],
) -> Bool {
  (any pass in results {
    pass.outcome is :pass
      and follows_edits(pass, edits)
      and still_applies(pass, areas, platform, candidates)
  }) and not has_open_failure(areas, platform, edits, candidates, results)
}

pub spec fn is_first_change_after(
  tested: Int,
  number: Int,
  areas: [Text],
  platform: Text?,
  candidates: [Candidate],
) -> Bool {
  number > tested
    and (any candidate in candidates {
      candidate.number == number and touches(candidate, areas, platform)
    })
    and every between in candidates {
      not (tested < between.number < number and touches(between, areas, platform))
    }
}

pub spec fn status_of(
  areas: [Text],
  platform: Text?,
  edits: [CheckEdit],
  candidates: [Candidate],
  results: [TestResult],
) -> Status {
  if has_standing_pass(areas, platform, edits, candidates, results) { return :passed }
  if has_open_failure(areas, platform, edits, candidates, results) { return :failed }
  if results.is_empty() { :untested } else { :reopened }
}

pub spec fn Standing.status(self) -> Status {
  match self {
    :untested => :untested
    :passed(_) => :passed
    :failed(_) => :failed
    :reopened(_, _) | :edited(_, _) => :reopened
  }
}

pub spec fn Standing.holds_deciding_result(
  self,
  areas: [Text],
  platform: Text?,
  edits: [CheckEdit],
  candidates: [Candidate],
  results: [TestResult],
) -> Bool {
  match self {
    :untested => results.is_empty()
    :passed(pass) => is_newest_result(pass, edits, results)
      and pass.outcome is :pass
      and still_applies(pass, areas, platform, candidates)
    :failed(failure) => is_last_open_failure(failure, areas, platform, edits, candidates, results)
    :reopened(outdated, number) => is_newest_result(outdated, [], results)
      and is_first_change_after(outdated.candidate, number, areas, platform, candidates)
    :edited(outdated, last_edit) => is_newest_result(outdated, [], results)
      and still_applies(outdated, areas, platform, candidates)
      and edits.last() == last_edit
  }
}

// ## Platforms

pub spec fn required_platforms(check: Check) -> [Text?] {
  if check.platforms.is_empty() { [none] } else { check.platforms.map(id => some(id)) }
}

// A result counts on the platform that it names, if its check had that when it arrived. A failure
// that names none counts on each that the check had.
spec fn is_result_on(recorded: TestResult, id: Text) -> Bool {
  recorded.check_platforms.has(id) and match recorded.platform {
    some(named) => named == id
    none => recorded.outcome is :failure
  }
}

// A check with no platforms takes any failure, and a pass that names none. It also keeps what
// counted while it had some, though the edit that took the last of them off has outdated that.
pub spec fn bears_on(recorded: TestResult, platform: Text?) -> Bool {
  if platform is some(id) { return is_result_on(recorded, id) }
  if recorded.check_platforms.is_empty() {
    recorded.outcome is :failure or recorded.platform is none
  } else {
    any id in recorded.check_platforms { is_result_on(recorded, id) }
  }
}

pub spec fn own_results(results: [TestResult], platform: Text?) -> [TestResult] {
  results.filter(it => bears_on(it, platform))
}

pub spec fn is_edit_on(made: CheckEdit, platform: Text?) -> Bool {
  made.only_on.is_empty() or platform is none or any id in made.only_on { platform == id }
}

// For one platform, it's as if the latest edits hadn't been made, if they only added others.
pub spec fn own_edits(edits: [CheckEdit], platform: Text?) -> [CheckEdit] {
  claim result.size <= edits.size and result == edits[..result.size]
  claim result.is_empty() or is_edit_on(edits[result.size - 1], platform)
  claim every at in result.size..edits.size { not is_edit_on(edits[at], platform) }

  if edits.is_empty() or is_edit_on(edits[edits.size - 1], platform) { return edits }
  own_edits(edits[..edits.size - 1], platform)
}

spec fn sums_up(changes: [Change], areas: [Text], candidates: [Candidate]) -> Bool {
  changes.size == candidates.size and every i in 0..candidates.size {
    changes[i].number == candidates[i].number and every platform: Text? {
      changes[i].reaches(platform) == touches(candidates[i], areas, platform)
    }
  }
}

pub spec fn are_lines_of(
  lines: [Line],
  check: Check,
  candidates: [Candidate],
  results: [TestResult],
) -> Bool {
  required = required_platforms(check)
  lines.size == required.size and every i in 0..required.size {
    lines[i].platform == required[i] and lines[i].is_true_of(check, candidates, results)
  }
}

pub spec fn Line.is_true_of(
  self,
  check: Check,
  candidates: [Candidate],
  results: [TestResult],
) -> Bool {
  are_changes(@changes, check.areas, @platform, candidates)
    and @edits == own_edits(check.edits, @platform)
    and @results == own_results(results, @platform)
}

pub spec fn status_on(
  check: Check,
  platform: Text?,
  candidates: [Candidate],
  results: [TestResult],
) -> Status {
  status_of(
    check.areas,
    platform,
    own_edits(check.edits, platform),
    candidates,
    own_results(results, platform),
  )
}

pub spec fn Standing.is_true_of(
  self,
  check: Check,
  platform: Text?,
  candidates: [Candidate],
  results: [TestResult],
) -> Bool {
  (edits, own) = (own_edits(check.edits, platform), own_results(results, platform))
  @status() == status_on(check, platform, candidates, results)
    and @holds_deciding_result(check.areas, platform, edits, candidates, own)
}

// It's the first candidate to change the check's areas there since the newest result.
pub spec fn is_reopened_by(
  number: Int,
  check: Check,
  platform: Text?,
  candidates: [Candidate],
  results: [TestResult],
) -> Bool {
  opaque

  own = own_results(results, platform)
  any newest in own {
    (every other in own { other.candidate <= newest.candidate })
      and is_first_change_after(newest.candidate, number, check.areas, platform, candidates)
  }
}

// Without that candidate, this is the result that's picked.
pub spec fn was_showing(
  shown: TestResult,
  number: Int,
  check: Check,
  platform: Text?,
  candidates: [Candidate],
  results: [TestResult],
) -> Bool {
  any before: Standing {
    before.is_true_of(check, platform, candidates.filter(it => it.number != number), results)
      and before is :passed(picked) | :failed(picked) | :reopened(picked, _) | :edited(picked, _)
      and picked == shown
  }
}

pub spec fn overall_status(check: Check, candidates: [Candidate], results: [TestResult]) -> Status {
  opaque

  claim (result is :passed) == passes_everywhere(check, candidates, results)

  each_status = required_platforms(check).map(it => status_on(check, it, candidates, results))
  if each_status.has(:failed) { return :failed }
  if each_status.has(:reopened) { return :reopened }
  if each_status.has(:untested) { :untested } else { :passed }
}

pub spec fn passes_everywhere(
  check: Check,
  candidates: [Candidate],
  results: [TestResult],
) -> Bool {
  opaque

  every platform in required_platforms(check) {
    status_on(check, platform, candidates, results) is :passed
  }
}

// ## Harm that must never happen

// How the real code judges one platform, for the rules below to speak of.
fn judged(
  check: Check,
  platform: Text?,
  candidates: [Candidate],
  results: [TestResult],
) -> Standing {
  claim result.is_true_of(check, platform, candidates, results)

  Line(check, platform, changes_to(check.areas, candidates), results).standing()
}

// Nobody ships a change that hasn't been tested.
pub proof fn untested_change_never_passes(
  check: Check,
  platform: Text?,
  candidates: [Candidate],
  results: [TestResult],
) {
  claim every candidate in candidates {
    if touches(candidate, check.areas, platform)
        and results.all(it => it.candidate < candidate.number) {
      judged(check, platform, candidates, results) is not :passed(_)
    }
  }
}

// A failure on the newest candidate can't be hidden by passes on older ones, whenever they arrive.
// Only a later edit takes its place.
pub proof fn old_pass_never_hides_failure(
  check: Check,
  platform: Text?,
  candidates: [Candidate],
  results: [TestResult],
) {
  claim every failure in results {
    if failure.outcome is :failure
        and bears_on(failure, platform)
        and failure.revision == check.edits.size
        and candidates.all(it => it.number <= failure.candidate)
        and results.all(it => it.outcome is :failure or it.candidate < failure.candidate) {
      judged(check, platform, candidates, results) is :failed(_)
    }
  }
}

// Nobody ships over a failure that no passing tester was shown, in whatever order they were saved.
pub proof fn unseen_failure_stands(
  check: Check,
  platform: Text?,
  candidates: [Candidate],
  results: [TestResult],
) {
  claim every failure in results {
    if failure.outcome is :failure
        and bears_on(failure, platform)
        and failure.revision == check.edits.size
        and still_applies(failure, check.areas, platform, candidates)
        and results.all(
          it => it.outcome is :failure or (it.seen is some(count) and count <= failure.position)
        ) {
      judged(check, platform, candidates, results) is :failed(_)
    }
  }
}

// Nobody ships a check that hasn't been passed as it now reads, whatever areas it's left with.
pub proof fn edited_check_needs_new_pass(
  check: Check,
  platform: Text?,
  candidates: [Candidate],
  results: [TestResult],
) {
  claim if check.edits.last() is some(last)
      and is_edit_on(last, platform)
      and judged(check, platform, candidates, results) is :passed(_) {
    any it in results {
      it.outcome is :pass and it.revision >= check.edits.size and it.candidate >= last.candidate
    }
  }
}

// An edit leaves nothing that was recorded before it, whether that's a pass or a failure.
pub proof fn edit_outdates_every_result(
  check: Check,
  platform: Text?,
  candidates: [Candidate],
  results: [TestResult],
) {
  claim if check.edits.last() is some(last)
      and is_edit_on(last, platform)
      and results.all(it => it.revision < check.edits.size) {
    judged(check, platform, candidates, results).status()
      == if own_results(results, platform).is_empty() { Status.untested } else { :reopened }
  }
}

// A candidate that changed none of a check's areas neither costs it a pass nor hides its failure.
pub proof fn unrelated_change_keeps_standing(
  check: Check,
  platform: Text?,
  before: [Candidate],
  added: Candidate,
  after: [Candidate],
  results: [TestResult],
) {
  claim if after == before + [added] and not touches(added, check.areas, platform) {
    judged(check, platform, after, results) == judged(check, platform, before, results)
  }
}

// The manager is never shown a preview that entering the candidate then contradicts.
pub proof fn forecast_comes_true(
  check: Check,
  platform: Text?,
  before: [Candidate],
  added: Candidate,
  after: [Candidate],
  results: [TestResult],
) {
  require after == before + [added], before.all(it => it.number < added.number)
  require results.all(it => it.candidate < added.number)

  changed = added.areas_on(platform)
  is_edited = judged(check, platform, before, results) is :edited(_, _)
  forecast = status_on(check, platform, before, results).forecast(is_edited, check.areas, changed)
  claim (forecast is :reopens)
    == (judged(check, platform, after, results) is :reopened(_, by) and by == added.number)
  claim (forecast is :reopens) == is_reopened_by(added.number, check, platform, after, results)
  claim (forecast is :carries_pass) == (judged(check, platform, after, results) is :passed(_))
}

// A pass on Android never hides a crash on an iPhone, and the crash never costs Android its pass.
pub proof fn platforms_stay_apart(
  check: Check,
  platform: Text,
  candidates: [Candidate],
  before: [TestResult],
  added: TestResult,
  after: [TestResult],
) {
  claim if after == before + [added] and added.platform is some(other) and other != platform {
    judged(check, platform, candidates, after) == judged(check, platform, candidates, before)
  }
}

// Nobody ships on a platform where nobody has passed the check.
pub proof fn each_platform_needs_its_own_pass(
  check: Check,
  candidates: [Candidate],
  results: [TestResult],
) {
  claim if overall(check, candidates, results) is :passed {
    every platform in check.platforms {
      any it in results { it.outcome is :pass and it.platform == platform }
    }
  }
}

// Giving a check another platform costs the rest nothing, whenever their results arrive.
pub proof fn added_platform_leaves_the_rest(
  before: Check,
  added: CheckEdit,
  after: Check,
  platform: Text,
  candidates: [Candidate],
  results: [TestResult],
) {
  require after.areas == before.areas, after.edits == before.edits + [added]
  claim if not added.only_on.is_empty() and not added.only_on.has(platform) {
    judged(after, platform, candidates, results) == judged(before, platform, candidates, results)
  }
}

// No edit turns a check that hadn't passed into one that has, whichever platforms it reopens.
pub proof fn edit_earns_no_pass(
  was: Check,
  now: Check,
  candidates: [Candidate],
  results: [TestResult],
) {
  require every it in results { it.revision <= was.edits.size }
  require (now.edits == was.edits
      and now.areas == was.areas
      and (every id in now.platforms { was.platforms.has(id) })
      and every id in was.platforms { now.platforms.has(id) })
    or (now.edits.size > was.edits.size and any platform in required_platforms(now) {
      is_edit_on(now.edits[now.edits.size - 1], platform)
    })

  claim passes_everywhere(was, candidates, results)
    or not passes_everywhere(now, candidates, results)
}
