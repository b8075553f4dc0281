// What the brief says about passes, written out for the prover. None of this runs, and it shares no
// helper with the code that it judges.
part of standing

spec fn touches(candidate: Candidate, areas: [Text]) -> Bool {
  any area in areas { candidate.changed.has(area) }
}

pub spec fn are_changes(changes: [Int], areas: [Text], candidates: [Candidate]) -> Bool {
  (every it in candidates { changes.has(it.number) or not touches(it, areas) })
    and every number in changes {
      any it in candidates { it.number == number and touches(it, areas) }
    }
}

// No later candidate changed any area that the check covers.
pub spec fn still_applies(recorded: TestResult, areas: [Text], candidates: [Candidate]) -> Bool {
  every candidate in candidates {
    candidate.number <= recorded.candidate or not touches(candidate, areas)
  }
}

// Only a pass that's recorded afterward, on the same candidate or a newer one, clears a failure.
spec fn is_uncleared_failure(results: [TestResult], at: Int) -> Bool {
  0 <= at < results.size
    and results[at].outcome is :failure
    and every later in at + 1..results.size {
      results[later].outcome is :failure or results[later].candidate < results[at].candidate
    }
}

spec fn has_open_failure(areas: [Text], candidates: [Candidate], results: [TestResult]) -> Bool {
  any at in 0..results.size {
    is_uncleared_failure(results, at) and still_applies(results[at], areas, candidates)
  }
}

// If several failures are open, the team is shown the one that was recorded last.
pub spec fn is_last_open_failure(
  failure: TestResult,
  areas: [Text],
  candidates: [Candidate],
  results: [TestResult],
) -> Bool {
  still_applies(failure, areas, candidates) and any at in 0..results.size {
    results[at] == failure
      and is_uncleared_failure(results, at)
      and every later in at + 1..results.size {
        not (is_uncleared_failure(results, later)
          and still_applies(results[later], areas, candidates))
      }
  }
}

// No result is for a newer candidate, and none for the same one was recorded afterward.
spec fn is_newest_result(newest: TestResult, results: [TestResult]) -> Bool {
  (every other in results { other.candidate <= newest.candidate }) and any at in 0..results.size {
    results[at] == newest
      and every later in at + 1..results.size { results[later].candidate < newest.candidate }
  }
}

pub spec fn has_standing_pass(
  areas: [Text],
  candidates: [Candidate],
  results: [TestResult],
) -> Bool {
  (any pass in results {
    pass.outcome is :pass and still_applies(pass, areas, candidates)
  }) and not has_open_failure(areas, candidates, results)
}

pub spec fn is_first_change_after(
  tested: Int,
  number: Int,
  areas: [Text],
  candidates: [Candidate],
) -> Bool {
  number > tested
    and (any candidate in candidates { candidate.number == number and touches(candidate, areas) })
    and every between in candidates {
      not (tested < between.number < number and touches(between, areas))
    }
}

pub spec fn status_of(areas: [Text], candidates: [Candidate], results: [TestResult]) -> Status {
  if has_standing_pass(areas, candidates, results) { return :passed }
  if has_open_failure(areas, candidates, results) { return :failed }
  if results.is_empty() { :untested } else { :reopened }
}

pub spec fn Standing.status(self) -> Status {
  match self {
    :untested => :untested
    :passed(_) => :passed
    :failed(_) => :failed
    :reopened(_, _) => :reopened
  }
}

pub spec fn Standing.holds_deciding_result(
  self,
  areas: [Text],
  candidates: [Candidate],
  results: [TestResult],
) -> Bool {
  match self {
    :untested => results.is_empty()
    :passed(pass) => is_newest_result(pass, results)
      and pass.outcome is :pass
      and still_applies(pass, areas, candidates)
    :failed(failure) => is_last_open_failure(failure, areas, candidates, results)
    :reopened(outdated, number) => is_newest_result(outdated, results)
      and is_first_change_after(outdated.candidate, number, areas, candidates)
  }
}

// ## Harm that must never happen

// Nobody ships a change that hasn't been tested.
pub proof fn untested_change_never_passes(
  areas: [Text],
  candidates: [Candidate],
  results: [TestResult],
) {
  claim every candidate in candidates {
    if touches(candidate, areas) and results.all(it => it.candidate < candidate.number) {
      of(areas, candidates, results) is not :passed(_)
    }
  }
}

// A failure on the newest candidate can't be hidden by passes on older ones, whenever they arrive.
pub proof fn old_pass_never_hides_failure(
  areas: [Text],
  candidates: [Candidate],
  results: [TestResult],
) {
  claim every failure in results {
    if failure.outcome is :failure
        and candidates.all(it => it.number <= failure.candidate)
        and results.all(it => it.outcome is :failure or it.candidate < failure.candidate) {
      of(areas, candidates, results) is :failed(_)
    }
  }
}

// A candidate that changed none of a check's areas neither costs it a pass nor hides its failure.
pub proof fn unrelated_change_keeps_standing(
  areas: [Text],
  before: [Candidate],
  added: Candidate,
  after: [Candidate],
  results: [TestResult],
) {
  claim if after == before + [added] and not touches(added, areas) {
    of(areas, after, results) == of(areas, before, results)
  }
}

// The manager is never shown a preview that entering the candidate then contradicts.
pub proof fn forecast_comes_true(
  areas: [Text],
  before: [Candidate],
  added: Candidate,
  after: [Candidate],
  results: [TestResult],
) {
  require after == before + [added], before.all(it => it.number < added.number)
  require results.all(it => it.candidate < added.number)

  forecast = status_of(areas, before, results).forecast(areas, added.changed)
  claim (forecast is :reopens)
    == (of(areas, after, results) is :reopened(_, by) and by == added.number)
  claim (forecast is :carries_pass) == (of(areas, after, results) is :passed(_))
}
