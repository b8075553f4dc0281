// The heart of the app: whether a check has a pass that still stands. These are plain functions of
// the areas that the check covers, the release's candidates, and the check's results in the order
// that they were recorded.
part standing_claims

import ../share/statuses { Status }
import ./rows { Candidate, TestResult }

// Each case holds the result that decides it.
pub type Standing =
  | untested
  | passed(TestResult)
  | failed(TestResult)
  | reopened(outdated: TestResult, candidate: Int)

pub fn of(areas: [Text], candidates: [Candidate], results: [TestResult]) -> Standing {
  claim result.status() == status_of(areas, candidates, results)
  claim result.holds_deciding_result(areas, candidates, results)

  given(changes_to(areas, candidates), results)
}

// Returns the numbers of the candidates that changed any of `areas`. This is the costly part of
// judging a check, so call it once for each check, and not for each of its results or candidates.
pub fn changes_to(areas: [Text], candidates: [Candidate]) -> List<Int> {
  claim are_changes(result, areas, candidates)

  covered = Set.of(areas)
  candidates.filter(it => it.changed.any(area => covered.has(area))).map(it => it.number)
}

// This is `of`, for a caller that already has the check's `changes_to`.
pub fn given(changes: [Int], results: [TestResult]) -> Standing {
  claim every areas: List<Text>, candidates: List<Candidate> {
    if are_changes(changes, areas, candidates) {
      result.status() == status_of(areas, candidates, results)
        and result.holds_deciding_result(areas, candidates, results)
    }
  }

  newest = newest_result(results) else return :untested
  if first_change_after(newest.candidate, changes) is some(number) {
    return :reopened(newest, number)
  }

  // Every result since the areas last changed is about the same code.
  unchanged_since = changes.max() else 0
  if open_failure(results, unchanged_since) is some(failure) { return :failed(failure) }
  :passed(newest)
}

pub fn first_change_after(tested: Int, changes: [Int]) -> Int? {
  changes.filter(number => number > tested).min()
}

// Returns the last result for the newest candidate that has any.
fn newest_result(results: [TestResult]) -> TestResult? {
  claim if result is some(newest) { is_newest_result(newest, results) } else { results.is_empty() }

  number = try results.map(it => it.candidate).max()
  results.last_where(it => it.candidate == number)
}

// Returns the last failure, on candidate `first` or a newer one, that no pass has cleared.
fn open_failure(results: [TestResult], first: Int) -> TestResult? {
  claim (result is not none) == any at in 0..results.size {
    is_uncleared_failure(results, at) and results[at].candidate >= first
  }

  claim if result is some(failure) {
    any at in 0..results.size {
      results[at] == failure
        and failure.candidate >= first
        and is_uncleared_failure(results, at)
        and every later in at + 1..results.size {
          not is_uncleared_failure(results, later) or results[later].candidate < first
        }
    }
  }

  var cleared_through = first - 1
  for index, recorded in reverse results {
    invariant cleared_through >= first - 1
    invariant every at in index..results.size { results[at].candidate <= cleared_through }
    invariant every at in index..results.size {
      not is_uncleared_failure(results, at) or results[at].candidate < first
    }

    invariant cleared_through == first - 1 or any at in index..results.size {
      results[at].outcome is :pass and results[at].candidate == cleared_through
    }

    if recorded.candidate <= cleared_through { continue }
    if recorded.outcome is :failure { return recorded }
    cleared_through = recorded.candidate
  }

  none
}
