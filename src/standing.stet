// The heart of the app: whether a check has a pass that still stands. These are plain functions of
// the areas that the check covers, the release's candidates, and the check's results in the order
// that they were recorded.
part standing_claims

import ../share/statuses { Status }
import ./rows { Candidate, TestResult }

// Each case holds the result that decides it.
pub type Standing =
  | untested
  | passed(TestResult)
  | failed(TestResult)
  | reopened(outdated: TestResult, candidate: Int)

pub fn of(areas: [Text], candidates: [Candidate], results: [TestResult]) -> Standing {
  claim result.status() == status_of(areas, candidates, results)
  claim result.holds_deciding_result(areas, candidates, results)

  newest = newest_result(results) else return :untested
  if changes_after(newest.candidate, areas, candidates).min() is some(number) {
    return :reopened(newest, number)
  }

  // Every result since the areas last changed is about the same code.
  unchanged_since = changes_after(0, areas, candidates).max() else 0
  prove every it in results {
    still_applies(it, areas, candidates) == (it.candidate >= unchanged_since)
  }

  if open_failure(results, unchanged_since) is some(failure) { return :failed(failure) }
  :passed(newest)
}

// Returns the numbers of the candidates after `number` that changed any of `areas`.
pub fn changes_after(number: Int, areas: [Text], candidates: [Candidate]) -> List<Int> {
  candidates
    .filter(later => later.number > number and later.changed.any(area => areas.has(area)))
    .map(later => later.number)
}

// Returns the last result for the newest candidate that has any.
fn newest_result(results: [TestResult]) -> TestResult? {
  claim if result is some(newest) { is_newest_result(newest, results) } else { results.is_empty() }

  number = try results.map(it => it.candidate).max()
  results.last_where(it => it.candidate == number)
}

// Returns the last failure, on candidate `first` or a newer one, that no pass has cleared.
fn open_failure(results: [TestResult], first: Int) -> TestResult? {
  claim (result is not none) == any at in 0..results.size {
    is_uncleared_failure(results, at) and results[at].candidate >= first
  }

  claim if result is some(failure) {
    any at in 0..results.size {
      results[at] == failure
        and failure.candidate >= first
        and is_uncleared_failure(results, at)
        and every later in at + 1..results.size {
          not is_uncleared_failure(results, later) or results[later].candidate < first
        }
    }
  }

  var cleared_through = first - 1
  for index, recorded in reverse results {
    invariant cleared_through >= first - 1
    invariant every at in index..results.size { results[at].candidate <= cleared_through }
    invariant every at in index..results.size {
      not is_uncleared_failure(results, at) or results[at].candidate < first
    }

    invariant cleared_through == first - 1 or any at in index..results.size {
      results[at].outcome is :pass and results[at].candidate == cleared_through
    }

    if recorded.candidate <= cleared_through { continue }
    if recorded.outcome is :failure { return recorded }
    cleared_through = recorded.candidate
  }

  none
}
