// The heart of the app: whether a check has a pass that still stands. These are plain functions of
// the check, the release's candidates, and the check's results in the order that they were
// recorded. Each of a check's platforms is judged by itself. A platform of none is for a check that
// has none. The ways in are `overall`, for a check's status, and `lines`, for each platform's.
part standing_claims

import ../share/reopening
import ../share/statuses { Status }
import ../share/ticks
import ./rows { Candidate, Check, CheckEdit, TestResult }

// Each case holds the result that decides it.
pub type Standing =
  | untested
  | passed(TestResult)
  | failed(TestResult)
  | reopened(outdated: TestResult, candidate: Int)
  | edited(outdated: TestResult, last_edit: CheckEdit)

pub fn overall(check: Check, candidates: [Candidate], results: [TestResult]) -> Status {
  claim result == overall_status(check, candidates, results)

  statuses.worst(by_platform(check, candidates, results))
}

// Returns the status of each of the check's lines.
pub fn by_platform(check: Check, candidates: [Candidate], results: [TestResult]) -> List<Status> {
  claim result == required_platforms(check).map(it => status_on(check, it, candidates, results))
  claim statuses.worst(result) == overall_status(check, candidates, results)

  lines(check, candidates, results).map(line => line.standing().to_status())
}

pub fn Standing.to_status(self) -> Status {
  claim result == @status()

  match self {
    :untested => :untested
    :passed(_) => :passed
    :failed(_) => :failed
    :reopened(_, _) | :edited(_, _) => :reopened
  }
}

// ## Sorting out what bears on each platform

// All that decides how a check stands on one platform.
pub data Line {
  platform: Text?,
  changes: List<Int>,  // the numbers of the candidates that changed the check's areas there
  edits: List<CheckEdit>,
  results: List<TestResult>,
}

// Returns one for each of the check's platforms, or just one if it has none.
pub fn lines(check: Check, candidates: [Candidate], results: [TestResult]) -> List<Line> {
  claim are_lines_of(result, check, candidates, results)

  if not check.platforms.is_empty() { return lines_on(check.platforms, check, candidates, results) }
  [Line(check, none, changes_to(check.areas, candidates), results)]
}

// Returns one for each of these platforms, which the check needn't have any more.
pub fn lines_on(
  platforms: [Text],
  check: Check,
  candidates: [Candidate],
  results: [TestResult],
) -> List<Line> {
  claim result.size == platforms.size and every i in 0..platforms.size {
    result[i].platform == platforms[i] and result[i].is_true_of(check, candidates, results)
  }

  changes = changes_to(check.areas, candidates)
  platforms.map(id => Line(check, id, changes, results))
}

fn Line.new(check: Check, platform: Text?, changes: [Change], results: [TestResult]) -> Line {
  claim result.platform == platform
  claim every candidates: List<Candidate> {
    if sums_up(changes, check.areas, candidates) { result.is_true_of(check, candidates, results) }
  }

  Line {
    platform,
    changes: changes.filter_map(it => if it.reaches(platform) { some(it.number) } else { none }),
    edits: edits_on(check.edits, platform),
    results: results.filter(it => counts_on(it, platform)),
  }
}

pub fn Line.standing(self) -> Standing {
  claim every check: Check, candidates: List<Candidate>, results: List<TestResult> {
    if @is_true_of(check, candidates, results) {
      result.is_true_of(check, @platform, candidates, results)
    }
  }

  given(@changes, @edits, @results)
}

// Returns the result that it was showing until this candidate reopened it, or none if that didn't.
pub fn Line.shown_until(self, number: Int) -> TestResult? {
  claim every check: Check, candidates: List<Candidate>, results: List<TestResult> {
    if @is_true_of(check, candidates, results) {
      (result is not none) == is_reopened_by(number, check, @platform, candidates, results)
        and if result is some(shown) {
          was_showing(shown, number, check, @platform, candidates, results)
        }
    }
  }

  if not (@standing() is :reopened(_, by) and by == number) { return none }
  others = @changes.filter(it => it != number)
  before = given(others, @edits, @results)
  prove every check: Check, candidates: List<Candidate>, results: List<TestResult> {
    if @is_true_of(check, candidates, results) {
      before.is_true_of(check, @platform, candidates.filter(it => it.number != number), results)
    }
  } by {
    earlier = candidates.filter(it => it.number != number)
    prove are_changes(others, check.areas, @platform, earlier)
  }

  match before {
    :passed(shown) | :failed(shown) | :reopened(shown, _) | :edited(shown, _) => shown
    :untested => panic("only a line with results is reopened")
  }
}

// The last to be recorded comes first.
pub fn Line.open_failures(self) -> List<read TestResult> {
  open_failures(@edits, @results, unchanged_since(@changes)).map(at => @results[at])
}

// Returns the oldest candidate on which a new pass would clear an open failure.
pub fn Line.first_to_clear(self, failure: TestResult) -> Int {
  claim every at: Int, pass: TestResult {
    if is_uncleared_failure(@edits, @results, at) and @results[at] == failure {
      is_informed = pass.outcome is :pass
        and pass.revision >= @edits.size
        and last_seen(pass) >= failure.position
      is_uncleared_failure(@edits, @results + [pass], at)
        == not (is_informed and pass.candidate >= result)
    }
  }

  max(failure.candidate, @edits.last()?.candidate else 0)
}

// Whether no edit or candidate has outdated a result.
pub fn Line.is_current(self, recorded: TestResult) -> Bool {
  claim every areas: List<Text>, candidates: List<Candidate> {
    if are_changes(@changes, areas, @platform, candidates) {
      result
        == (follows_edits(recorded, @edits)
          and still_applies(recorded, areas, @platform, candidates))
    }
  }

  survives_edits(recorded, @edits) and first_change_after(recorded.candidate, @changes) is none
}

pub fn counts_on(recorded: TestResult, platform: Text?) -> Bool {
  claim result == bears_on(recorded, platform)

  id = platform else return not is_stray(recorded)
  recorded.check_platforms.has(id)
    and (recorded.platform == id or (recorded.platform is none and recorded.outcome is :failure))
}

// Whether a result never counts, since its platform didn't suit its check when it arrived.
pub fn is_stray(recorded: TestResult) -> Bool {
  had = recorded.check_platforms
  if recorded.outcome is :failure and (had.is_empty() or recorded.platform is none) { return false }
  if recorded.platform is some(id) { not had.has(id) } else { not had.is_empty() }
}

// Returns the edits up to the last that reopened the platform. Earlier ones for other platforms are
// left in, since a result's revision counts them all.
pub fn edits_on(edits: [CheckEdit], platform: Text?) -> [CheckEdit] {
  claim result == own_edits(edits, platform)

  for index, made in reverse edits {
    // The edits that have been passed over only added other platforms.
    invariant own_edits(edits[..index], platform) == own_edits(edits, platform)

    if reopening.reaches(made.only_on, platform) { return edits[..=index] }
  }

  edits[..0]
}

// What one candidate did to a check's areas. `narrowed_to` has the platforms of each narrowed tick.
type Change { number: Int, is_everywhere: Bool, narrowed_to: List<[Text]> }

fn Change.reaches(self, platform: Text?) -> Bool {
  @is_everywhere or @narrowed_to.any(it => ticks.reaches(it, platform))
}

// This is the costly part of judging a check, so call it once for each check, and not for each of
// its platforms, results or candidates.
fn changes_to(areas: [Text], candidates: [Candidate]) -> List<Change> {
  from candidates

  claim sums_up(result, areas, candidates)

  covered = Set.of(areas)
  candidates.map(it => Change {
    number: it.number,
    is_everywhere: it.changed.any(area => covered.has(area)),
    narrowed_to: it.narrowed.filter_map(tick => if covered.has(tick.area_id) {
      some(tick.platforms[..])
    } else {
      none
    }),
  })
}

// ## Judging one platform

// These take just what bears on it, as a Line has.
pub fn given(changes: [Int], edits: [CheckEdit], results: [TestResult]) -> Standing {
  claim every areas: List<Text>, platform: Text?, candidates: List<Candidate> {
    if are_changes(changes, areas, platform, candidates) {
      result.status() == status_of(areas, platform, edits, candidates, results)
        and result.holds_deciding_result(areas, platform, edits, candidates, results)
    }
  }

  // A candidate is named ahead of an edit, so this looks at the results that edits outdated too.
  newest = newest_result([], results) else return :untested
  if first_change_after(newest.candidate, changes) is some(number) {
    return :reopened(newest, number)
  }

  first = unchanged_since(changes)
  if open_failures(edits, results, first).first() is some(at) { return :failed(results[at]) }
  if newest_result(edits, results) is some(pass) and pass.candidate >= first {
    return :passed(pass)
  }

  :edited(newest, edits.last() else panic("only an edit can have outdated the newest result"))
}

pub fn survives_edits(recorded: TestResult, edits: [CheckEdit]) -> Bool {
  claim result == follows_edits(recorded, edits)

  last = edits.last() else return true
  recorded.revision >= edits.size
    and (recorded.outcome is :failure or recorded.candidate >= last.candidate)
}

// Every result since the areas last changed is about the same code.
fn unchanged_since(changes: [Int]) -> Int { changes.max() else 0 }

pub fn first_change_after(tested: Int, changes: [Int]) -> Int? {
  changes.filter(number => number > tested).min()
}

// Returns the last result for the newest candidate that has any, of those that survive `edits`.
fn newest_result(edits: [CheckEdit], results: [TestResult]) -> read TestResult? {
  from results

  claim if result is some(newest) {
    is_newest_result(newest, edits, results)
  } else {
    every it in results { not follows_edits(it, edits) }
  }

  var number = 0
  for done, recorded in results {
    invariant every at in 0..done {
      results[at].candidate <= number or not follows_edits(results[at], edits)
    }

    invariant number == 0 or any at in 0..done {
      results[at].candidate == number and follows_edits(results[at], edits)
    }

    if survives_edits(recorded, edits) { number = max(number, recorded.candidate) }
  }

  results.last_where(it => it.candidate == number and survives_edits(it, edits))
}

// Returns the indexes of the failures, on candidate `first` or a newer one, that no pass has
// cleared. The last to be recorded comes first.
pub fn open_failures(edits: [CheckEdit], results: [TestResult], first: Int) -> List<Int> {
  claim are_open_failures(result, 0, edits, results, first)

  var open = List<Int>()

  // For each candidate, the last position that a later pass on it had seen.
  var cleared = Map<Int, Int>()
  for index, recorded in reverse results {
    invariant are_open_failures(open, index, edits, results, first)
    invariant every at in index..results.size {
      it = results[at]
      if it.outcome is :pass and it.candidate >= first and follows_edits(it, edits) {
        cleared.get(it.candidate) is some(through) and through >= last_seen(it)
      }
    }

    invariant every candidate, through in cleared {
      any at in index..results.size {
        it = results[at]
        it.outcome is :pass
          and follows_edits(it, edits)
          and it.candidate == candidate
          and last_seen(it) == through
      }
    }

    if recorded.candidate < first or not survives_edits(recorded, edits) { continue }
    if recorded.outcome is :pass {
      through = last_seen(recorded)
      cleared[recorded.candidate] = max(through, cleared.get(recorded.candidate) else through)
    } else if not cleared.any(
      (candidate, through) => candidate >= recorded.candidate and through >= recorded.position
    ) {
      open.push(index)
    }
  }

  open
}

fn last_seen(pass: TestResult) -> Int { pass.seen.map(count => count - 1) else Int.max_value() }
