// Judges one line of a check at each candidate. This works back from the newest, forgetting each
// one in turn.
part of history

// The oldest candidate's cell comes first.
fn cells_of(line: Line, check: Check, candidates: [Candidate]) -> List<Cell> {
  proved require standing.are_changes(line.changes, check.areas, line.platform, candidates)
  claim if are_numbered(candidates) {
    are_cells_from_own_results(result, check, line.platform, candidates, line.results)
  }

  var past = Past(line, check, candidates.size)
  var newest_first = List<Cell>()
  newest_first.reserve(candidates.size)
  for index, _ in reverse candidates {
    invariant past.platform == line.platform and newest_first.size == candidates.size - index
    invariant past.results == line.results.filter(it => it.candidate <= index)
    invariant if are_numbered(candidates) {
      past.is_true_of(check, candidates[..index]) and every i in 0..newest_first.size {
        newest_first[i] == cell_from_own_results(
          check,
          line.platform,
          candidates[..candidates.size - i],
          line.results,
        )
      }
    }

    proof filters_narrow(line.results, it => it.candidate, index + 1)
    newest_first.push(past.rewind(index + 1))
  }

  newest_first.reversed()
}

// What's left of a line once its later candidates are forgotten, and how it then stands. `edits`
// has those for other platforms too. It's only judged afresh where something happened to it, since
// most candidates leave it as it was.
type Past {
  platform: Text?,
  changes: List<Int>,
  edits: List<CheckEdit>,
  results: List<TestResult>,
  current: Standing = :untested,
}

fn Past.new(line: Line, check: Check, newest: Int) -> Past {
  var past = Past {
    platform: line.platform,
    changes: line.changes,
    edits: check.edits.filter(it => it.candidate <= newest),
    results: line.results.filter(it => it.candidate <= newest),
  }

  past.judge_afresh()
  past
}

// Returns the cell of the newest candidate that's left, and forgets that candidate.
fn Past.rewind(edit self, number: Int) -> Cell {
  proved require @results.all(it => it.candidate <= number)
  claim @results == (old @results).filter(it => it.candidate < number)
  claim every check: Check, candidates: List<Candidate>, results: List<TestResult> {
    if ends_with(candidates, number)
        and (old self).is_true_of(check, candidates)
        and old @results == results.filter(it => it.candidate <= number) {
      result == cell_from_own_results(check, @platform, candidates, results)
        and @is_true_of(check, candidates[..number - 1])
    }
  }

  edits = standing.edits_on(@edits, @platform)
  (status, was_tested) = outcome_at(number, @current, edits, @results)
  was_edited =
    edits.last()?.candidate == number and not @results.all(it => standing.survives_edits(it, edits))

  // Its own results would hide that it reopened the check.
  @forget_results(number)
  was_reopened = @is_reopened_by(number)
  proof reopening_shows(self, number)
  @forget_change_and_edits(number)
  Cell { status, was_reopened, was_edited, was_tested }
}

fn Past.forget_results(edit self, number: Int) {
  proved require @results.all(it => it.candidate <= number)
  claim @results == (old @results).filter(it => it.candidate < number)
  claim every check: Check, candidates: List<Candidate> {
    if (old self).is_true_of(check, candidates) { @is_true_of(check, candidates) }
  }

  if not @results.any(it => it.candidate == number) { return }
  @results.retain(it => it.candidate < number)
  @judge_afresh()
}

fn Past.forget_change_and_edits(edit self, number: Int) {
  proved require @results.all(it => it.candidate < number)
  claim every check: Check, candidates: List<Candidate> {
    if ends_with(candidates, number) and (old self).is_true_of(check, candidates) {
      @is_true_of(check, candidates[..number - 1])
    }
  }

  proof going_back(self, number)
  @changes.retain(it => it < number)
  if not @is_reopened_by(number) and not @edits.any(it => it.candidate == number) { return }
  @edits.retain(it => it.candidate < number)
  @judge_afresh()
}

fn Past.is_reopened_by(self, number: Int) -> Bool { @current is :reopened(_, by) and by == number }

fn Past.judge_afresh(edit self) {
  claim every check: Check, candidates: List<Candidate> {
    if (old self).is_cut_at(check, candidates) { @is_true_of(check, candidates) }
  }

  @current = standing.given(@changes, standing.edits_on(@edits, @platform), @results)
}

// Returns the status, and whether it comes from a result on that candidate.
fn outcome_at(
  number: Int,
  current: Standing,
  edits: [CheckEdit],
  results: [TestResult],
) -> (Status, Bool) {
  proved require results.all(it => it.candidate <= number)
  claim result.0 == current.status()
  claim every check: Check, platform: Text?, candidates: List<Candidate> {
    if candidates.all(it => it.number <= number)
        and stands_at(current, check, platform, edits, candidates, results) {
      result.1 == has_deciding_result(number, result.0, edits, results)
    }
  }

  match current {
    :untested => (Status.untested, false)
    :reopened(_, _) | :edited(_, _) => (Status.reopened, false)
    :passed(pass) => (Status.passed, pass.candidate == number)
    :failed(_) => (Status.failed, not standing.open_failures(edits, results, number).is_empty())
  }
}
