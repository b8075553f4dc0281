// What History has to show, written out for the prover. None of this runs.
part of history

spec fn Trail.is_true_of(
  self,
  check: Check,
  candidates: [Candidate],
  results: [TestResult],
) -> Bool {
  required = standing.required_platforms(check)
  @number == check.number
    and @title == check.title
    and @revision == check.edits.size
    and @lines.size == required.size
    and every i in 0..required.size {
      @lines[i].platform?.id == required[i]
        and are_shown_cells(@lines[i].cells, check, required[i], candidates, results)
    }
}

spec fn are_shown_cells(
  packed: [PackedCell],
  check: Check,
  platform: Text?,
  candidates: [Candidate],
  results: [TestResult],
) -> Bool {
  packed.size == candidates.size and every i in 0..candidates.size {
    cells.unpack(packed[i]) == shown_cell(check, platform, candidates[..i + 1], results)
  }
}

// A check with no platforms is failing wherever one that it has lost was.
spec fn shown_cell(
  check: Check,
  platform: Text?,
  candidates: [Candidate],
  results: [TestResult],
) -> Cell {
  own = cell_judged_alone(check, platform, candidates, results)
  is_failing = any there: Text? {
    cell_judged_alone(check, there, candidates, results).status is :failed
  }

  if platform is not none or not is_failing { return own }
  was_tested = any there: Text? {
    cell = cell_judged_alone(check, there, candidates, results)
    cell.status is :failed and cell.was_tested
  }

  Cell { ..own, status: :failed, was_tested }
}

// Each is some platform's cell, and none that's failing is left out.
spec fn has_every_failure(
  apart: [PackedCell],
  check: Check,
  candidates: [Candidate],
  results: [TestResult],
) -> Bool {
  (every packed in apart {
    any id: Text {
      cells.unpack(packed) == cell_judged_alone(check, id, candidates, results)
    }
  })
    and every id: Text {
      cell = cell_judged_alone(check, id, candidates, results)
      cell.status is not :failed or any packed in apart { cells.unpack(packed) == cell }
    }
}

spec fn cell_judged_alone(
  check: Check,
  platform: Text?,
  candidates: [Candidate],
  results: [TestResult],
) -> Cell {
  cell_from_own_results(check, platform, candidates, standing.own_results(results, platform))
}

spec fn are_numbered(candidates: [Candidate]) -> Bool {
  every i in 0..candidates.size { candidates[i].number == i + 1 }
}

// From here on, `results` are the platform's own.
spec fn are_cells_from_own_results(
  packed: [PackedCell],
  check: Check,
  platform: Text?,
  candidates: [Candidate],
  results: [TestResult],
) -> Bool {
  packed.size == candidates.size and every i in 0..candidates.size {
    is_cell_from_own_results(packed[i], check, platform, candidates[..i + 1], results)
  }
}

spec fn is_cell_from_own_results(
  packed: PackedCell,
  check: Check,
  platform: Text?,
  candidates: [Candidate],
  results: [TestResult],
) -> Bool {
  cells.unpack(packed) == cell_from_own_results(check, platform, candidates, results)
}

// How the check stood at the last of these candidates.
spec fn cell_from_own_results(
  check: Check,
  platform: Text?,
  candidates: [Candidate],
  results: [TestResult],
) -> Cell {
  opaque

  number = candidates.size
  (areas, edits) =
    (check.areas, standing.own_edits(check.edits.filter(it => it.candidate <= number), platform))
  so_far = results.filter(it => it.candidate <= number)
  outdates_a_result = any it in results {
    standing.is_first_change_after(it.candidate, number, areas, platform, candidates)
  }

  status = standing.status_of(areas, platform, edits, candidates, so_far)
  Cell {
    status,
    was_reopened: outdates_a_result,
    was_edited: edits.last()?.candidate == number
      and any it in so_far { not standing.follows_edits(it, edits) },
    was_tested: has_deciding_result(number, status, edits, so_far),
  }
}

// The candidate has a pass that stands, or a failure that's still open.
spec fn has_deciding_result(
  number: Int,
  status: Status,
  edits: [CheckEdit],
  results: [TestResult],
) -> Bool {
  opaque

  any at in 0..results.size {
    results[at].candidate == number
      and standing.follows_edits(results[at], edits)
      and (status is :passed or standing.is_uncleared_failure(edits, results, at))
  }
}

spec fn stands_at(
  current: Standing,
  check: Check,
  platform: Text?,
  edits: [CheckEdit],
  candidates: [Candidate],
  results: [TestResult],
) -> Bool {
  current.status() == standing.status_of(check.areas, platform, edits, candidates, results)
    and current.holds_deciding_result(check.areas, platform, edits, candidates, results)
}

// ## Lemmas

proof fn failing_takes_a_failure(
  check: Check,
  id: Text,
  candidates: [Candidate],
  results: [TestResult],
) {
  claim if cell_judged_alone(check, id, candidates, results).status is :failed {
    any it in results { it.outcome is :failure and it.check_platforms.has(id) }
  }
}

// Without the newest candidate's own results, a check is either reopened by it or stands as it did.
proof fn before_testing(
  current: Standing,
  check: Check,
  platform: Text?,
  edits: [CheckEdit],
  candidates: [Candidate],
  earlier: [TestResult],
  results: [TestResult],
) {
  number = candidates.size

  require number > 0,
    are_numbered(candidates),
    earlier == results.filter(it => it.candidate <= number - 1)
  require stands_at(current, check, platform, edits, candidates, earlier)

  is_reopened = current is :reopened(_, by) and by == number
  claim is_reopened == any it in results {
    standing.is_first_change_after(it.candidate, number, check.areas, platform, candidates)
  }

  claim is_reopened or stands_at(current, check, platform, edits, candidates[..number - 1], earlier)
}

proof fn filters_narrow<T: Exact>(items: [T], candidate: fn(T) -> Int, number: Int) {
  claim items.filter(it => candidate(it) <= number).filter(it => candidate(it) < number)
    == items.filter(it => candidate(it) <= number - 1)

  if items.size > 0 { filters_narrow(items[..items.size - 1], candidate, number) }
}
