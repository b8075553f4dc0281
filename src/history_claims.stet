// What History has to show, written out for the prover. None of this runs.
part of history

spec fn Trail.is_true_of(
  self,
  check: Check,
  candidates: [Candidate],
  results: [TestResult],
) -> Bool {
  required = standing.required_platforms(check)
  @number == check.number
    and @title == check.title
    and @revision == check.edits.size
    and @lines.size == required.size
    and every i in 0..required.size {
      @lines[i].platform?.id == required[i]
        and @lines[i].cells.size == candidates.size
        and every j in 0..candidates.size {
          cells.unpack(@lines[i].cells[j])
            == shown_cell(check, required[i], candidates[..j + 1], results)
        }
    }
}

// The cell for the last of these candidates. A check with no platforms is failing wherever one that
// it has lost was.
spec fn shown_cell(
  check: Check,
  platform: Text?,
  candidates: [Candidate],
  results: [TestResult],
) -> Cell {
  own = cell_judged_alone(check, platform, candidates, results)
  is_failing = any there: Text? {
    cell_judged_alone(check, there, candidates, results).status is :failed
  }

  if platform is not none or not is_failing { return own }
  was_tested = any there: Text? {
    cell = cell_judged_alone(check, there, candidates, results)
    cell.status is :failed and cell.was_tested
  }

  Cell { ..own, status: :failed, was_tested }
}

// Each is some platform's cell, and none that's failing is left out.
spec fn has_every_failure(
  others: [Cell],
  check: Check,
  candidates: [Candidate],
  results: [TestResult],
) -> Bool {
  (every other in others {
    any id: Text { other == cell_judged_alone(check, id, candidates, results) }
  })
    and every id: Text {
      cell = cell_judged_alone(check, id, candidates, results)
      cell.status is not :failed or any other in others { other == cell }
    }
}

// This takes no account of how the check stood on any other platform.
spec fn cell_judged_alone(
  check: Check,
  platform: Text?,
  candidates: [Candidate],
  results: [TestResult],
) -> Cell {
  cell_from_own_results(check, platform, candidates, standing.own_results(results, platform))
}

spec fn has_platforms_at_failures(platforms: [Text], results: [TestResult]) -> Bool {
  every it in results {
    it.outcome is :pass or every id in it.check_platforms { platforms.has(id) }
  }
}

spec fn are_numbered(candidates: [Candidate]) -> Bool {
  every i in 0..candidates.size { candidates[i].number == i + 1 }
}

spec fn are_cells_from_own_results(
  found: [Cell],
  check: Check,
  platform: Text?,
  candidates: [Candidate],
  results: [TestResult],
) -> Bool {
  found.size == candidates.size and every i in 0..candidates.size {
    found[i] == cell_from_own_results(check, platform, candidates[..i + 1], results)
  }
}

// How the check stood at the last of these candidates, given just the results that bear on the
// platform.
spec fn cell_from_own_results(
  check: Check,
  platform: Text?,
  candidates: [Candidate],
  results: [TestResult],
) -> Cell {
  opaque

  number = candidates.size
  (areas, edits) =
    (check.areas, standing.own_edits(check.edits.filter(it => it.candidate <= number), platform))
  so_far = results.filter(it => it.candidate <= number)
  outdates_a_result = any it in results {
    standing.is_first_change_after(it.candidate, number, areas, platform, candidates)
  }

  status = standing.status_of(areas, platform, edits, candidates, so_far)
  Cell {
    status,
    was_reopened: outdates_a_result,
    was_edited: edits.last()?.candidate == number
      and any it in so_far { not standing.follows_edits(it, edits) },
    was_tested: has_deciding_result(number, status, edits, so_far),
  }
}

// The candidate has a pass that stands, or a failure that's still open.
spec fn has_deciding_result(
  number: Int,
  status: Status,
  edits: [CheckEdit],
  results: [TestResult],
) -> Bool {
  opaque

  any at in 0..results.size {
    results[at].candidate == number
      and standing.follows_edits(results[at], edits)
      and (status is :passed or standing.is_uncleared_failure(edits, results, at))
  }
}

spec fn stands_at(
  current: Standing,
  check: Check,
  platform: Text?,
  edits: [CheckEdit],
  candidates: [Candidate],
  results: [TestResult],
) -> Bool {
  current.status() == standing.status_of(check.areas, platform, edits, candidates, results)
    and current.holds_deciding_result(check.areas, platform, edits, candidates, results)
}

// ## Rewinding

spec fn ends_with(candidates: [Candidate], number: Int) -> Bool {
  number > 0 and candidates.size == number and are_numbered(candidates)
}

// It has the changes and edits up to when the last of these candidates was the newest.
spec fn Past.is_cut_at(self, check: Check, candidates: [Candidate]) -> Bool {
  @edits == check.edits.filter(it => it.candidate <= candidates.size)
    and standing.are_changes(@changes, check.areas, @platform, candidates)
}

spec fn Past.is_true_of(self, check: Check, candidates: [Candidate]) -> Bool {
  edits = standing.own_edits(@edits, @platform)
  @is_cut_at(check, candidates)
    and stands_at(@current, check, @platform, edits, candidates, @results)
}

// ## Lemmas

proof fn only_these_can_fail(
  platforms: [Text],
  check: Check,
  candidates: [Candidate],
  results: [TestResult],
) {
  require has_platforms_at_failures(platforms, results)
  claim every i in 0..candidates.size {
    every id: Text {
      platforms.has(id)
        or cell_judged_alone(check, id, candidates[..i + 1], results).status is not :failed
    }
  } by {
    failing_takes_a_failure(check, id, candidates[..i + 1], results)
  }
}

proof fn failing_takes_a_failure(
  check: Check,
  id: Text,
  candidates: [Candidate],
  results: [TestResult],
) {
  claim if cell_judged_alone(check, id, candidates, results).status is :failed {
    any it in results { it.outcome is :failure and it.check_platforms.has(id) }
  }
}

// Without the newest candidate's own results, a line is reopened by it just if it outdated one.
proof fn reopening_shows(past: Past, number: Int) {
  claim every check: Check, candidates: List<Candidate>, results: List<TestResult> {
    if ends_with(candidates, number)
        and past.is_true_of(check, candidates)
        and past.results
          == results.filter(it => it.candidate <= number).filter(it => it.candidate < number) {
      (past.current is :reopened(_, by) and by == number) == any it in results {
        standing.is_first_change_after(it.candidate, number, check.areas, past.platform, candidates)
      }
    }
  }
}

// If the newest candidate has no results and didn't reopen a line, it stood the same before.
proof fn going_back(past: Past, number: Int) {
  require past.results.all(it => it.candidate < number)
  claim every check: Check, candidates: List<Candidate> {
    if ends_with(candidates, number) and past.is_true_of(check, candidates) {
      edits = standing.own_edits(past.edits, past.platform)
      (past.current is :reopened(_, by) and by == number)
        or stands_at(
          past.current,
          check,
          past.platform,
          edits,
          candidates[..number - 1],
          past.results,
        )
    }
  }

  claim every check: Check, candidates: List<Candidate> {
    if ends_with(candidates, number) and past.is_cut_at(check, candidates) {
      earlier = Past {
        ..past,
        changes: past.changes.filter(it => it < number),
        edits: past.edits.filter(it => it.candidate < number),
      }

      earlier.is_cut_at(check, candidates[..number - 1])
    }
  } by {
    filters_narrow(check.edits, it => it.candidate, number)
  }
}

proof fn filters_narrow<T: Exact>(items: [T], candidate: fn(T) -> Int, number: Int) {
  claim items.filter(it => candidate(it) <= number).filter(it => candidate(it) < number)
    == items.filter(it => candidate(it) <= number - 1)

  if items.size > 0 { filters_narrow(items[..items.size - 1], candidate, number) }
}
