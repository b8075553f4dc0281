// How each check stood at each candidate.
part history_claims

import server/backend { User }
import ../share/statuses { Status }
import ../share/cells { PackedCell, Cell }
import ./ledger { Ledger }
import ./rows { Candidate, Check, CheckEdit, Platform, Revision, TestResult }
import ./standing { Line, Standing }
import ./state { State }

// A trail has a line for each of its check's platforms, or just one if that has none.
pub data Trail { key number: Int, title: Text, revision: Revision, lines: List<TrailLine> }

// There's a cell for each candidate, beginning with the oldest.
pub data TrailLine { platform: Platform?, cells: List<PackedCell> }

export query trails(user: User, db: State, release_id: Text) -> List<Trail> {
  claim succeeds == db.may_see(user.id, user.role, release_id)
  claim if succeeds and db.is_numbered() {
    required = db.saved_checks(release_id).filter(check => not check.is_dropped)
    result.size == required.size and every i in 0..required.size {
      result[i].is_true_of(
        required[i],
        db.saved_candidates(release_id),
        db.saved_results(release_id, required[i].number),
      )
    }
  }

  proof if db.is_numbered() { state.candidates_count_up(db, release_id) }
  viewer = db.viewer(user, release_id)
  ledger = Ledger(db, viewer)
  db.checks_of(viewer)
    .filter(check => not check.is_dropped)
    .map(check => { trail(ledger, check, db.results_of(viewer, check.number)) })
}

fn trail(ledger: Ledger, check: Check, results: [TestResult]) -> Trail {
  claim if are_numbered(ledger.candidates) { result.is_true_of(check, ledger.candidates, results) }

  // A check that has lost its platforms still shows as failing wherever one of them did.
  claim if are_numbered(ledger.candidates) and check.platforms.is_empty() {
    every i in 0..ledger.candidates.size {
      cells.unpack(result.lines[0].cells[i]).status is :failed or every id: Text {
        cell_judged_alone(check, id, ledger.candidates[..i + 1], results).status is not :failed
      }
    }
  }

  lines = standing.lines(check, ledger.candidates, results).map(line => TrailLine {
    platform: line.platform.map(id => ledger.platform(id)),
    cells: if line.platform is none {
      pooled_cells(line, check, ledger.candidates, results)
    } else {
      cells_along(line, check, ledger.candidates)
    },
  })

  Trail { number: check.number, title: check.title, revision: check.edits.size, lines }
}

// The one line of a check with no platforms pools the results of any that it has lost. What was
// done on one of those mustn't hide a failure on another, so each is also judged by itself.
fn pooled_cells(
  line: Line,
  check: Check,
  candidates: [Candidate],
  results: [TestResult],
) -> List<PackedCell> {
  proved require line.platform is none and line.is_true_of(check, candidates, results)
  claim if are_numbered(candidates) { are_shown_cells(result, check, none, candidates, results) }

  pooled = cells_along(line, check, candidates)
  lost = platforms_at_failures(results)
  prove every i in 0..candidates.size {
    every id: Text {
      lost.has(id)
        or cell_judged_alone(check, id, candidates[..i + 1], results).status is not :failed
    }
  } by {
    failing_takes_a_failure(check, id, candidates[..i + 1], results)
  }

  if lost.is_empty() { return pooled }
  apart = standing.lines(Check { ..check, platforms: copy lost }, candidates, results)
    .map(it => cells_along(it, check, candidates))
  prove apart.size == lost.size
    and if are_numbered(candidates) {
      every j in 0..lost.size {
        are_cells_from_own_results(
          apart[j],
          check,
          lost[j],
          candidates,
          standing.own_results(results, lost[j]),
        )
      }
    }

  List.filled_by(pooled.size, i => {
    same_candidate = apart.map(it => it[i])
    prove if are_numbered(candidates) {
      has_every_failure(same_candidate, check, candidates[..i + 1], results)
    }

    keep_failing(pooled[i], same_candidate)
  })
}

// Returns each platform that the check had when one of these failures was saved.
fn platforms_at_failures(results: [TestResult]) -> List<Text> {
  claim every it in results {
    it.outcome is :pass or every id in it.check_platforms { result.has(id) }
  }

  Set.of(results.filter(it => it.outcome is :failure).flat_map(it => it.check_platforms)).keys()
}

fn keep_failing(pooled: PackedCell, apart: [PackedCell]) -> PackedCell {
  claim every check: Check, candidates: List<Candidate>, results: List<TestResult> {
    if cells.unpack(pooled) == cell_judged_alone(check, none, candidates, results)
        and has_every_failure(apart, check, candidates, results) {
      cells.unpack(result) == shown_cell(check, none, candidates, results)
    }
  }

  var cell = cells.unpack(pooled)
  if not apart.any(it => cells.unpack(it).status is :failed) { return pooled }
  cell.was_tested = is_marked_failed(cell) or apart.any(it => is_marked_failed(cells.unpack(it)))
  cell.status = :failed
  cell.pack()
}

fn is_marked_failed(cell: Cell) -> Bool { cell.status is :failed and cell.was_tested }

fn cells_along(line: Line, check: Check, candidates: [Candidate]) -> List<PackedCell> {
  proved require standing.are_changes(line.changes, check.areas, line.platform, candidates)
  spec is_numbered = are_numbered(candidates)
  claim if is_numbered {
    are_cells_from_own_results(result, check, line.platform, candidates, line.results)
  }

  // This works back from the newest candidate, forgetting each one in turn. It only judges the
  // check afresh where something happened to it, since most candidates leave it as it was.
  platform = line.platform
  var changes = copy line.changes
  var so_far = line.results.filter(it => it.candidate <= candidates.size)
  var edits = check.edits.filter(it => it.candidate <= candidates.size)
  var current = standing.given(changes, standing.edits_on(edits, platform), so_far)
  var packed = List<PackedCell>()
  for index, _ in reverse candidates {
    invariant so_far == line.results.filter(it => it.candidate <= index)
    invariant edits == check.edits.filter(it => it.candidate <= index)
    invariant if is_numbered {
      own = standing.own_edits(edits, platform)
      standing.are_changes(changes, check.areas, platform, candidates[..index])
        and stands_at(current, check, platform, own, candidates[..index], so_far)
    }

    invariant packed.size == candidates.size - index
    invariant if is_numbered {
      every i in 0..packed.size {
        is_cell_from_own_results(
          packed[i],
          check,
          platform,
          candidates[..candidates.size - i],
          line.results,
        )
      }
    }

    number = index + 1
    own = standing.edits_on(edits, platform)
    (status, was_tested) = outcome_at(number, current, own, so_far)
    was_edited =
      own.last()?.candidate == number and not so_far.all(it => standing.survives_edits(it, own))
    if so_far.any(it => it.candidate == number) {
      so_far.retain(it => it.candidate < number)
      current = standing.given(changes, own, so_far)
    }

    proof filters_narrow(line.results, it => it.candidate, number)
    prove so_far == line.results.filter(it => it.candidate <= number - 1)
    prove if is_numbered {
      stands_at(current, check, platform, own, candidates[..number], so_far)
    }

    was_reopened = current is :reopened(_, by) and by == number
    proof if is_numbered {
      before_testing(current, check, platform, own, candidates[..number], so_far, line.results)
    }

    cell = Cell { status, was_reopened, was_edited, was_tested }.pack()
    prove if is_numbered {
      is_cell_from_own_results(cell, check, platform, candidates[..number], line.results)
    }

    packed.push(cell)
    changes.retain(it => it < number)
    proof filters_narrow(check.edits, it => it.candidate, number)
    if was_reopened or edits.any(it => it.candidate == number) {
      edits.retain(it => it.candidate < number)
      current = standing.given(changes, standing.edits_on(edits, platform), so_far)
    } else {
      prove identical(edits, check.edits.filter(it => it.candidate <= number - 1))
      prove candidates[..number][..number - 1] == candidates[..index]
    }
  }

  packed.reversed()
}

// Returns the status, and whether it comes from a result on that candidate.
fn outcome_at(
  number: Int,
  current: Standing,
  edits: [CheckEdit],
  results: [TestResult],
) -> (Status, Bool) {
  proved require results.all(it => it.candidate <= number)
  claim result.0 == current.status()
  claim every check: Check, platform: Text?, candidates: List<Candidate> {
    if candidates.all(it => it.number <= number)
        and stands_at(current, check, platform, edits, candidates, results) {
      result.1 == has_deciding_result(number, result.0, edits, results)
    }
  }

  match current {
    :untested => (Status.untested, false)
    :reopened(_, _) | :edited(_, _) => (Status.reopened, false)
    :passed(pass) => (Status.passed, pass.candidate == number)
    :failed(_) => (Status.failed, not standing.open_failures(edits, results, number).is_empty())
  }
}
