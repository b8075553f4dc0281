// How each check stood at each candidate.
part history_claims
part rewinding

import server/backend { User }
import ../share/cells { Cell, PackedCell }
import ../share/statuses { Status }
import ./ledger { Ledger }
import ./rows { Candidate, Check, CheckEdit, Platform, Revision, TestResult }
import ./standing { Line, Standing }
import ./state { State }

// A trail has a line for each of its check's platforms, or just one if that has none.
pub data Trail { key number: Int, title: Text, revision: Revision, lines: List<TrailLine> }

// There's a cell for each candidate, beginning with the oldest.
pub data TrailLine { platform: Platform?, cells: List<PackedCell> }

export query trails(user: User, db: State, release_id: Text) -> List<Trail> {
  claim succeeds == db.may_see(user.id, user.role, release_id)
  claim if succeeds and db.is_numbered() {
    required = db.saved_checks(release_id).filter(check => not check.is_dropped)
    result.size == required.size and every i in 0..required.size {
      result[i].is_true_of(
        required[i],
        db.saved_candidates(release_id),
        db.saved_results(release_id, required[i].number),
      )
    }
  }

  proof if db.is_numbered() { state.candidates_count_up(db, release_id) }
  viewer = db.viewer(user, release_id)
  ledger = Ledger(db, viewer)
  db.checks_of(viewer)
    .filter(check => not check.is_dropped)
    .map(check => { trail(ledger, check, db.results_of(viewer, check.number)) })
}

fn trail(ledger: Ledger, check: Check, results: [TestResult]) -> Trail {
  claim if are_numbered(ledger.candidates) { result.is_true_of(check, ledger.candidates, results) }

  // A check that has lost its platforms still shows as failing wherever one of them did.
  claim if are_numbered(ledger.candidates) and check.platforms.is_empty() {
    every i in 0..ledger.candidates.size {
      cells.unpack(result.lines[0].cells[i]).status is :failed or every id: Text {
        cell_judged_alone(check, id, ledger.candidates[..i + 1], results).status is not :failed
      }
    }
  }

  lines = standing.lines(check, ledger.candidates, results).map(line => TrailLine {
    platform: line.platform.map(id => ledger.platform(id)),
    cells: cells_to_show(line, check, ledger.candidates, results).map(cell => cell.pack()),
  })

  Trail { number: check.number, title: check.title, revision: check.edits.size, lines }
}

// A check with no platforms has one line, which takes in the results of any that it has lost. What
// was done on one of those mustn't hide a failure on another, so each is also judged by itself.
fn cells_to_show(
  line: Line,
  check: Check,
  candidates: [Candidate],
  results: [TestResult],
) -> List<Cell> {
  proved require line.is_true_of(check, candidates, results)
  claim if are_numbered(candidates) {
    result.size == candidates.size and every i in 0..candidates.size {
      result[i] == shown_cell(check, line.platform, candidates[..i + 1], results)
    }
  }

  own = cells_of(line, check, candidates)
  if line.platform is not none { return own }
  lost = platforms_at_failures(results)
  proof only_these_can_fail(lost, check, candidates, results)
  if lost.is_empty() { return own }

  on_lost =
    standing.lines_on(lost, check, candidates, results).map(it => cells_of(it, check, candidates))
  prove on_lost.size == lost.size
    and if are_numbered(candidates) {
      every j in 0..lost.size {
        are_cells_from_own_results(
          on_lost[j],
          check,
          lost[j],
          candidates,
          standing.own_results(results, lost[j]),
        )
      }
    }

  List.filled_by(own.size, i => {
    others = on_lost.map(it => it[i])
    prove if are_numbered(candidates) {
      has_every_failure(others, check, candidates[..i + 1], results)
    }

    with_failures(own[i], others)
  })
}

// Returns each platform that the check had when one of these failures was saved.
fn platforms_at_failures(results: [TestResult]) -> List<Text> {
  claim has_platforms_at_failures(result, results)

  Set.of(results.filter(it => it.outcome is :failure).flat_map(it => it.check_platforms)).keys()
}

// The cell is failing if any of `others` is, and then has the Failed mark if a failing one does.
fn with_failures(own: Cell, others: [Cell]) -> Cell {
  claim every check: Check, candidates: List<Candidate>, results: List<TestResult> {
    if own == cell_judged_alone(check, none, candidates, results)
        and has_every_failure(others, check, candidates, results) {
      result == shown_cell(check, none, candidates, results)
    }
  }

  if not others.any(it => it.status is :failed) { return own }
  Cell { ..own, status: :failed, was_tested: is_marked_failed(own) or others.any(is_marked_failed) }
}

fn is_marked_failed(cell: Cell) -> Bool { cell.status is :failed and cell.was_tested }
