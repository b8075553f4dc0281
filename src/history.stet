// How each check stood at each candidate.
import fields
import server/backend { User }
import ../share/statuses { Status }
import ./rows { Candidate, Check, TestResult }
import ./standing
import ./state { State }

// `was_tested` says that the status comes from a result on this candidate, and wasn't carried to
// it.
pub data Step { status: Status, was_reopened: Bool, was_tested: Bool }

// A trail has a step for each candidate, beginning with the oldest.
pub data Trail { key number: Int, title: Text, steps: List<Step> }

pub Trail is fields.Fields

export query trails(user: User, db: State, release_id: Text) -> List<Trail> {
  claim if succeeds and db.is_numbered() {
    required = db.saved_checks(release_id).filter(check => not check.is_dropped)
    result.size == required.size and every i in 0..required.size {
      result[i].is_true_of(
        required[i],
        db.saved_candidates(release_id),
        db.saved_results(release_id, required[i].number),
      )
    }
  }

  proof if db.is_numbered() { state.candidates_count_up(db, release_id) }
  viewer = db.viewer(user, release_id)
  candidates = db.candidates_of(viewer)
  db.checks_of(viewer).filter(check => not check.is_dropped).map(check => {
    trail(check, candidates, db.results_of(viewer, check.number))
  })
}

fn trail(check: Check, candidates: [Candidate], results: [TestResult]) -> Trail {
  claim if every i in 0..candidates.size { candidates[i].number == i + 1 } {
    result.is_true_of(check, candidates, results)
  }

  steps = candidates.map(it => last_step(check.areas, candidates[..it.number], results))
  Trail { number: check.number, title: check.title, steps }
}

// Judges the check as if the last of `candidates` were the newest.
fn last_step(areas: [Text], candidates: [Candidate], results: [TestResult]) -> Step {
  claim result.is_true_of(areas, candidates, results)

  number = candidates.size
  on_arrival = standing.of(areas, candidates, results.filter(it => it.candidate < number))
  was_reopened = on_arrival is :reopened(_, by) and by == number
  match standing.of(areas, candidates, results.filter(it => it.candidate <= number)) {
    :untested => Step { status: :untested, was_reopened, was_tested: false }
    :reopened(_, _) => Step { status: :reopened, was_reopened, was_tested: false }
    :passed(pass) => Step { status: :passed, was_reopened, was_tested: pass.candidate == number }
    :failed(failure) => Step {
      status: :failed,
      was_reopened,
      was_tested: failure.candidate == number,
    }
  }
}

// ## What the grid has to show

spec fn Trail.is_true_of(
  self,
  check: Check,
  candidates: [Candidate],
  results: [TestResult],
) -> Bool {
  @number == check.number
    and @title == check.title
    and @steps.size == candidates.size
    and every i in 0..candidates.size {
      @steps[i].is_true_of(check.areas, candidates[..i + 1], results)
    }
}

spec fn Step.is_true_of(
  self,
  areas: [Text],
  candidates: [Candidate],
  results: [TestResult],
) -> Bool {
  opaque

  number = candidates.size
  so_far = results.filter(it => it.candidate <= number)
  outdates_a_result = any it in results {
    standing.is_first_change_after(it.candidate, number, areas, candidates)
  }

  has_deciding_result = any it in so_far {
    it.candidate == number
      and (@status is :passed or standing.is_last_open_failure(it, areas, candidates, so_far))
  }

  @status == standing.status_of(areas, candidates, so_far)
    and @was_reopened == outdates_a_result
    and @was_tested == has_deciding_result
}
