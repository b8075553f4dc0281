// How each check stood at each candidate.
import fields
import server/backend { User }
import ../share/statuses { Status }
import ./rows { Candidate, TestResult }
import ./standing
import ./state { State }

// `was_tested` says that the status comes from a result on this candidate, and wasn't carried to
// it.
pub data Step { status: Status, was_reopened: Bool, was_tested: Bool }

// A trail has a step for each candidate, beginning with the oldest.
pub data Trail { key number: Int, title: Text, steps: List<Step> }

pub Trail is fields.Fields

export query trails(user: User, db: State, release_id: Text) -> List<Trail> {
  viewer = db.viewer(user, release_id)
  candidates = db.candidates_of(viewer)
  db.checks_of(viewer).filter(check => not check.is_dropped).map(check => {
    results = db.results_of(viewer, check.number)
    steps = candidates.map(it => last_step(check.areas, candidates[..it.number], results))
    Trail { number: check.number, title: check.title, steps }
  })
}

// Judges the check as if the last of `candidates` were the newest.
fn last_step(areas: [Text], candidates: [Candidate], results: [TestResult]) -> Step {
  number = candidates.size
  on_arrival = standing.of(areas, candidates, results.filter(it => it.candidate < number))
  was_reopened = on_arrival is :reopened(_, by) and by == number
  match standing.of(areas, candidates, results.filter(it => it.candidate <= number)) {
    :untested => Step { status: :untested, was_reopened, was_tested: false }
    :reopened(_, _) => Step { status: :reopened, was_reopened, was_tested: false }
    :passed(pass) => Step { status: :passed, was_reopened, was_tested: pass.candidate == number }
    :failed(failure) => Step {
      status: :failed,
      was_reopened,
      was_tested: failure.candidate == number,
    }
  }
}
