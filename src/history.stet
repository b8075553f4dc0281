// How each check stood at each candidate.
import fields
import server/backend { User }
import ../share/statuses { Status }
import ./rows { Candidate, Check, TestResult }
import ./standing { Standing }
import ./state { State }

// `was_tested` says that the status comes from a result on this candidate, and wasn't carried to
// it. `was_edited` says that an edit outdated a result while this candidate was the newest.
pub data Step { status: Status, was_reopened: Bool, was_edited: Bool, was_tested: Bool }

// A trail has a step for each candidate, beginning with the oldest.
pub data Trail { key number: Int, title: Text, steps: List<Step> }

pub Trail is fields.Fields

export query trails(user: User, db: State, release_id: Text) -> List<Trail> {
  claim succeeds == db.may_see(user.id, user.role, release_id)
  claim if succeeds and db.is_numbered() {
    required = db.saved_checks(release_id).filter(check => not check.is_dropped)
    result.size == required.size and every i in 0..required.size {
      result[i].is_true_of(
        required[i],
        db.saved_candidates(release_id),
        db.saved_results(release_id, required[i].number),
      )
    }
  }

  proof if db.is_numbered() { state.candidates_count_up(db, release_id) }
  viewer = db.viewer(user, release_id)
  candidates = db.candidates_of(viewer)
  db.checks_of(viewer).filter(check => not check.is_dropped).map(check => {
    trail(check, candidates, db.results_of(viewer, check.number))
  })
}

fn trail(check: Check, candidates: [Candidate], results: [TestResult]) -> Trail {
  spec is_numbered = every i in 0..candidates.size { candidates[i].number == i + 1 }
  claim if is_numbered { result.is_true_of(check, candidates, results) }

  // This works back from the newest candidate, forgetting each one in turn, so that no step has to
  // compare areas or copy results.
  var changes = standing.changes_to(check.areas, candidates)
  var so_far = results.filter(it => it.candidate <= candidates.size)
  var edits = check.edits.filter(it => it.candidate <= candidates.size)
  var steps = List<Step>()
  for index, _ in reverse candidates {
    invariant so_far == results.filter(it => it.candidate <= index)
    invariant edits == check.edits.filter(it => it.candidate <= index)
    invariant if is_numbered {
      standing.are_changes(changes, check.areas, candidates[..index])
    }

    invariant steps.size == candidates.size - index
    invariant if is_numbered {
      every i in 0..steps.size {
        steps[i].is_true_of(check, candidates[..candidates.size - i], results)
      }
    }

    number = index + 1
    after_testing = standing.given(changes, edits, so_far)
    was_edited =
      edits.last()?.candidate == number and not so_far.all(it => standing.survives_edits(it, edits))
    so_far.retain(it => it.candidate < number)
    proof filters_narrow(results, it => it.candidate, number)
    step = step_at(number, was_edited, standing.given(changes, edits, so_far), after_testing)
    prove if is_numbered { step.is_true_of(check, candidates[..number], results) }
    steps.push(step)
    changes.retain(it => it < number)
    edits.retain(it => it.candidate < number)
    proof filters_narrow(check.edits, it => it.candidate, number)
  }

  Trail { number: check.number, title: check.title, steps: steps.reversed() }
}

fn step_at(number: Int, was_edited: Bool, on_arrival: Standing, after_testing: Standing) -> Step {
  was_reopened = on_arrival is :reopened(_, by) and by == number
  (status, was_tested) = match after_testing {
    :untested => (Status.untested, false)
    :reopened(_, _) | :edited(_, _) => (Status.reopened, false)
    :passed(pass) => (Status.passed, pass.candidate == number)
    :failed(failure) => (Status.failed, failure.candidate == number)
  }

  Step { status, was_reopened, was_edited, was_tested }
}

// ## What the grid has to show

spec fn Trail.is_true_of(
  self,
  check: Check,
  candidates: [Candidate],
  results: [TestResult],
) -> Bool {
  @number == check.number
    and @title == check.title
    and @steps.size == candidates.size
    and every i in 0..candidates.size { @steps[i].is_true_of(check, candidates[..i + 1], results) }
}

spec fn Step.is_true_of(
  self,
  check: Check,
  candidates: [Candidate],
  results: [TestResult],
) -> Bool {
  opaque

  number = candidates.size
  (areas, edits) = (check.areas, check.edits.filter(it => it.candidate <= number))
  so_far = results.filter(it => it.candidate <= number)
  outdates_a_result = any it in results {
    standing.is_first_change_after(it.candidate, number, areas, candidates)
  }

  has_deciding_result = any it in so_far {
    it.candidate == number
      and standing.follows_edits(it, edits)
      and (@status is :passed
        or standing.is_last_open_failure(it, areas, edits, candidates, so_far))
  }

  @status == standing.status_of(areas, edits, candidates, so_far)
    and @was_reopened == outdates_a_result
    and @was_edited
      == (edits.last()?.candidate == number
        and any it in so_far { not standing.follows_edits(it, edits) })
    and @was_tested == has_deciding_result
}

proof fn filters_narrow<T: Exact>(items: [T], candidate: fn(T) -> Int, number: Int) {
  claim items.filter(it => candidate(it) <= number).filter(it => candidate(it) < number)
    == items.filter(it => candidate(it) <= number - 1)

  if items.size > 0 { filters_narrow(items[..items.size - 1], candidate, number) }
}
