// How each check stood at each candidate.
import server/backend { User }
import ../share/statuses { Status }
import ../share/steps { PackedStep, Step }
import ./ledger { Ledger }
import ./rows { Candidate, Check, CheckEdit, Platform, Revision, TestResult }
import ./standing { Line, Standing }
import ./state { State }

// A trail has a line for each of its check's platforms, or just one if that has none.
pub data Trail { key number: Int, title: Text, revision: Revision, lines: List<TrailLine> }

// There's a step for each candidate, beginning with the oldest.
pub data TrailLine { platform: Platform?, steps: List<PackedStep> }

export query trails(user: User, db: State, release_id: Text) -> List<Trail> {
  claim succeeds == db.may_see(user.id, user.role, release_id)
  claim if succeeds and db.is_numbered() {
    required = db.saved_checks(release_id).filter(check => not check.is_dropped)
    result.size == required.size and every i in 0..required.size {
      result[i].is_true_of(
        required[i],
        db.saved_candidates(release_id),
        db.saved_results(release_id, required[i].number),
      )
    }
  }

  proof if db.is_numbered() { state.candidates_count_up(db, release_id) }
  viewer = db.viewer(user, release_id)
  ledger = Ledger(db, viewer)
  db.checks_of(viewer)
    .filter(check => not check.is_dropped)
    .map(check => { trail(ledger, check, db.results_of(viewer, check.number)) })
}

fn trail(ledger: Ledger, check: Check, results: [TestResult]) -> Trail {
  claim if are_numbered(ledger.candidates) { result.is_true_of(check, ledger.candidates, results) }

  // A check that has lost its platforms still shows as failing wherever one of them did.
  claim if are_numbered(ledger.candidates) and check.platforms.is_empty() {
    every i in 0..ledger.candidates.size {
      steps.unpack(result.lines[0].steps[i]).status is :failed or every id: Text {
        step_on(check, id, ledger.candidates[..i + 1], results).status is not :failed
      }
    }
  }

  lines = standing.lines(check, ledger.candidates, results).map(line => TrailLine {
    platform: line.platform.map(id => ledger.platform(id)),
    steps: if line.platform is none {
      pooled_steps(line, check, ledger.candidates, results)
    } else {
      steps_along(line, check, ledger.candidates)
    },
  })

  Trail { number: check.number, title: check.title, revision: check.edits.size, lines }
}

// The one line of a check with no platforms pools the results of any that it has lost. What was
// done on one of those mustn't hide a failure on another, so each is also judged by itself.
fn pooled_steps(
  line: Line,
  check: Check,
  candidates: [Candidate],
  results: [TestResult],
) -> List<PackedStep> {
  proved require line.platform is none and line.is_true_of(check, candidates, results)
  claim if are_numbered(candidates) { are_columns_of(result, check, none, candidates, results) }

  pooled = steps_along(line, check, candidates)
  lost = platforms_at_failures(results)
  prove every i in 0..candidates.size {
    every id: Text {
      lost.has(id) or step_on(check, id, candidates[..i + 1], results).status is not :failed
    }
  } by {
    failing_takes_a_failure(check, id, candidates[..i + 1], results)
  }

  if lost.is_empty() { return pooled }
  apart = standing.lines(Check { ..check, platforms: copy lost }, candidates, results)
    .map(it => steps_along(it, check, candidates))
  prove apart.size == lost.size
    and if are_numbered(candidates) {
      every j in 0..lost.size {
        are_steps_of(apart[j], check, lost[j], candidates, standing.own_results(results, lost[j]))
      }
    }

  List.filled_by(pooled.size, i => {
    column = apart.map(it => it[i])
    prove if are_numbered(candidates) {
      has_every_failure(column, check, candidates[..i + 1], results)
    }

    keep_failing(pooled[i], column)
  })
}

// Returns each platform that the check had when one of these failures was saved.
fn platforms_at_failures(results: [TestResult]) -> List<Text> {
  claim every it in results {
    it.outcome is :pass or every id in it.check_platforms { result.has(id) }
  }

  Set.of(results.filter(it => it.outcome is :failure).flat_map(it => it.check_platforms)).keys()
}

fn keep_failing(pooled: PackedStep, apart: [PackedStep]) -> PackedStep {
  claim every check: Check, candidates: List<Candidate>, results: List<TestResult> {
    if steps.unpack(pooled) == step_on(check, none, candidates, results)
        and has_every_failure(apart, check, candidates, results) {
      steps.unpack(result) == column_at(check, none, candidates, results)
    }
  }

  var step = steps.unpack(pooled)
  if not apart.any(it => steps.unpack(it).status is :failed) { return pooled }
  step.was_tested = is_marked_failed(step) or apart.any(it => is_marked_failed(steps.unpack(it)))
  step.status = :failed
  step.pack()
}

fn is_marked_failed(step: Step) -> Bool { step.status is :failed and step.was_tested }

fn steps_along(line: Line, check: Check, candidates: [Candidate]) -> List<PackedStep> {
  proved require standing.are_changes(line.changes, check.areas, line.platform, candidates)
  spec is_numbered = are_numbered(candidates)
  claim if is_numbered {
    are_steps_of(result, check, line.platform, candidates, line.results)
  }

  // This works back from the newest candidate, forgetting each one in turn. It only judges the
  // check afresh where something happened to it, since most candidates leave it as it was.
  platform = line.platform
  var changes = copy line.changes
  var so_far = line.results.filter(it => it.candidate <= candidates.size)
  var edits = check.edits.filter(it => it.candidate <= candidates.size)
  var current = standing.given(changes, standing.edits_on(edits, platform), so_far)
  var packed = List<PackedStep>()
  for index, _ in reverse candidates {
    invariant so_far == line.results.filter(it => it.candidate <= index)
    invariant edits == check.edits.filter(it => it.candidate <= index)
    invariant if is_numbered {
      own = standing.own_edits(edits, platform)
      standing.are_changes(changes, check.areas, platform, candidates[..index])
        and stands_at(current, check, platform, own, candidates[..index], so_far)
    }

    invariant packed.size == candidates.size - index
    invariant if is_numbered {
      every i in 0..packed.size {
        is_step_of(packed[i], check, platform, candidates[..candidates.size - i], line.results)
      }
    }

    number = index + 1
    own = standing.edits_on(edits, platform)
    (status, was_tested) = outcome_at(number, current, own, so_far)
    was_edited =
      own.last()?.candidate == number and not so_far.all(it => standing.survives_edits(it, own))
    if so_far.any(it => it.candidate == number) {
      so_far.retain(it => it.candidate < number)
      current = standing.given(changes, own, so_far)
    }

    proof filters_narrow(line.results, it => it.candidate, number)
    prove so_far == line.results.filter(it => it.candidate <= number - 1)
    prove if is_numbered {
      stands_at(current, check, platform, own, candidates[..number], so_far)
    }

    was_reopened = current is :reopened(_, by) and by == number
    proof if is_numbered {
      before_testing(current, check, platform, own, candidates[..number], so_far, line.results)
    }

    step = Step { status, was_reopened, was_edited, was_tested }.pack()
    prove if is_numbered {
      is_step_of(step, check, platform, candidates[..number], line.results)
    }

    packed.push(step)
    changes.retain(it => it < number)
    proof filters_narrow(check.edits, it => it.candidate, number)
    if was_reopened or edits.any(it => it.candidate == number) {
      edits.retain(it => it.candidate < number)
      current = standing.given(changes, standing.edits_on(edits, platform), so_far)
    } else {
      prove identical(edits, check.edits.filter(it => it.candidate <= number - 1))
      prove candidates[..number][..number - 1] == candidates[..index]
    }
  }

  packed.reversed()
}

// Returns the status, and whether it comes from a result on that candidate.
fn outcome_at(
  number: Int,
  current: Standing,
  edits: [CheckEdit],
  results: [TestResult],
) -> (Status, Bool) {
  proved require results.all(it => it.candidate <= number)
  claim result.0 == current.status()
  claim every check: Check, platform: Text?, candidates: List<Candidate> {
    if candidates.all(it => it.number <= number)
        and stands_at(current, check, platform, edits, candidates, results) {
      result.1 == has_deciding_result(number, result.0, edits, results)
    }
  }

  match current {
    :untested => (Status.untested, false)
    :reopened(_, _) | :edited(_, _) => (Status.reopened, false)
    :passed(pass) => (Status.passed, pass.candidate == number)
    :failed(_) => (Status.failed, not standing.open_failures(edits, results, number).is_empty())
  }
}

// ## What the grid has to show

spec fn Trail.is_true_of(
  self,
  check: Check,
  candidates: [Candidate],
  results: [TestResult],
) -> Bool {
  required = standing.required_platforms(check)
  @number == check.number
    and @title == check.title
    and @revision == check.edits.size
    and @lines.size == required.size
    and every i in 0..required.size {
      @lines[i].platform?.id == required[i]
        and are_columns_of(@lines[i].steps, check, required[i], candidates, results)
    }
}

spec fn are_columns_of(
  packed: [PackedStep],
  check: Check,
  platform: Text?,
  candidates: [Candidate],
  results: [TestResult],
) -> Bool {
  packed.size == candidates.size and every i in 0..candidates.size {
    steps.unpack(packed[i]) == column_at(check, platform, candidates[..i + 1], results)
  }
}

// A check with no platforms is failing wherever one that it has lost was.
spec fn column_at(
  check: Check,
  platform: Text?,
  candidates: [Candidate],
  results: [TestResult],
) -> Step {
  own = step_on(check, platform, candidates, results)
  is_failing = any there: Text? { step_on(check, there, candidates, results).status is :failed }
  if platform is not none or not is_failing { return own }
  was_tested = any there: Text? {
    step = step_on(check, there, candidates, results)
    step.status is :failed and step.was_tested
  }

  Step { ..own, status: :failed, was_tested }
}

// Each is some platform's step, and none that's failing is left out.
spec fn has_every_failure(
  apart: [PackedStep],
  check: Check,
  candidates: [Candidate],
  results: [TestResult],
) -> Bool {
  (every packed in apart {
    any id: Text {
      steps.unpack(packed) == step_on(check, id, candidates, results)
    }
  })
    and every id: Text {
      step = step_on(check, id, candidates, results)
      step.status is not :failed or any packed in apart { steps.unpack(packed) == step }
    }
}

spec fn step_on(
  check: Check,
  platform: Text?,
  candidates: [Candidate],
  results: [TestResult],
) -> Step {
  step_at(check, platform, candidates, standing.own_results(results, platform))
}

spec fn are_numbered(candidates: [Candidate]) -> Bool {
  every i in 0..candidates.size { candidates[i].number == i + 1 }
}

// From here on, `results` are the platform's own.
spec fn are_steps_of(
  packed: [PackedStep],
  check: Check,
  platform: Text?,
  candidates: [Candidate],
  results: [TestResult],
) -> Bool {
  packed.size == candidates.size and every i in 0..candidates.size {
    is_step_of(packed[i], check, platform, candidates[..i + 1], results)
  }
}

spec fn is_step_of(
  packed: PackedStep,
  check: Check,
  platform: Text?,
  candidates: [Candidate],
  results: [TestResult],
) -> Bool {
  steps.unpack(packed) == step_at(check, platform, candidates, results)
}

// How the check stood at the last of these candidates.
spec fn step_at(
  check: Check,
  platform: Text?,
  candidates: [Candidate],
  results: [TestResult],
) -> Step {
  opaque

  number = candidates.size
  (areas, edits) =
    (check.areas, standing.own_edits(check.edits.filter(it => it.candidate <= number), platform))
  so_far = results.filter(it => it.candidate <= number)
  outdates_a_result = any it in results {
    standing.is_first_change_after(it.candidate, number, areas, platform, candidates)
  }

  status = standing.status_of(areas, platform, edits, candidates, so_far)
  Step {
    status,
    was_reopened: outdates_a_result,
    was_edited: edits.last()?.candidate == number
      and any it in so_far { not standing.follows_edits(it, edits) },
    was_tested: has_deciding_result(number, status, edits, so_far),
  }
}

// The candidate has a pass that stands, or a failure that's still open.
spec fn has_deciding_result(
  number: Int,
  status: Status,
  edits: [CheckEdit],
  results: [TestResult],
) -> Bool {
  opaque

  any at in 0..results.size {
    results[at].candidate == number
      and standing.follows_edits(results[at], edits)
      and (status is :passed or standing.is_uncleared_failure(edits, results, at))
  }
}

spec fn stands_at(
  current: Standing,
  check: Check,
  platform: Text?,
  edits: [CheckEdit],
  candidates: [Candidate],
  results: [TestResult],
) -> Bool {
  current.status() == standing.status_of(check.areas, platform, edits, candidates, results)
    and current.holds_deciding_result(check.areas, platform, edits, candidates, results)
}

proof fn failing_takes_a_failure(
  check: Check,
  id: Text,
  candidates: [Candidate],
  results: [TestResult],
) {
  claim if step_on(check, id, candidates, results).status is :failed {
    any it in results { it.outcome is :failure and it.check_platforms.has(id) }
  }
}

// Without the newest candidate's own results, a check is either reopened by it or stands as it did.
proof fn before_testing(
  current: Standing,
  check: Check,
  platform: Text?,
  edits: [CheckEdit],
  candidates: [Candidate],
  earlier: [TestResult],
  results: [TestResult],
) {
  number = candidates.size

  require number > 0,
    are_numbered(candidates),
    earlier == results.filter(it => it.candidate <= number - 1)
  require stands_at(current, check, platform, edits, candidates, earlier)

  is_reopened = current is :reopened(_, by) and by == number
  claim is_reopened == any it in results {
    standing.is_first_change_after(it.candidate, number, check.areas, platform, candidates)
  }

  claim is_reopened or stands_at(current, check, platform, edits, candidates[..number - 1], earlier)
}

proof fn filters_narrow<T: Exact>(items: [T], candidate: fn(T) -> Int, number: Int) {
  claim items.filter(it => candidate(it) <= number).filter(it => candidate(it) < number)
    == items.filter(it => candidate(it) <= number - 1)

  if items.size > 0 { filters_narrow(items[..items.size - 1], candidate, number) }
}
