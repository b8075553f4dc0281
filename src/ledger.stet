// Says how a check stands, and why, in the words that the team reads.
part ledger_claims

import ../share/statuses { Status }
import ../share/wording
import ./choices
import ./rows { Area, Candidate, Check, Platform, TestResult }
import ./standing { Line, Standing }
import ./state { State, Viewer }

// How a check stands on one platform, or as a whole if it has none. If it's failing, each open
// failure is a reason, beginning with the last to be recorded. Otherwise there's just one.
pub data Verdict {
  platform: Platform?,
  status: Status,
  reasons: List<Reason>,
  is_reopened_by_edit: Bool,
}

// `note` is what the tester wrote with the result that `text` tells of.
pub data Reason {
  text: Text,
  note: Text = "",

  // If it tells of a failure that isn't the viewer's own, a pass on this candidate or a later one
  // would clear that.
  overruled_from: Int? = none,
}

// What all of a release's checks are judged against, so that it's only read once.
pub data Ledger { areas: List<Area>, platforms: List<Platform>, candidates: List<Candidate> }

pub fn Ledger.new(db: State, viewer: Viewer) -> Ledger {
  Ledger {
    areas: db.areas_of(viewer),
    platforms: viewer.release.platforms,
    candidates: db.candidates_of(viewer),
  }
}

pub fn Ledger.candidate(self, number: Int) -> read Candidate { @candidates[number - 1] }

pub fn Ledger.platform(self, platform_id: Str) -> Platform {
  @platforms.first_where(it => it.id == platform_id)
    else panic("a platform that's in use is never removed")
}

pub fn Ledger.lines(self, db: State, viewer: Viewer, check: Check) -> List<Line> {
  standing.lines(check, @candidates, db.results_of(viewer, check.number))
}

pub fn Ledger.verdicts(self, db: State, viewer: Viewer, check: Check) -> List<Verdict> {
  proved require @candidates == db.saved_candidates(viewer.release_id)
  claim are_verdicts_on(result, db, viewer.release_id, check)

  @lines(db, viewer, check).map(line => @verdict(db, viewer, check, line))
}

fn Ledger.verdict(self, db: State, viewer: Viewer, check: Check, line: Line) -> Verdict {
  proved require @candidates == db.saved_candidates(viewer.release_id)
  proved require line.is_true_of(
    check,
    @candidates,
    db.saved_results(viewer.release_id, check.number),
  )
  claim result.is_true_of(db, viewer.release_id, check, line.platform)

  current = line.standing()
  reasons: List<Reason> = if current is :failed(_) {
    line.open_failures().map(failure => @reason(db, viewer, check, line, :failed(failure)))
  } else {
    [@reason(db, viewer, check, line, current)]
  }

  Verdict {
    platform: line.platform.map(id => @platform(id)),
    status: current.to_status(),
    reasons,
    is_reopened_by_edit: current is :edited(_, _),
  }
}

// Puts a line's standing into words.
pub fn Ledger.reason(
  self,
  db: State,
  viewer: Viewer,
  check: Check,
  line: Line,
  current: Standing,
) -> Reason {
  proved require @candidates == db.saved_candidates(viewer.release_id)
  claim if db.is_numbered() { result.explains(current, db, viewer.release_id) }

  proof if db.is_numbered() { state.candidates_count_up(db, viewer.release_id) }
  match current {
    :untested => Reason { text: "Nobody has tested this yet." }
    :passed(pass) => Reason {
      text: @why_it_stands(db, line, pass) + @disagreement(db, line),
      note: pass.note,
    }
    :failed(failure) => Reason {
      text: @why_it_stands(db, line, failure),
      note: failure.note,
      overruled_from: if failure.tester_id == viewer.user_id {
        none
      } else {
        line.first_to_clear(failure)
      },
    }
    :reopened(outdated, number) => {
      cause = "Reopened by {@candidate(number).name}, which changed {@overlap(check, line.platform, number)}"
      Reason { text: "{cause}. {@retell(db, outdated)}.", note: outdated.note }
    }
    :edited(outdated, last_edit) => Reason {
      text: "Reopened by {last_edit.editor_name}'s edit. {@retell(db, outdated)}.",
      note: outdated.note,
    }
  }
}

// If a pass cleared a failure though nothing was fixed in between, the manager should hear of it
// before she ships.
fn Ledger.disagreement(self, db: State, line: Line) -> Text {
  cleared = line.results.last_where(it => it.outcome is :failure and line.is_current(it))
  cleared.map(failure => " {@retell(db, failure)}, and that was cleared without a fix.") else ""
}

fn Ledger.why_it_stands(self, db: State, line: Line, recorded: TestResult) -> Text {
  if recorded.candidate == @candidates.size { return "{@retell(db, recorded)}." }
  there = wording.on_one(line.platform.map(id => @platform(id).name))
  "{@retell(db, recorded)}, and its areas haven't changed{there} since."
}

fn Ledger.retell(self, db: State, recorded: TestResult) -> Text {
  tester = db.tester_of(recorded)
  "{tester} {recorded.outcome.verb()} it on {@candidate(recorded.candidate).name}"
}

// Names the areas that the check covers and the candidate changed on that platform.
pub fn Ledger.overlap(self, check: Check, platform: Text?, number: Int) -> Text {
  changed = @candidate(number).areas_on(platform)
  shared = check.areas.filter(id => changed.has(id))
  choices.in_words(@areas, shared)
}

// How many checks have each status, leaving out dropped ones. `mine` counts those that are waiting
// for the viewer to run them on some platform, and is 0 unless he may record results.
pub data Progress {
  total: Int = 0,
  passed: Int = 0,
  untested: Int = 0,
  reopened: Int = 0,
  failed: Int = 0,
  mine: Int = 0,
}

pub fn Ledger.progress(self, db: State, viewer: Viewer) -> Progress {
  proved require @candidates == db.saved_candidates(viewer.release_id)
  claim result.counts(
    db.saved_checks(viewer.release_id),
    db,
    viewer.release_id,
    viewer.user_id,
    viewer.may(:record),
  )

  // The page offers Ship by these two figures, so they must never disagree with the server.
  claim (result.total > 0 and result.passed == result.total)
    == db.is_fully_passed(viewer.release_id)

  (checks, may_record) = (db.checks_of(viewer), viewer.may(:record))
  var progress = Progress {}
  for done, check in checks {
    invariant progress.counts(checks[..done], db, viewer.release_id, viewer.user_id, may_record)
    invariant progress.passed <= progress.total
    invariant (progress.passed == progress.total) == every it in checks[..done] {
      it.is_dropped
        or standing.passes_everywhere(
          it,
          @candidates,
          db.saved_results(viewer.release_id, it.number),
        )
    }

    if check.is_dropped { continue }
    each_status = standing.by_platform(check, @candidates, db.results_of(viewer, check.number))
    progress.total += 1
    match statuses.worst(each_status) {
      :passed => progress.passed += 1
      :untested => progress.untested += 1
      :reopened => progress.reopened += 1
      :failed => progress.failed += 1
    }

    needs_running = each_status.any(it => it is :untested | :reopened)
    prove needs_running == is_waiting(db, viewer.release_id, check)
    if may_record and check.tester_id == viewer.user_id and needs_running { progress.mine += 1 }
  }

  progress
}
