// Testers' passes and failures.
import calls
import server/backend { Tx, User }
import ../share/reopening
import ../share/statuses { Status }
import ./account
import ./ledger { Ledger, Reason }
import ./platforms
import ./rows { Candidate, Check, Note, Outcome, Revision, TestResult }
import ./standing { Line, Standing }
import ./state { State, Viewer }

// What a tester's screen had of a check. A call that leaves it out is taken to have seen nothing.
pub data Shown { revision: Revision = 0, result_count: Size = 0 }

// How the check stands afterward on the result's platform, or else where it stands worst, and the
// first reason why. Each caveat finishes "You passed it, but".
pub data Receipt { platform: Text?, status: Status, reason: Reason, caveats: List<Text> }

spec fn Receipt.is_true_of(self, db: State, release_id: Str, check: Check) -> Bool {
  opaque

  any current: Standing {
    current.status() == @status and @reason.is_true_of(current, db, release_id, check, @platform)
  }
}

// `candidate` is the one that the tester saw, which needn't be the newest any more.
export mutation record(
  edit db: State,
  edit tx: Tx,
  release_id: Text,
  number: Int,
  candidate: Int,
  outcome: Outcome,
  note: Note = "",
  shown: Shown = Shown {},
  platform: Text? = none,
) -> Receipt {
  claim succeeds
    == ((old db).may_do(old tx.user_id, old tx.role, release_id, :record)
      and (old db).saved_check(release_id, number) is some(saved)
      and not saved.is_dropped
      and shown.revision <= saved.edits.size
      and shown.result_count <= (old db).saved_results(release_id, number).size
      and (old db).saved_candidate(release_id, candidate) is not none
      and (old db).saved_release(release_id) is some(release)
      and (platform is none or any it in release.platforms { platform == it.id })
      and (outcome is :pass or not note.is_blank()))

  // What's saved is what was sent, however many candidates have been entered since.
  claim if succeeds and db.saved_check(release_id, number) is some(saved) {
    sent = TestResult {
      candidate,
      outcome,
      note,
      tester_id: old tx.user_id,
      tester_name: db.names.row(old tx.user_id),
      recorded_at: old tx.now,
      revision: if outcome is :pass { shown.revision } else { saved.edits.size },
      position: (old db).saved_results(release_id, number).size,
      seen: shown.result_count,
      platform,
      check_platforms: saved.platforms,
    }

    db.has_added_result(old db, release_id, number, sent)
  }

  claim if succeeds {
    db.saved_check(release_id, number) is some(saved)
      and result.is_true_of(db, release_id, saved)
      and if platform is some(id) and saved.platforms.has(id) { result.platform == id }
  }

  viewer = db.permit(tx, release_id, :record)
  check = db.check_of(viewer, number)
  tested = db.candidate_of(viewer, candidate)
  there = if platform is some(id) { " for {platforms.find(viewer.release, id).name}" } else { "" }
  if check.is_dropped {
    fail calls.invalid("That check has been dropped, so it needs no result.")
  }

  position = db.results_of(viewer, number).size
  if shown.revision > check.edits.size or shown.result_count > position {
    fail calls.invalid("Your screen doesn't match what's saved. Reload it, and try again.")
  }

  if outcome is :failure and note.is_blank() {
    fail calls.invalid("Say what went wrong, so that someone can fix it.", field: "note")
  }

  recorded = TestResult {
    candidate,
    outcome,
    note,
    tester_id: tx.user_id,
    tester_name: account.name_of(db, tx.user_id),
    recorded_at: tx.now,
    revision: if outcome is :pass { shown.revision } else { check.edits.size },
    position,
    seen: shown.result_count,
    platform,
    check_platforms: check.platforms,
  }

  db.add_result(edit tx, viewer, number, recorded)
  db.log(edit tx, viewer, "{outcome.verb()} “{check.title}” on {tested.name}{there}")
  receipt(db, viewer, check, recorded)
}

fn receipt(db: State, viewer: Viewer, check: Check, recorded: TestResult) -> Receipt {
  claim result.is_true_of(db, viewer.release_id, check)
  claim if recorded.platform is some(id) and check.platforms.has(id) { result.platform == id }

  ledger = Ledger(db, viewer)
  lines = ledger.lines(db, viewer, check)
  line = lines.first_where(it => it.platform == recorded.platform)
    else (lines.min_by(it => Int(it.standing().to_status()))
      else panic("every check has at least one line"))
  current = line.standing()
  Receipt {
    platform: line.platform,
    status: current.to_status(),
    reason: ledger.reason(db, viewer, check, line, current),
    caveats: caveats_of(db, ledger, check, lines, recorded),
  }
}

fn caveats_of(
  db: State,
  ledger: Ledger,
  check: Check,
  lines: [Line],
  recorded: TestResult,
) -> List<Text> {
  line = lines.first_where(it => standing.counts_on(recorded, it.platform))
    else return ["that doesn't count, since {why_stray(ledger, recorded)}"]
  var caveats = List<Text>()
  if outdating_edit(ledger, check, line.platform, recorded) is some(why) {
    caveats.push("that doesn't count, since {why}")
  }

  if recorded.outcome is :pass
      and line.open_failures().first() is some(failure)
      and recorded.seen is some(count)
      and failure.position >= count {
    caveats.push("{db.tester_of(failure)}'s failure stands, since it hadn't reached your screen")
  }

  caveats
}

fn why_stray(ledger: Ledger, recorded: TestResult) -> Text {
  id = recorded.platform else return "it named no platform, and the check had some when it arrived"
  "{ledger.platform(id).name} wasn't one of the check's platforms when it arrived"
}

// Says which edit keeps a result from counting on a platform, if one does.
fn outdating_edit(ledger: Ledger, check: Check, platform: Text?, recorded: TestResult) -> Text? {
  claim (result is none)
    == standing.follows_edits(recorded, standing.own_edits(check.edits, platform))

  edits = standing.edits_on(check.edits, platform)
  if standing.survives_edits(recorded, edits) { return none }
  for index, made in edits {
    if index >= recorded.revision and reopening.reaches(made.only_on, platform) {
      return "{made.editor_name} has edited the check"
    }
  }

  last = edits[edits.size - 1]
  "{last.editor_name}'s edit calls for a pass on {ledger.candidate(last.candidate).name} or later"
}

// Returns none while the result counts on any of the check's lines.
fn why_outdated(ledger: Ledger, check: Check, lines: [Line], recorded: TestResult) -> Text? {
  claim every results: List<TestResult> {
    if standing.are_lines_of(lines, check, ledger.candidates, results) {
      (result is none) == is_current(recorded, check, ledger.candidates)
    }
  }

  if lines.any(it => standing.counts_on(recorded, it.platform) and it.is_current(recorded)) {
    return none
  }

  if standing.is_stray(recorded) { return why_stray(ledger, recorded) }
  line = lines.first_where(it => standing.counts_on(recorded, it.platform)) else {
    return outdating_edit(ledger, check, recorded.platform, recorded)
      else panic("only an edit changes a check's platforms")
  }

  if outdating_edit(ledger, check, line.platform, recorded) is some(why) { return why }
  number = standing.first_change_after(recorded.candidate, line.changes)
    else panic("only a candidate can have outdated it")
  "{ledger.candidate(number).name} changed {ledger.overlap(check, line.platform, number)}"
}

pub data PastResult {
  key position: Int,
  candidate: Text,
  platform: Text?,
  outcome: Outcome,
  note: Text,
  tester: Text,
  recorded_at: Moment,
  outdated_because: Text?,
  never_counted: Bool,
}

spec fn PastResult.is_true_of(
  self,
  recorded: TestResult,
  db: State,
  release_id: Str,
  number: Int,
) -> Bool {
  opaque

  check = db.saved_check(release_id, number) else return false
  @outcome == recorded.outcome
    and @note == recorded.note
    and @tester == db.credited_with(recorded)
    and (@platform is none) == (recorded.platform is none)
    and (@outdated_because is none) == is_current(recorded, check, db.saved_candidates(release_id))
    and if db.is_numbered() {
      db.saved_candidate(release_id, recorded.candidate)?.name == @candidate
    }
}

spec fn is_current(recorded: TestResult, check: Check, candidates: [Candidate]) -> Bool {
  opaque

  any platform in standing.required_platforms(check) {
    standing.bears_on(recorded, platform)
      and standing.follows_edits(recorded, standing.own_edits(check.edits, platform))
      and standing.still_applies(recorded, check.areas, platform, candidates)
  }
}

// Returns a check's results, beginning with the last to be recorded.
export query list(user: User, db: State, release_id: Text, number: Int) -> List<PastResult> {
  spec saved = db.saved_results(release_id, number)
  claim succeeds
    == (db.may_see(user.id, user.role, release_id)
      and db.saved_check(release_id, number) is not none)
  claim if succeeds {
    result.size == saved.size and every i in 0..saved.size {
      result[i].is_true_of(saved[saved.size - 1 - i], db, release_id, number)
    }
  }

  viewer = db.viewer(user, release_id)
  (check, ledger) = (db.check_of(viewer, number), Ledger(db, viewer))
  lines = ledger.lines(db, viewer, check)
  var past = List<PastResult>()
  for position, recorded in reverse db.results_of(viewer, number) {
    // The results after `position` are listed, beginning with the last.
    invariant past.size == saved.size - position
    invariant every i in 0..past.size {
      past[i].is_true_of(saved[saved.size - 1 - i], db, release_id, number)
    }

    proof if db.is_numbered() { state.candidates_count_up(db, release_id) }
    shown = PastResult {
      position,
      candidate: ledger.candidate(recorded.candidate).name,
      platform: recorded.platform.map(id => Text(ledger.platform(id).name)),
      outcome: recorded.outcome,
      note: recorded.note,
      tester: db.tester_of(recorded),
      recorded_at: recorded.recorded_at,
      outdated_because: why_outdated(ledger, check, lines, recorded),
      never_counted: standing.is_stray(recorded),
    }

    past.push(shown)
  }

  past
}
