// Testers' passes and failures.
import calls
import server/backend { Tx, User }
import ./account
import ./ledger { Ledger, Verdict }
import ./rows { Check, Note, Outcome, Revision, TestResult }
import ./standing
import ./state { State }

// What a tester's screen had of a check. A call that leaves it out is taken to have seen nothing.
pub data Shown { revision: Revision = 0, result_count: Size = 0 }

// `verdict` is how the check stands afterward. Each caveat finishes "You passed it, but".
pub data Receipt { verdict: Verdict, caveats: List<Text> }

// `candidate` is the one that the tester saw, which needn't be the newest any more.
export mutation record(
  edit db: State,
  edit tx: Tx,
  release_id: Text,
  number: Int,
  candidate: Int,
  outcome: Outcome,
  note: Note = "",
  shown: Shown = Shown {},
) -> Receipt {
  claim succeeds
    == ((old db).may_do(old tx.user_id, old tx.role, release_id, :record)
      and (old db).saved_check(release_id, number) is some(saved)
      and not saved.is_dropped
      and shown.revision <= saved.edits.size
      and shown.result_count <= (old db).saved_results(release_id, number).size
      and (old db).saved_candidate(release_id, candidate) is not none
      and (outcome is :pass or not note.is_blank()))

  // What's saved is what was sent, however many candidates have been entered since.
  claim if succeeds and db.saved_check(release_id, number) is some(saved) {
    sent = TestResult {
      candidate,
      outcome,
      note,
      tester_id: old tx.user_id,
      tester_name: db.names.row(old tx.user_id),
      recorded_at: old tx.now,
      revision: if outcome is :pass { shown.revision } else { saved.edits.size },
      position: (old db).saved_results(release_id, number).size,
      seen: shown.result_count,
    }

    db.has_added_result(old db, release_id, number, sent)
  }

  claim if succeeds {
    db.saved_check(release_id, number) is some(saved)
      and result.verdict.is_true_of(db, release_id, saved, result.verdict.platform?.id)
  }

  viewer = db.permit(tx, release_id, :record)
  check = db.check_of(viewer, number)
  tested = db.candidate_of(viewer, candidate)
  if check.is_dropped {
    fail calls.invalid("That check has been dropped, so it needs no result.")
  }

  position = db.results_of(viewer, number).size
  if shown.revision > check.edits.size or shown.result_count > position {
    fail calls.invalid("Your screen doesn't match what's saved. Reload it, and try again.")
  }

  if outcome is :failure and note.is_blank() {
    fail calls.invalid("Say what went wrong, so that someone can fix it.", field: "note")
  }

  recorded = TestResult {
    candidate,
    outcome,
    note,
    tester_id: tx.user_id,
    tester_name: account.name_of(db, tx.user_id),
    recorded_at: tx.now,
    revision: if outcome is :pass { shown.revision } else { check.edits.size },
    position,
    seen: shown.result_count,
  }

  db.add_result(edit tx, viewer, number, recorded)
  db.log(edit tx, viewer, "{outcome.verb()} “{check.title}” on {tested.name}")
  ledger = Ledger(db, viewer)
  var caveats = List<Text>()
  if outdating_edit(ledger, check, recorded) is some(why) {
    caveats.push("that doesn't count, since {why}")
  }

  if outcome is :pass
      and ledger.lines(db, viewer, check)[0].open_failures().first() is some(failure)
      and failure.position >= shown.result_count {
    caveats.push("{db.tester_of(failure)}'s failure stands, since it hadn't reached your screen")
  }

  Receipt { verdict: ledger.verdicts(db, viewer, check)[0], caveats }
}

// Says which edit keeps a result from counting, if one does.
fn outdating_edit(ledger: Ledger, check: Check, recorded: TestResult) -> Text? {
  claim (result is none) == standing.follows_edits(recorded, check.edits)

  if standing.survives_edits(recorded, check.edits) { return none }
  if check.edits.get(recorded.revision) is some(missed) {
    return "{missed.editor_name} has edited the check"
  }

  last = check.edits[check.edits.size - 1]
  "{last.editor_name}'s edit calls for a pass on {ledger.candidate(last.candidate).name} or later"
}

pub data PastResult {
  key position: Int,
  candidate: Text,
  outcome: Outcome,
  note: Text,
  tester: Text,
  recorded_at: Moment,
  outdated_because: Text?,
}

spec fn PastResult.is_true_of(
  self,
  recorded: TestResult,
  db: State,
  release_id: Str,
  number: Int,
) -> Bool {
  opaque

  check = db.saved_check(release_id, number) else return false
  @outcome == recorded.outcome
    and @note == recorded.note
    and @tester == db.credited_with(recorded)
    and (@outdated_because is none)
      == (standing.follows_edits(recorded, check.edits)
        and standing.still_applies(recorded, check.areas, db.saved_candidates(release_id)))
    and if db.is_numbered() {
      db.saved_candidate(release_id, recorded.candidate)?.name == @candidate
    }
}

// Returns a check's results, beginning with the last to be recorded.
export query list(user: User, db: State, release_id: Text, number: Int) -> List<PastResult> {
  spec saved = db.saved_results(release_id, number)
  claim succeeds
    == (db.may_see(user.id, user.role, release_id)
      and db.saved_check(release_id, number) is not none)
  claim if succeeds {
    result.size == saved.size and every i in 0..saved.size {
      result[i].is_true_of(saved[saved.size - 1 - i], db, release_id, number)
    }
  }

  viewer = db.viewer(user, release_id)
  (check, ledger) = (db.check_of(viewer, number), Ledger(db, viewer))
  changes = standing.changes_to(check.areas, ledger.candidates)
  var past = List<PastResult>()
  for position, recorded in reverse db.results_of(viewer, number) {
    invariant past.size == saved.size - position
    invariant every i in 0..past.size {
      past[i].is_true_of(saved[saved.size - 1 - i], db, release_id, number)
    }

    proof if db.is_numbered() { state.candidates_count_up(db, release_id) }
    change = standing.first_change_after(recorded.candidate, changes)
    shown = PastResult {
      position,
      candidate: ledger.candidate(recorded.candidate).name,
      outcome: recorded.outcome,
      note: recorded.note,
      tester: db.tester_of(recorded),
      recorded_at: recorded.recorded_at,
      outdated_because: outdating_edit(ledger, check, recorded)
        else change.map(it => "{ledger.candidate(it).name} changed {ledger.overlap(check, it)}"),
    }

    prove shown.is_true_of(recorded, db, release_id, number)
    past.push(shown)
  }

  past
}
