// What the team has to be told about a check, given what's saved. This is for the prover.
part of ledger

pub spec fn saved_status(db: State, release_id: Str, check: Check) -> Status {
  standing.overall_status(
    check,
    db.saved_candidates(release_id),
    db.saved_results(release_id, check.number),
  )
}

pub spec fn are_verdicts_on(verdicts: [Verdict], db: State, release_id: Str, check: Check) -> Bool {
  required = standing.required_platforms(check)
  verdicts.size == required.size
    and every i in 0..required.size { verdicts[i].is_true_of(db, release_id, check, required[i]) }
}

pub spec fn Verdict.is_true_of(
  self,
  db: State,
  release_id: Str,
  check: Check,
  platform: Text?,
) -> Bool {
  (candidates, results) =
    (db.saved_candidates(release_id), db.saved_results(release_id, check.number))
  @platform?.id == platform
    and @status == standing.status_on(check, platform, candidates, results)
    and @has_true_reason(db, release_id, check, platform)
}

spec fn Verdict.has_true_reason(
  self,
  db: State,
  release_id: Str,
  check: Check,
  platform: Text?,
) -> Bool {
  opaque

  first = @reasons.first() else return false
  any current: Standing {
    current.status() == @status
      and first.is_true_of(current, db, release_id, check, platform)
      and @is_reopened_by_edit == (current is :edited(_, _))
  }
}

// `current` is how the check really stands on that platform, and this tells of it.
pub spec fn Reason.is_true_of(
  self,
  current: Standing,
  db: State,
  release_id: Str,
  check: Check,
  platform: Text?,
) -> Bool {
  (candidates, results) =
    (db.saved_candidates(release_id), db.saved_results(release_id, check.number))
  current.is_true_of(check, platform, candidates, results)
    and if db.is_numbered() { @explains(current, db, release_id) }
}

spec fn Reason.explains(self, current: Standing, db: State, release_id: Str) -> Bool {
  match current {
    :untested => @note.is_empty()
    :passed(recorded) | :failed(recorded) =>
      @note == recorded.note and @text.starts_with(account_of(recorded, db, release_id))
    :reopened(outdated, number) => @note == outdated.note
      and @text.starts_with("Reopened by {candidate_name(db, release_id, number)}, ")
      and @text.ends_with("{account_of(outdated, db, release_id)}.")
    :edited(outdated, last_edit) => @note == outdated.note
      and @text.starts_with("Reopened by {last_edit.editor_name}'s edit. ")
      and @text.ends_with("{account_of(outdated, db, release_id)}.")
  }
}

spec fn account_of(recorded: TestResult, db: State, release_id: Str) -> Text {
  tester = db.credited_with(recorded)
  verb = if recorded.outcome is :pass { "passed" } else { "failed" }
  "{tester} {verb} it on {candidate_name(db, release_id, recorded.candidate)}"
}

spec fn candidate_name(db: State, release_id: Str, number: Int) -> Text {
  db.saved_candidate(release_id, number)?.name else ""
}

pub spec fn Progress.counts(
  self,
  checks: [Check],
  db: State,
  release_id: Str,
  user_id: Str,
  may_record: Bool,
) -> Bool {
  required = checks.filter(check => not check.is_dropped)
  @total == required.size
    and @passed == required.count(it => saved_status(db, release_id, it) is :passed)
    and @untested == required.count(it => saved_status(db, release_id, it) is :untested)
    and @reopened == required.count(it => saved_status(db, release_id, it) is :reopened)
    and @failed == required.count(it => saved_status(db, release_id, it) is :failed)
    and @mine == required.count(
      it => may_record and it.tester_id == user_id and is_waiting(db, release_id, it)
    )
}

spec fn is_waiting(db: State, release_id: Str, check: Check) -> Bool {
  opaque

  (candidates, results) =
    (db.saved_candidates(release_id), db.saved_results(release_id, check.number))
  any platform in standing.required_platforms(check) {
    standing.status_on(check, platform, candidates, results) is :untested | :reopened
  }
}
