// A release's checks, as its team sees them.
import server/backend { User }
import ../share/statuses { Status }
import ./account
import ./areas
import ./checks { CheckDetails }
import ./ledger { Ledger, Verdict }
import ./rows { Check, CheckEdit, Revision }
import ./state { State, Viewer }

pub data Entry {
  key number: Int,
  details: CheckDetails,
  revision: Revision,
  area_names: List<Text>,
  tester: Text?,
  is_mine: Bool,
  is_dropped: Bool,
  status: Status,
  verdicts: List<Verdict>,  // one for each platform, or just one if it has none
  result_count: Size,

  // Pass asks about these too. `one` leaves them out, as what it gives is sent back to drop the
  // check, and they have no limit.
  other_failures: List<Verdict> = [],
  edits: List<CheckEdit> = [],
}

spec fn Entry.is_true_of(self, db: State, release_id: Str, check: Check) -> Bool {
  @number == check.number
    and @details.title == check.title
    and @details.areas == check.areas
    and @details.platforms == check.platforms
    and @details.steps == check.steps
    and @revision == check.edits.size
    and @result_count == db.saved_results(release_id, check.number).size
    and @is_dropped == check.is_dropped
    and @status == ledger.saved_status(db, release_id, check)
    and ledger.are_verdicts_on(@verdicts, db, release_id, check)
}

export query list(user: User, db: State, release_id: Text) -> List<Entry> {
  claim succeeds == db.may_see(user.id, user.role, release_id)
  claim if succeeds {
    saved = db.saved_checks(release_id)
    result.size == saved.size and every i in 0..saved.size {
      result[i].is_true_of(db, release_id, saved[i]) and result[i].edits == saved[i].edits
    }
  }

  viewer = db.viewer(user, release_id)
  ledger = Ledger(db, viewer)
  db.checks_of(viewer).map(check => full_entry(db, viewer, ledger, check))
}

// A pass says how many results its screen had, so that count has to come with the open failures.
export query in_full(user: User, db: State, release_id: Text, number: Int) -> Entry {
  claim succeeds
    == (db.may_see(user.id, user.role, release_id)
      and db.saved_check(release_id, number) is not none)
  claim if succeeds {
    db.saved_check(release_id, number) is some(check)
      and result.is_true_of(db, release_id, check)
      and result.edits == check.edits
  }

  viewer = db.viewer(user, release_id)
  full_entry(db, viewer, Ledger(db, viewer), db.check_of(viewer, number))
}

export query one(user: User, db: State, release_id: Text, number: Int) -> Entry {
  claim succeeds
    == (db.may_see(user.id, user.role, release_id)
      and db.saved_check(release_id, number) is not none)
  claim if succeeds {
    db.saved_check(release_id, number) is some(check) and result.is_true_of(db, release_id, check)
  }

  viewer = db.viewer(user, release_id)
  entry(db, viewer, Ledger(db, viewer), db.check_of(viewer, number))
}

fn full_entry(db: State, viewer: Viewer, ledger: Ledger, check: Check) -> Entry {
  proved require ledger.candidates == db.saved_candidates(viewer.release_id)
  claim result.is_true_of(db, viewer.release_id, check) and result.edits == check.edits

  var full = entry(db, viewer, ledger, check)
  full.edits = check.edits
  if full.status is :failed and full.result_count > 1 {
    full.other_failures = ledger.other_failures(db, viewer, check)
  }

  full
}

pub fn entry(db: State, viewer: Viewer, ledger: Ledger, check: Check) -> Entry {
  proved require ledger.candidates == db.saved_candidates(viewer.release_id)
  claim result.is_true_of(db, viewer.release_id, check)

  details = CheckDetails(check, viewer.release)
  verdicts = ledger.verdicts(db, viewer, check)
  Entry {
    number: check.number,
    details,
    revision: check.edits.size,
    area_names: areas.names(ledger.areas, check.areas),
    tester: details.tester_id.map(id => account.name_of(db, id)),
    is_mine: details.tester_id == viewer.user_id,
    is_dropped: check.is_dropped,
    status: statuses.worst(verdicts.map(it => it.status)),
    verdicts,
    result_count: db.results_of(viewer, check.number).size,
  }
}
