// A release's checks, as its team sees them.
import server/backend { User }
import ../share/statuses { Status }
import ./account
import ./checks { CheckDetails }
import ./choices
import ./ledger { Ledger, Reason, Verdict }
import ./rows { Check, CheckEdit, Revision }
import ./standing
import ./state { State, Viewer }

// A pass says how many results its screen had, so that count has to come with the open failures.
pub data Entry {
  key number: Int,
  details: CheckDetails,
  revision: Revision,
  area_names: List<Text>,
  tester: Text?,
  is_mine: Bool,
  is_dropped: Bool,
  status: Status,
  verdicts: List<Verdict>,  // one for each platform, or just one if it has none
  result_count: Size,
  edits: List<CheckEdit>,
}

spec fn Entry.is_true_of(self, db: State, release_id: Str, check: Check) -> Bool {
  @number == check.number
    and @details.title == check.title
    and @details.areas == check.areas
    and @details.platforms == check.platforms
    and @details.steps == check.steps
    and @revision == check.edits.size
    and @edits == check.edits
    and @result_count == db.saved_results(release_id, check.number).size
    and @is_dropped == check.is_dropped
    and @status == ledger.saved_status(db, release_id, check)
    and ledger.are_verdicts_on(@verdicts, db, release_id, check)
}

// What the manager sends back to drop or restore a check, to show that she saw it as it is. A
// request has a limit, and a check's edits and open failures don't. So this only counts the edits
// and the results, and has each line's first reason.
pub data Glance {
  number: Int,
  details: CheckDetails,
  revision: Revision,
  area_names: List<Text>,
  tester: Text?,
  is_dropped: Bool,
  result_count: Size,
  lines: List<(Status, Reason)>,
}

pub fn Glance.new(entry: Entry) -> Glance {
  Glance {
    number: entry.number,
    details: entry.details,
    revision: entry.revision,
    area_names: entry.area_names,
    tester: entry.tester,
    is_dropped: entry.is_dropped,
    result_count: entry.result_count,
    lines: entry.verdicts.map(it => (it.status, it.reasons[0])),
  }
}

// What a check's own screen is sent.
pub data Closeup { entry: Entry, glance: Glance }

export query list(user: User, db: State, release_id: Text) -> List<Entry> {
  claim succeeds == db.may_see(user.id, user.role, release_id)
  claim if succeeds {
    saved = db.saved_checks(release_id)
    result.size == saved.size
      and every i in 0..saved.size { result[i].is_true_of(db, release_id, saved[i]) }
  }

  viewer = db.viewer(user, release_id)
  ledger = Ledger(db, viewer)
  db.checks_of(viewer).map(check => entry(db, viewer, ledger, check))
}

export query one(user: User, db: State, release_id: Text, number: Int) -> Closeup {
  claim succeeds
    == (db.may_see(user.id, user.role, release_id)
      and db.saved_check(release_id, number) is not none)
  claim if succeeds {
    db.saved_check(release_id, number) is some(check)
      and result.entry.is_true_of(db, release_id, check)
  }

  viewer = db.viewer(user, release_id)
  shown = entry(db, viewer, Ledger(db, viewer), db.check_of(viewer, number))
  Closeup { glance: Glance(shown), entry: shown }
}

pub fn entry(db: State, viewer: Viewer, ledger: Ledger, check: Check) -> Entry {
  proved require ledger.candidates == db.saved_candidates(viewer.release_id)
  claim result.is_true_of(db, viewer.release_id, check)

  details = CheckDetails(check, viewer.release)

  // This reads every note, so it comes before the verdicts take up room for theirs.
  result_count = db.results_of(viewer, check.number).size
  verdicts = ledger.verdicts(db, viewer, check)

  // Without this, the proof of its status takes a long search.
  prove verdicts.map(it => it.status) == standing.required_platforms(check).map(it => {
    standing.status_on(
      check,
      it,
      ledger.candidates,
      db.saved_results(viewer.release_id, check.number),
    )
  })

  Entry {
    number: check.number,
    details,
    revision: check.edits.size,
    area_names: choices.names(ledger.areas, check.areas),
    tester: details.tester_id.map(id => account.name_of(db, id)),
    is_mine: details.tester_id == viewer.user_id,
    is_dropped: check.is_dropped,
    status: statuses.worst(verdicts.map(it => it.status)),
    verdicts,
    result_count,
    edits: check.edits,
  }
}
