// A release's checks, as its team sees them.
import server/backend { User }
import ./account
import ./areas
import ./checks { CheckDetails }
import ./ledger { Ledger, Verdict }
import ./rows { Check }
import ./state { State, Viewer }

pub data Entry {
  key number: Int,
  details: CheckDetails,
  area_names: List<Text>,
  tester: Text?,
  is_mine: Bool,
  is_dropped: Bool,
  verdict: Verdict,
}

export query list(user: User, db: State, release_id: Text) -> List<Entry> {
  viewer = db.viewer(user, release_id)
  ledger = Ledger(db, viewer)
  db.checks_of(viewer).map(check => entry(db, viewer, ledger, check))
}

export query one(user: User, db: State, release_id: Text, number: Int) -> Entry {
  viewer = db.viewer(user, release_id)
  entry(db, viewer, Ledger(db, viewer), db.check_of(viewer, number))
}

fn entry(db: State, viewer: Viewer, ledger: Ledger, check: Check) -> Entry {
  details = CheckDetails(check, viewer.release)
  Entry {
    number: check.number,
    details,
    area_names: areas.names(ledger.areas, check.areas),
    tester: details.tester_id.map(id => account.name_of(db, id)),
    is_mine: details.tester_id == viewer.user_id,
    is_dropped: check.is_dropped,
    verdict: ledger.verdict(db, viewer, check),
  }
}
