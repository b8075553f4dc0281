// A release's checks, as its team sees them.
import server/backend { User }
import ./account
import ./areas
import ./checks { CheckDetails }
import ./rows { Area, Check }
import ./state { State, Viewer }

pub data Entry {
  key number: Int,
  details: CheckDetails,
  area_names: List<Text>,
  tester: Text?,
  is_mine: Bool,
  is_dropped: Bool,
}

export query list(user: User, db: State, release_id: Text) -> List<Entry> {
  viewer = db.viewer(user, release_id)
  all_areas = db.areas_of(viewer)
  db.checks_of(viewer).map(check => entry(db, viewer, all_areas, check))
}

export query one(user: User, db: State, release_id: Text, number: Int) -> Entry {
  viewer = db.viewer(user, release_id)
  entry(db, viewer, db.areas_of(viewer), db.check_of(viewer, number))
}

fn entry(db: State, viewer: Viewer, all_areas: [Area], check: Check) -> Entry {
  details = CheckDetails(check, viewer.release)
  Entry {
    number: check.number,
    details,
    area_names: areas.names(all_areas, check.areas),
    tester: details.tester_id.map(id => account.name_of(db, id)),
    is_mine: details.tester_id == viewer.user_id,
    is_dropped: check.is_dropped,
  }
}
