// The parts of the product, which checks cover and candidates change.
import calls { Edit }
import server/backend { Tx, User }
import ./rows { Area, AreaName }
import ./spelling
import ./state { State, Viewer }

// Any more wouldn't fit in the form where the manager ticks them.
const max_areas = 60

export query list(user: User, db: State, release_id: Text) -> List<Area> {
  db.areas_of(db.viewer(user, release_id))
}

export mutation add(edit db: State, edit tx: Tx, release_id: Text, name: AreaName) -> Text {
  viewer = db.permit(tx, release_id, :manage)
  others = db.areas_of(viewer)
  if others.size >= max_areas {
    fail calls.invalid("A release can have at most {max_areas} areas.")
  }

  check_new_name(others, name)
  id = tx.new_id()
  db.put_area(viewer, Area { id, name })
  db.log(edit tx, viewer, "added the area {name}")
  id
}

export mutation rename(
  edit db: State,
  edit tx: Tx,
  release_id: Text,
  area_id: Text,
  change: Edit<AreaName>,
) -> AreaName {
  viewer = db.permit(tx, release_id, :manage)
  area = db.area_of(viewer, area_id)
  name = change.over(area.name)
  if name == area.name { return name }
  check_new_name(db.areas_of(viewer).filter(it => it.id != area_id), name)
  db.put_area(viewer, Area { id: area_id, name })
  db.log(edit tx, viewer, "renamed the area {area.name} to {name}")
  name
}

export mutation remove(edit db: State, edit tx: Tx, release_id: Text, area_id: Text) {
  viewer = db.permit(tx, release_id, :manage)
  area = db.area_of(viewer, area_id)
  db.remove_area(viewer, area_id)
  db.log(edit tx, viewer, "removed the area {area.name}")
}

// With two areas of one name, a candidate could tick one while a check covers the other.
fn check_new_name(others: [Area], name: Str) {
  spelling.check_unique_name(name, others.map(it => it.name[..]), twin => {
    calls.invalid("There's already an area called {twin}.")
  })
}
