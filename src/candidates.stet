// The builds that might ship.
import calls
import server/backend { Tx, User }
import ./areas
import ./rows { Candidate, CandidateName, CandidateNumber, Note }
import ./spelling
import ./state { State }

// The history grid has a column for each.
const max_candidates = 200

pub data Build {
  key number: Int,
  name: Text,
  note: Text,
  entered_at: Moment,
  changed: List<Text>,
  changed_names: List<Text>,
}

// The newest comes first.
export query list(user: User, db: State, release_id: Text) -> List<Build> {
  viewer = db.viewer(user, release_id)
  all_areas = db.areas_of(viewer)
  db.candidates_of(viewer).reversed().map(candidate => Build {
    number: candidate.number,
    name: candidate.name,
    note: candidate.note,
    entered_at: candidate.entered_at,
    changed: candidate.changed,
    changed_names: areas.names(all_areas, candidate.changed),
  })
}

// `changed` says what differs from the candidate whose number is `previous`, so that has to be the
// newest still. It's 0 for a release's first. Returns the new one's number.
export mutation enter(
  edit db: State,
  edit tx: Tx,
  release_id: Text,
  previous: Int,
  changed: List<Text>,
  name: CandidateName,
  note: Note = "",
) -> Int {
  // A tick that got lost here would let a pass carry over a change.
  claim if succeeds {
    result == previous + 1
      and (old db).saved_candidates(release_id).size == previous
      and db.saved_candidate(release_id, result) is some(saved)
      and saved.name == name
      and areas.are_same(saved.changed, changed)
  }

  viewer = db.permit(tx, release_id, :manage)
  earlier = db.candidates_of(viewer)
  if earlier.size != previous {
    fail calls.invalid(
      "Another candidate has just been entered. Close this form, and look at it first."
    )
  }

  if earlier.size >= max_candidates {
    fail calls.invalid("A release can have at most {max_candidates} candidates.")
  }

  if earlier.any(it => spelling.reads_the_same(it.name, name)) {
    fail calls.invalid("Another candidate has that name.", field: "name")
  }

  number = earlier.size + 1
  prove if db.is_numbered() and number > 1 {
    db.saved_candidate(release_id, number - 1) is not none
  } by {
    state.candidates_count_up(db, release_id)
    prove db.saved_candidates(release_id)[number - 2].number == number - 1
  }

  ticked = areas.ticked(db, viewer, changed)
  db.add_candidate(viewer, Candidate { number, name, changed: ticked, note, entered_at: tx.now })
  changes = if number == 1 {
    ""
  } else {
    ", which changed {areas.in_words(db.areas_of(viewer), ticked)}"
  }

  db.log(edit tx, viewer, "entered {name}{changes}")
  number
}

// This is for a change that the manager only hears of afterward. Nothing unticks an area, since
// that would bring back passes that nobody has repeated.
export mutation add_missed_area(
  edit db: State,
  edit tx: Tx,
  release_id: Text,
  number: Int,
  area_id: Text,
) {
  claim if succeeds {
    (old db).saved_candidate(release_id, number) is some(was)
      and db.saved_candidate(release_id, number) is some(saved)
      and areas.are_same(saved.changed, was.changed + [area_id])
  }

  viewer = db.permit(tx, release_id, :manage)
  (candidate, area) = (db.candidate_of(viewer, number), db.area_of(viewer, area_id))
  if number == 1 {
    fail calls.invalid("The first candidate has nothing earlier to differ from.")
  }

  if candidate.changed.has(area_id) { return }
  db.tick_area(viewer, number, area_id)
  db.log(edit tx, viewer, "added {area.name} to what {candidate.name} changed")
}
