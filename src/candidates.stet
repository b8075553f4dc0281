// The builds that might ship.
import calls
import server/backend { Tx, User }
import ../share/ticks { NarrowedTick, NarrowedTo }
import ../share/wording
import ./choices
import ./repeat_mail
import ./rows { Area, Candidate, CandidateName, CandidateNumber, Note, Platform }
import ./spelling
import ./state { State, Viewer }

// The history grid has a column for each.
const max_candidates = 200

pub data Build {
  key number: Int,
  name: Text,
  note: Text,
  entered_at: Moment,
  changed: List<Text>,
  narrowed: List<NarrowedTick>,
  changed_names: List<Text>,
}

// The newest comes first.
export query list(user: User, db: State, release_id: Text) -> List<Build> {
  viewer = db.viewer(user, release_id)
  all_areas = db.areas_of(viewer)
  db.candidates_of(viewer).reversed().map(candidate => Build {
    number: candidate.number,
    name: candidate.name,
    note: candidate.note,
    entered_at: candidate.entered_at,
    changed: candidate.changed,
    narrowed: candidate.narrowed,
    changed_names: tick_names(all_areas, viewer.release.platforms, candidate),
  })
}

// A narrowed tick names its platforms, as in "Cart (iOS and Web)".
fn tick_names(all_areas: [Area], all_platforms: [Platform], candidate: Candidate) -> List<Text> {
  all_areas.filter_map(area => {
    if candidate.changed.has(area.id) { return some(Text(area.name)) }
    tick = try candidate.narrowed.first_where(it => it.area_id == area.id)
    some("{area.name} ({choices.in_words(all_platforms, tick.platforms)})")
  })
}

// `changed` and `narrowed` say what differs from the candidate whose number is `previous`, so that
// has to be the newest still. It's 0 for a release's first. Returns the new one's number.
export mutation enter(
  edit db: State,
  edit tx: Tx,
  release_id: Text,
  previous: Int,
  changed: List<Text>,
  name: CandidateName,
  note: Note = "",
  narrowed: List<NarrowedTick> = [],
) -> Int {
  // A tick that got lost here would let a pass carry over a change.
  claim if succeeds {
    result == previous + 1
      and (old db).saved_candidates(release_id).size == previous
      and db.saved_candidate(release_id, result) is some(saved)
      and saved.name == name
      and choices.are_same(saved.changed, changed)
      and are_same_ticks(saved.narrowed, narrowed)
  }

  viewer = db.permit(tx, release_id, :manage)
  earlier = db.candidates_of(viewer)
  if earlier.size != previous {
    fail calls.invalid(
      "Another candidate has just been entered. Close this form, and look at it first."
    )
  }

  if earlier.size >= max_candidates {
    fail calls.invalid("A release can have at most {max_candidates} candidates.")
  }

  spelling.check_unique_name(name, earlier.map(it => it.name[..]), _ => {
    calls.invalid("Another candidate has that name.", field: "name")
  })

  number = earlier.size + 1
  prove if db.is_numbered() and number > 1 {
    db.saved_candidate(release_id, number - 1) is not none
  } by {
    state.candidates_count_up(db, release_id)
  }

  ticked = choices.ticked(db.areas_of(viewer), changed)
  candidate = Candidate {
    number,
    name,
    changed: ticked,
    note,
    entered_at: tx.now,
    narrowed: validated(db, viewer, ticked, narrowed),
  }

  db.add_candidate(viewer, candidate)
  names = tick_names(db.areas_of(viewer), viewer.release.platforms, candidate)
  changes = wording.listed(names) else "no areas"
  remark = if number == 1 { "" } else { ", which changed {changes}" }
  db.log(edit tx, viewer, "entered {name}{remark}")
  repeat_mail.queue(db, edit tx, viewer, candidate, changes)
  number
}

fn validated(
  db: State,
  viewer: Viewer,
  changed: [Text],
  narrowed: [NarrowedTick],
) -> List<NarrowedTick> {
  claim if succeeds { are_same_ticks(result, narrowed) }

  area_ids = choices.ticked(db.areas_of(viewer), narrowed.map(tick => tick.area_id))
  if area_ids.size < narrowed.size or area_ids.any(id => changed.has(id)) {
    fail calls.invalid("Tick each area once.")
  }

  narrowed.map(tick => NarrowedTick {
    ..tick,
    platforms: choices.ticked(viewer.release.platforms, tick.platforms),
  })
}

spec fn are_same_ticks(saved: [NarrowedTick], sent: [NarrowedTick]) -> Bool {
  saved.size == sent.size and every i in 0..sent.size {
    saved[i].area_id == sent[i].area_id and choices.are_same(saved[i].platforms, sent[i].platforms)
  }
}

// This is for a change that the manager only hears of afterward. It ticks the area, or widens its
// tick, on the platforms in `only_on` or else on all. Nothing unticks an area or narrows a tick,
// since that would bring back passes that nobody has repeated.
export mutation add_missed_area(
  edit db: State,
  edit tx: Tx,
  release_id: Text,
  number: Int,
  area_id: Text,
  only_on: NarrowedTo? = none,
) {
  claim if succeeds {
    (old db).saved_candidate(release_id, number) is some(was)
      and db.saved_candidate(release_id, number) is some(saved)
      and has_gained(saved, was, area_id, only_on)
  }

  viewer = db.permit(tx, release_id, :manage)
  (candidate, area) = (db.candidate_of(viewer, number), db.area_of(viewer, area_id))
  if number == 1 {
    fail calls.invalid("The first candidate has nothing earlier to differ from.")
  }

  if candidate.changed.has(area_id) { return }
  var widened = copy candidate, there = ""
  widened.narrowed.retain(tick => tick.area_id != area_id)
  if only_on is some(sent) {
    earlier = narrowed_to(candidate, area_id)
    added = choices.ticked(viewer.release.platforms, sent).filter(id => not earlier.has(id))
    if added.is_empty() { return }
    widened.narrowed.push(NarrowedTick { area_id, platforms: earlier + added })
    prove every tick in candidate.narrowed {
      if tick.area_id == area_id {
        every id in tick.platforms {
          widened.narrowed[widened.narrowed.size - 1].platforms.has(id)
        }
      } else {
        widened.narrowed.has(tick)
      }
    }

    there = wording.on(choices.names(viewer.release.platforms, added))
  } else {
    widened.changed.push(area_id)
    if not viewer.release.platforms.is_empty() { there = " on every platform" }
  }

  db.put_candidate(viewer, number, widened)
  db.log(edit tx, viewer, "added {area.name}{there} to what {candidate.name} changed")
}

fn narrowed_to(candidate: Candidate, area_id: Str) -> List<Text> {
  claim every id: Text {
    result.has(id)
      == any tick in candidate.narrowed { tick.area_id == area_id and tick.platforms.has(id) }
  }

  candidate.narrowed.filter(tick => tick.area_id == area_id).flat_map(tick => tick.platforms)
}

// It has changed all that it had, and that area on those platforms, and nothing else.
spec fn has_gained(now: Candidate, was: Candidate, area_id: Text, only_on: NarrowedTo?) -> Bool {
  every area: Text, platform: Text? {
    is_added = area == area_id and if (only_on, platform) is (some(ids), some(id)) { ids.has(id) }
    ticks.is_changed(now.changed, now.narrowed, area, platform)
      == (is_added or ticks.is_changed(was.changed, was.narrowed, area, platform))
  }
}
