// The ticks that say which areas a candidate changed, and on which platforms.

pub type NarrowedTo = List<Text> where not it.is_empty(), "Narrow a tick to at least one platform."

// An area that changed on just these platforms.
pub data NarrowedTick { key area_id: Text, platforms: NarrowedTo }

// Returns the areas that changed on a platform, or on any if that's none. `changed` has those whose
// ticks aren't narrowed.
pub fn areas_on(changed: [Text], narrowed: [NarrowedTick], platform: Text?) -> List<Text> {
  claim every area: Text {
    result.has(area) == is_changed(changed, narrowed, area, platform)
  }

  changed + narrowed.filter_map(tick => if reaches(tick.platforms, platform) {
    some(tick.area_id)
  } else {
    none
  })
}

pub fn reaches(narrowed_to: [Text], platform: Text?) -> Bool {
  id = platform else return true
  narrowed_to.has(id)
}

// A ticked area changed on every platform, unless its tick is narrowed. For a check that has no
// platforms, any tick will do.
pub spec fn is_changed(
  changed: [Text],
  narrowed: [NarrowedTick],
  area: Text,
  platform: Text?,
) -> Bool {
  changed.has(area) or any tick in narrowed {
    tick.area_id == area and if platform is some(id) { tick.platforms.has(id) }
  }
}
