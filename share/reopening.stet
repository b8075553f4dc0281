// Where a saved edit to a check calls for a new pass. src/edits.stet decides what it's saved with.
import ./ticks

// An edit reopens every platform, unless it only added those in `only_on`. A platform of none is
// for a check that has none.
pub fn reaches(only_on: [Text], platform: Text?) -> Bool {
  only_on.is_empty() or ticks.reaches(only_on, platform)
}
