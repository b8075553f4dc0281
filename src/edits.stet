// What an edit to a check reopens. share/reopening.stet reads that back from a saved edit.
import ./rows { Check }

pub type Reopened = nothing | whole_check | added_platforms(List<Text>)

// `is_wording_only` is the manager's word that a new title or new steps ask for the same test.
pub fn reopened(was: Check, now: Check, is_wording_only: Bool) -> Reopened {
  // Nothing is left standing for areas or a platform that it wasn't tested on.
  claim result is :whole_check
    or (now.areas == was.areas
      and now.platforms.is_empty() == was.platforms.is_empty()
      and (every id in was.platforms { now.platforms.has(id) })
      and every id in now.platforms {
        was.platforms.has(id) or (result is :added_platforms(ids) and ids.has(id))
      })

  is_rewritten = now.title != was.title or now.steps != was.steps
  if now.areas != was.areas or (is_rewritten and not is_wording_only) { return :whole_check }
  if not was.platforms.all(id => now.platforms.has(id)) { return :whole_check }

  added = now.platforms.filter(id => not was.platforms.has(id))
  if added.is_empty() { return :nothing }
  if was.platforms.is_empty() { :whole_check } else { :added_platforms(added) }
}

// Returns the `only_on` to save with the edit, or none if it calls for no new pass.
pub fn Reopened.only_on(self) -> List<Text>? {
  match self {
    :nothing => none
    :whole_check => some([])
    :added_platforms(ids) => ids
  }
}
