// Which of a check's edits this tab's tester can be taken to know of. The screens follow the
// server, so that the tab has an edit says nothing of whether he has read it.
import json { Json }
import storage
import ../../share/reopening
import ../../src/checklist { Entry }

// `revision` is the one that the tab first showed, or that he last confirmed. `own` has the marks
// of the edits that he has made here.
data Known { revision: Int = 0, own: List<Int> = [] }
Known is Json

// This is stored, since a phone may reload the tab while its owner is away in the product.
live by_check = storage.slot("known edits", Map<Text, Known>(), area: :session, shows_notice: false)

fn storage_key(release_id: Str, number: Int) -> Text { "{release_id} {number}" }

// Each screen that names checks draws this, with each one's number and revision.
pub view Showing(release_id: Text, checks: List<(Int, Int)>) {
  task hold_first_shown {
    restart on release_id, checks

    unknown = checks
      .map(((number, revision)) => (storage_key(release_id, number), revision))
      .filter(it => not @by_check.value.has(it.0))
    if unknown.is_empty() { return }
    @by_check.change(all => {
      for (key, revision) in unknown { _ = all.get_or_insert(key, Known { revision }) }
    })
  }
}

// Returns a mark to send with an edit, by which this tab will know it for its own.
pub fn new_mark(release_id: Str, number: Int) -> Int {
  (key, mark) = (storage_key(release_id, number), Random.below(1 << 50))
  @by_check.change(all => all.get_or_insert(key, Known {}).own.push(mark))
  mark
}

pub fn confirm(release_id: Str, entry: Entry) {
  (key, revision) = (storage_key(release_id, entry.number), entry.revision)
  @by_check.change(all => { all.get_or_insert(key, Known {}).revision = revision })
}

// Whether an edit that he doesn't know of has called for a new pass on this platform.
pub fn has_missed_one(release_id: Str, entry: Entry, platform: Text?) -> Bool {
  known = @by_check.value.get(storage_key(release_id, entry.number)) else Known {}
  for index, made in entry.edits {
    is_known = index < known.revision or known.own.any(mark => made.mark == mark)
    if not is_known and reopening.reaches(made.only_on, platform) { return true }
  }

  false
}
