// Which candidate this tab's tester is testing. The screens follow the server, so if results simply
// went to the newest, one that's entered mid-test would get a pass that was earned by the build
// before. A tab therefore keeps the candidate that it first showed, until its tester switches.
import icons { Icon }
import ../../src/releases { CandidateLabel, Summary }

var numbers = Map<Text, Int>()  // by release id

pub fn candidate(release: Summary) -> CandidateLabel? {
  number = @numbers.get(release.id) else release.candidates.size
  release.candidates.first_where(it => it.number == number)
}

// This is stored too, since a phone may reload the tab while its owner is away in the product.
pub fn choose(release_id: Str, number: Int) {
  @numbers[release_id] = number
  _ = Storage.set(:session, storage_key(release_id), "{number}")
}

fn storage_key(release_id: Str) -> Text { "under-test {release_id}" }

pub view Picker(release: Summary) {
  live count = release.candidates.size

  task hold_first_shown {
    restart on release.id, @count

    if @count == 0 or @numbers.has(release.id) { return }
    stored = Storage.get(:session, storage_key(release.id))?.to_int()
    choose(release.id, (stored else @count).clamp(1, @count))
  }

  tested = candidate(release) else return

  <label class="under-test">
    "You're testing"
    <select value={tested.number} on.change={choose(release.id, value)}>
      for option in release.candidates.reversed() {
        <option value={option.number}>{option.name}</option>
      }
    </select>
  </label>
}

pub view BehindNotice(release: Summary) {
  (some(tested), some(newest)) = (candidate(release), release.candidates.last()) else return

  if tested.number == newest.number { return }
  <div class="alert warning notice" role="status">
    <Icon name={icons.history}/>
    <p>"{newest.name} is the newest candidate. Your results still go to {tested.name}."</p>
    <button class="small" on.click={choose(release.id, newest.number)}>
      "Switch to {newest.name}"
    </button>
  </div>
}
