// The question that Pass asks, when it would vouch for something that its tester may not have seen.
import widgets/dialog
import ../../src/checklist { Entry }
import ../../src/ledger { Verdict }
import ../../src/rows { Platform }

// This is fixed when Pass is pressed, as is what the pass says that its screen had. So his answer
// covers nothing that arrives while he's being asked.
data Question { heading: Text, failures: List<Verdict> }

var question: Question? = none
var is_confirmed = false

// Returns whether the pass may be sent. It only asks if there's something to show.
pub fn agrees(heading: Str, entry: Entry, platform: Platform?, candidate: Int) -> Bool {
  failures = overruled(entry, platform, candidate)
  if failures.is_empty() { return true }
  @question = Question { heading, failures }
  await until @question is none
  @is_confirmed
}

fn answer(is_yes: Bool) {
  @is_confirmed = is_yes
  @question = none
}

// Returns the failures of other people's that a pass would clear.
fn overruled(entry: Entry, platform: Platform?, candidate: Int) -> List<Verdict> {
  (entry.verdicts + entry.other_failures).filter(it => {
    it.platform == platform and it.overruled_from is some(first) and first <= candidate
  })
}

// Each screen that has a Pass button draws this. A row can't, since news may move it to another
// group.
pub view PassDialog() {
  task cancel_on_leaving {
    on_exit(() => answer(false))
    await until false
  }

  asked = @question else return

  <dialog.AlertDialog aria-label="Confirm your pass" class="roomy" on.close={answer(false)}>
    // With the focus on a button, a long question would open scrolled past what it has to show.
    <h2 tabindex="-1" autofocus>{asked.heading}</h2>
    <p class="alert warning">
      "Your pass would clear {if asked.failures.size == 1 { "this failure" } else { "these failures" }}."
    </p>
    <ul class="list">
      for i, failure in asked.failures key i {
        <li>
          <div class="check-text">
            <p>{failure.reason}</p>
            <p class="typed note">{failure.note}</p>
          </div>
        </li>
      }
    </ul>
    <footer>
      <button type="button" on.click={answer(false)}>"Cancel"</button>
      <button type="button" class="primary" on.click={answer(true)}>"Confirm pass"</button>
    </footer>
  </dialog.AlertDialog>
}
