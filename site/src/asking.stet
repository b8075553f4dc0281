// The question that Pass asks, when it would vouch for something that its tester may not have seen.
import widgets/dialog
import ../../share/wording
import ../../src/checklist { Entry }
import ../../src/ledger { Reason }
import ../../src/rows { Platform }
import ./known_edits
import ./parts { AreaBadges, Steps }

// This is fixed when Pass is pressed, as is what the pass says that its screen had. So his answer
// covers nothing that arrives while he's being asked.
data Question { heading: Text, failures: List<Reason>, edited: Entry? }

var question: Question? = none
var is_confirmed = false

// Returns whether the pass may be sent. It only asks if there's something to show.
pub fn agrees(
  heading: Str,
  release_id: Str,
  entry: Entry,
  platform: Platform?,
  candidate: Int,
) -> Bool {
  failures = overruled(entry, platform, candidate)
  is_edited = known_edits.has_missed_one(release_id, entry, platform?.id)
  if failures.is_empty() and not is_edited { return true }
  if @question is not none { return false }  // One answer mustn't serve for two passes.
  @question = Question { heading, failures, edited: if is_edited { entry } else { none } }
  await until @question is none
  if @is_confirmed and is_edited { known_edits.confirm(release_id, entry) }
  @is_confirmed
}

fn answer(is_yes: Bool) {
  @is_confirmed = is_yes
  @question = none
}

// Returns the failures of other people's that a pass would clear.
fn overruled(entry: Entry, platform: Platform?, candidate: Int) -> List<Reason> {
  verdict = entry.verdicts.first_where(it => it.platform == platform) else return []
  verdict.reasons.filter(it => it.overruled_from is some(first) and first <= candidate)
}

// Each screen that has a Pass button draws this. A row can't, since news may move it to another
// group.
pub view PassDialog(platforms: List<Platform>) {
  task cancel_on_leaving {
    on_exit(() => answer(false))
    await until false
  }

  asked = @question else return

  <dialog.AlertDialog aria-label="Confirm your pass" class="roomy" on.close={answer(false)}>
    // With the focus on a button, a long question would open scrolled past what it has to show.
    <h2 tabindex="-1" autofocus>{asked.heading}</h2>
    if not asked.failures.is_empty() { <Failures failures={asked.failures}/> }
    if asked.edited is some(entry) { <EditedCheck entry={entry} platforms={platforms}/> }
    <footer>
      <button type="button" on.click={answer(false)}>"Cancel"</button>
      <button type="button" class="primary" on.click={answer(true)}>"Confirm pass"</button>
    </footer>
  </dialog.AlertDialog>
}

view Failures(failures: List<Reason>) {
  <p class="alert warning">
    "Your pass would clear {if failures.size == 1 { "this failure" } else { "these failures" }}."
  </p>
  <ul class="list">
    for i, failure in failures key i {
      <li>
        <div class="check-text">
          <p>{failure.text}</p>
          <p class="typed note">{failure.note}</p>
        </div>
      </li>
    }
  </ul>
}

view EditedCheck(entry: Entry, platforms: List<Platform>) {
  platform_names =
    platforms.filter(it => entry.details.platforms.has(it.id)).map(it => Text(it.name))

  <p class="alert warning">"This check has been edited since you first saw it. It now reads:"</p>
  <div class="check-text">
    <p class="check-heading">
      <strong>{entry.details.title}</strong><AreaBadges names={entry.area_names}/>
    </p>
    if wording.listed(platform_names) is some(names) {
      <p class="muted">"It must pass on {names}."</p>
    }
    <Steps text={entry.details.steps}/>
  </div>
}
