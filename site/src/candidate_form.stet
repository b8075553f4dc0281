// The dialog in which the manager enters a candidate, and ticks the areas that it changed.
import widgets/dialog
import ../../share/statuses { Forecast }
import ../../share/wording
import ../../src/areas { Tag }
import ../../src/candidates
import ../../src/checklist { Entry }
import ../../src/ledger { Verdict }
import ../../src/releases { CandidateLabel, Summary }
import ./layout { Field }
import ./under_test

pub view NewCandidateDialog(release: Summary, tags: List<Tag>, on.close) {
  // The ticks compare the new build with this one, so it mustn't follow a change in another tab.
  var previous: CandidateLabel? = release.candidates.last()
  var changed = List<Text>()
  live previous_number = @previous?.number else 0

  fn set_ticked(area_id: Str, is_ticked: Bool) {
    @changed.retain(id => id != area_id)
    if is_ticked { @changed.push(area_id) }
  }

  <dialog.AlertDialog aria-label="Enter a candidate" class="roomy" on.close={on.close()}>
    <form
      on.submit={
        // allow(unchecked-edit): The name is only a suggestion, and replaces nothing.
        number = await Server.candidates.enter(release.id, @previous_number, @changed, form)
        under_test.choose(release.id, number)
        on.close()
      }
    >
      <h2>"Enter a candidate"</h2>
      <Field label="Name" name="name" value="RC{@previous_number + 1}" required/>
      if @previous is some(previous) {
        <fieldset class="area-choices">
          <legend>"Areas that changed since {previous.name}"</legend>
          for tag in tags {
            <label>
              <input
                type="checkbox"
                checked={@changed.has(tag.id)}
                on.change={set_ticked(tag.id, checked)}
              />
              {tag.name}
            </label>
          }
        </fieldset>
        <Preview release_id={release.id} changed={@changed}/>
      } else {
        <p class="alert">"This is the first candidate, so every check has to be run on it."</p>
      }
      <div>
        <label>
          "Notes for testers (optional)"
          <textarea name="note" placeholder="Where to get the build, and what's in it"></textarea>
        </label>
      </div>
      <p class="muted">
        "You can tick more areas later, but can't untick one or rename the candidate."
      </p>
      <footer>
        <button type="button" on.click={on.close()}>"Cancel"</button>
        <button class="primary">"Enter candidate"</button>
      </footer>
    </form>
  </dialog.AlertDialog>
}

// Says what entering the candidate would do.
view Preview(release_id: Text, changed: List<Text>) {
  live entries = Server.checklist.list(release_id)

  required = (@entries else return).filter(it => not it.is_dropped)
  reopened = required.filter(it => not expecting(:reopens, it, changed).is_empty())
  carried = required.sum(it => expecting(:carries_pass, it, changed).size)

  <div class="preview" class.is-reopened={not reopened.is_empty()}>
    <p role="status">
      "This reopens {counted(reopened.size, "check", "checks")}, and {counted(carried, "pass carries", "passes carry")} forward."
    </p>
    if not reopened.is_empty() {
      <ul>
        for entry in reopened {
          platforms = expecting(:reopens, entry, changed).filter_map(it => it.platform)
          <li>"{entry.details.title}{wording.on(platforms.map(it => Text(it.name)))}"</li>
        }
      </ul>
    }
  </div>
}

// Returns those of a check's verdicts that have that forecast.
fn expecting(forecast: Forecast, entry: Entry, changed: [Text]) -> List<Verdict> {
  entry.verdicts.filter(
    it => it.status.forecast(it.is_reopened_by_edit, entry.details.areas, changed) == forecast
  )
}

fn counted(count: Int, one: Str, several: Str) -> Text {
  if count == 0 { "no {several}" } else { count.with_noun(one, several) }
}
