// The dialogs in which the manager adds a check or edits one.
import editing { Draft }
import widgets/dialog
import widgets/toasts
import ../../src/checklist { Entry }
import ../../src/checks { CheckDetails }
import ../../src/releases { Summary }
import ../../src/rows { Area, Platform }
import ../../src/team { Teammate }
import ./known_edits

// This stays open, since checks are usually listed several at a time.
pub view NewCheckDialog(release: Summary, areas: List<Area>, teammates: List<Teammate>, on.close) {
  var draft = Draft<CheckDetails>.blank()

  <dialog.AlertDialog aria-label="New check" class="roomy" on.close={on.close()}>
    <form
      edits={edit @draft}
      key={release.id}
      on.submit={
        _ = await Server.checks.add(release.id, form)
        form.reset()
        toasts.show("The check has been added.", kind: :success)
        Window.focus("check-title")
      }
    >
      <h2>"New check"</h2>
      <CheckFields
        check={edit @draft}
        areas={areas}
        platforms={release.platforms}
        teammates={teammates}
      />
      <footer>
        <button type="button" on.click={on.close()}>"Close"</button>
        <button class="primary">"Add to checklist"</button>
      </footer>
    </form>
  </dialog.AlertDialog>
}

pub view EditCheckDialog(
  release: Summary,
  entry: Entry,
  areas: List<Area>,
  teammates: List<Teammate>,
  on.close,
) {
  var draft = Draft.of(entry.details)

  <dialog.AlertDialog aria-label="Edit check" class="roomy" on.close={on.close()}>
    <form
      edits={edit @draft}
      key={entry.number}
      on.submit={
        mark = known_edits.new_mark(release.id, entry.number)
        await Server.checks.update(release.id, entry.number, form, mark: mark)
        on.close()
      }
    >
      <h2>"Edit check #{entry.number}"</h2>
      <CheckFields
        check={edit @draft}
        areas={areas}
        platforms={release.platforms}
        teammates={teammates}
      />
      <label><input type="checkbox" name="is_wording_only"/>"Wording only"</label>
      <p class="muted">
        "A new title or new steps reopen this check, unless you tick that. Changing its areas always does."
        if not release.platforms.is_empty() {
          " So does taking a platform off or ticking its first. Ticking another reopens just that one."
        }
      </p>
      <footer>
        <button type="button" on.click={on.close()}>"Cancel"</button>
        <button class="primary">"Save"</button>
      </footer>
    </form>
  </dialog.AlertDialog>
}

view CheckFields(
  edit check: Draft<CheckDetails>,
  areas: List<Area>,
  platforms: List<Platform>,
  teammates: List<Teammate>,
) {
  <div>
    <label>
      "What must work" <input id="check-title" value={edit @check.title} required autofocus/>
    </label>
  </div>
  <fieldset class="area-choices">
    <legend>"Areas that it covers"</legend>
    for area in areas {
      <label><input type="checkbox" value={area.id} checked={edit @check.areas}/>{area.name}</label>
    }
  </fieldset>
  if not platforms.is_empty() {
    <fieldset class="area-choices">
      <legend>"Platforms that it must pass on (optional)"</legend>
      for platform in platforms {
        <label>
          <input type="checkbox" value={platform.id} checked={edit @check.platforms}/>
          {platform.name}
        </label>
      }
    </fieldset>
  }
  <div>
    <label>"How to test it (optional)" <textarea value={edit @check.steps}></textarea></label>
  </div>
  <div>
    <label>
      "Tester"
      <select value={edit @check.tester_id}>
        <option value="">"Anyone"</option>
        for teammate in teammates { <option value={teammate.id}>{teammate.name}</option> }
      </select>
    </label>
  </div>
}
