// The buttons and the dialog with which a tester records a result.
import icons { Icon }
import widgets/dialog
import widgets/toasts
import ../../src/checklist { Entry }
import ../../src/releases { Summary }
import ../../src/results { Receipt, Shown }
import ../../src/rows { Note, Outcome }
import ./under_test

// A failure needs a note, so `on.fail` should open a FailureDialog.
pub view QuickButtons(release: Summary, entry: Entry, on.fail) {
  candidate = under_test.candidate(release) else return

  <div class="row result-buttons">
    if entry.status is not :passed {
      <button
        class="small"
        aria-label="Pass on {candidate.name}: {entry.details.title}"
        on.click={await record(release, entry, entry.result_count, :pass, "")}
      >
        <Icon name={icons.check} class="success"/>"Pass on {candidate.name}"
      </button>
    }
    <button class="small" aria-label="Fail: {entry.details.title}" on.click={on.fail()}>
      <Icon name={icons.x} class="danger"/>"Fail"
    </button>
  </div>
}

pub view FailureDialog(release: Summary, entry: Entry, on.close) {
  candidate = under_test.candidate(release) else return

  <dialog.AlertDialog aria-label="Record a failure" on.close={on.close()}>
    <form
      on.submit={
        await record(release, entry, entry.result_count, :failure, form)
        on.close()
      }
    >
      <h2>{entry.details.title}</h2>
      <div><label>"What went wrong?" <textarea name="note" autofocus></textarea></label></div>
      <footer>
        <button type="button" on.click={on.close()}>"Cancel"</button>
        <button class="danger">"Fail on {candidate.name}"</button>
      </footer>
    </form>
  </dialog.AlertDialog>
}

// `result_count` is how many results are listed beside the form.
pub view ResultForm(release: Summary, entry: Entry, result_count: Size) {
  candidate = under_test.candidate(release) else return

  <form
    on.submit={
      await record(release, entry, result_count, form)
      form.reset()
    }
  >
    <div>
      <label>
        "Note" <textarea name="note" placeholder="What you saw, and on which device"></textarea>
      </label>
    </div>
    <div class="row">
      <button name="outcome" value="pass">
        <Icon name={icons.check} class="success"/>"Pass on {candidate.name}"
      </button>
      <button name="outcome" value="failure">
        <Icon name={icons.x} class="danger"/>"Fail on {candidate.name}"
      </button>
    </div>
  </form>
}

fn record(release: Summary, entry: Entry, result_count: Size, outcome: Outcome, note: Note) {
  candidate = under_test.candidate(release) else panic("the buttons are only drawn for a candidate")
  shown = Shown { revision: entry.revision, result_count }
  Receipt { verdict, caveats } =
    await Server.results.record(release.id, entry.number, candidate.number, outcome, note, shown)
  verb = if outcome is :pass { "passed" } else { "failed" }
  saved = "You {verb} “{entry.details.title}” on {candidate.name}"
  if not caveats.is_empty() {
    toasts.show("{saved}, but {caveats.join(", and ")}.", kind: :warning, duration: 15s)
  } else if (outcome, verdict.status) is (:pass, :passed) | (:failure, :failed) {
    toasts.show("{saved}.")
  } else {
    toasts.show(
      "{saved}, but that doesn't carry forward. {verdict.reason}",
      kind: :warning,
      duration: 15s,
    )
  }
}
