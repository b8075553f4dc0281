// The buttons and the dialog with which a tester records a result.
import icons { Icon }
import widgets/dialog
import widgets/toasts
import ../../src/checklist { Entry }
import ../../src/ledger { Verdict }
import ../../src/releases { Summary }
import ../../src/results { Receipt, Shown }
import ../../src/rows { Note, Outcome, Platform }
import ./asking
import ./under_test

// A failure needs a note, so `on.fail` should open a FailureDialog.
pub view QuickButtons(release: Summary, entry: Entry, verdict: Verdict, on.fail) {
  candidate = under_test.candidate(release) else return
  there = for_platform(verdict.platform)

  <div class="row result-buttons">
    if verdict.status is not :passed {
      <button
        class="small"
        aria-label="Pass on {candidate.name}{there}: {entry.details.title}"
        on.click={_ = await record(release, entry, verdict.platform, :pass, "")}
      >
        <Icon name={icons.check} class="success"/>"Pass on {candidate.name}"
      </button>
    }
    <button class="small" aria-label="Fail{there}: {entry.details.title}" on.click={on.fail()}>
      <Icon name={icons.x} class="danger"/>"Fail"
    </button>
  </div>
}

pub view FailureDialog(release: Summary, entry: Entry, platform: Platform?, on.close) {
  candidate = under_test.candidate(release) else return

  <dialog.AlertDialog aria-label="Record a failure" on.close={on.close()}>
    <form
      on.submit={
        _ = await record(release, entry, platform, :failure, form)
        on.close()
      }
    >
      <h2>{entry.details.title}</h2>
      <div><label>"What went wrong?" <textarea name="note" autofocus></textarea></label></div>
      <footer>
        <button type="button" on.click={on.close()}>"Cancel"</button>
        <button class="danger">"Fail on {candidate.name}{for_platform(platform)}"</button>
      </footer>
    </form>
  </dialog.AlertDialog>
}

pub view ResultForm(release: Summary, entry: Entry, platform: Platform?) {
  candidate = under_test.candidate(release) else return
  there = for_platform(platform)

  <form on.submit={if await record(release, entry, platform, form) { form.reset() }}>
    <div>
      <label>
        "Note{there}"
        <textarea name="note" placeholder="What you saw, and on which device"></textarea>
      </label>
    </div>
    <div class="row">
      <button name="outcome" value="pass" aria-label="Pass on {candidate.name}{there}">
        <Icon name={icons.check} class="success"/>"Pass on {candidate.name}"
      </button>
      <button name="outcome" value="failure" aria-label="Fail on {candidate.name}{there}">
        <Icon name={icons.x} class="danger"/>"Fail on {candidate.name}"
      </button>
    </div>
  </form>
}

fn for_platform(platform: Platform?) -> Text { platform.map(it => " for {it.name}") else "" }

// Returns false if its tester was asked, and cancelled.
fn record(
  release: Summary,
  entry: Entry,
  platform: Platform?,
  outcome: Outcome,
  note: Note,
) -> Bool {
  candidate = under_test.candidate(release) else panic("the buttons are only drawn for a candidate")
  tested = "“{entry.details.title}” on {candidate.name}{for_platform(platform)}"
  if outcome is :pass
      and not await asking.agrees("Pass {tested}?", release.id, entry, platform, candidate.number) {
    return false
  }

  shown = Shown { revision: entry.revision, result_count: entry.result_count }
  Receipt { status, reason, caveats, .. } = await Server.results.record(
    release.id,
    entry.number,
    candidate.number,
    outcome,
    note,
    shown,
    platform?.id,
  )
  verb = if outcome is :pass { "passed" } else { "failed" }
  saved = "You {verb} {tested}"
  if not caveats.is_empty() {
    toasts.show("{saved}, but {caveats.join(", and ")}.", kind: :warning, duration: 15s)
  } else if (outcome, status) is (:pass, :passed) | (:failure, :failed) {
    toasts.show("{saved}.")
  } else {
    toasts.show(
      "{saved}, but that doesn't carry forward. {reason.text}",
      kind: :warning,
      duration: 15s,
    )
  }

  true
}
