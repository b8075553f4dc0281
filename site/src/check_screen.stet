// One check, with how to test it.
import calls
import icons { Icon }
import widgets/dialog
import ../../src/areas
import ../../src/checklist { Entry }
import ../../src/checks
import ../../src/releases
import ../../src/team
import ./check_forms { EditCheckDialog }
import ./parts { AreaBadges }
import ./release_layout { ReleaseLayout }

view CheckScreen(id: Text, number: Int) at "/releases/{id}/checks/{number}" in ReleaseLayout {
  live release = await Server.releases.one(id)
  live entry = await Server.checklist.one(id, number)
  live tags = await Server.areas.list(id)
  live teammates = await Server.team.list(id)
  var is_editing = false

  <title>{@entry.details.title}</title>
  <header>
    <hgroup>
      <h2 class="check-title">{@entry.details.title}</h2>
      <p class="check-heading">
        <span>"Check #{number} · For {@entry.tester else "anyone"}"</span>
        <AreaBadges names={@entry.area_names}/>
      </p>
    </hgroup>
    if @release.may_manage {
      <button class="ghost" on.click={@is_editing = true}><Icon name={icons.pencil}/>"Edit"</button>
      <DropButton release_id={id} entry={@entry}/>
    }
  </header>
  if @entry.is_dropped {
    <p class="alert">"This check has been dropped, so the release can ship without it."</p>
  }
  <div class="columns">
    <section class="stack">
      <h3>"How to test it"</h3>
      if @entry.details.steps.is_blank() {
        <p class="muted">"No steps have been written down."</p>
      } else {
        <p class="typed">{@entry.details.steps}</p>
      }
    </section>
  </div>
  if @is_editing {
    <EditCheckDialog
      release_id={id}
      entry={@entry}
      tags={@tags}
      teammates={@teammates}
      on.close={@is_editing = false}
    />
  }
}

view DropButton(release_id: Text, entry: Entry) {
  live decision = calls.deciding_on(entry.details)

  if entry.is_dropped {
    <button
      on.click={await Server.checks.set_dropped(release_id, entry.number, @decision.seen, false)}
    >
      "Restore"
    </button>
  } else {
    <button
      class="ghost"
      on.click={
        detail =
          "The release can then ship without it. Its results are kept, and you can restore it."
        if await dialog.confirm(
          "Drop this check?",
          detail,
          accept: "Drop check",
          is_destructive: true,
        ) {
          await Server.checks.set_dropped(release_id, entry.number, @decision.seen, true)
        }
      }
    >
      <Icon name={icons.archive}/>"Drop"
    </button>
  }
}
