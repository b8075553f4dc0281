// One check, with how to test it and all of its results.
import calls
import icons { Icon }
import widgets/dialog
import widgets/relative_time { RelativeTime }
import ../../src/areas
import ../../src/checklist { Glance }
import ../../src/checks
import ../../src/releases
import ../../src/results { PastResult }
import ../../src/team
import ./asking { PassDialog }
import ./check_forms { EditCheckDialog }
import ./known_edits { Showing }
import ./parts { AreaBadges, PlatformLine, StatusIcon, Steps }
import ./recording { ResultForm }
import ./release_layout { ReleaseLayout }

view CheckScreen(id: Text, number: Int) at "/releases/{id}/checks/{number}" in ReleaseLayout {
  live release = await Server.releases.one(id)
  live closeup = await Server.checklist.one(id, number)
  live past = await Server.results.list(id, number)
  live areas = await Server.areas.list(id)
  live teammates = await Server.team.list(id)
  live entry = @closeup.entry
  live has_forms = @release.may_record and not @entry.is_dropped
  var is_editing = false

  <title>{@entry.details.title}</title>
  <header>
    <hgroup>
      <h2 class="check-title">{@entry.details.title}</h2>
      <p class="check-heading">
        <span>"Check #{number} · For {@entry.tester else "anyone"}"</span>
        <AreaBadges names={@entry.area_names}/>
      </p>
    </hgroup>
    if @release.may_manage {
      <button class="ghost" on.click={@is_editing = true}><Icon name={icons.pencil}/>"Edit"</button>
      <DropButton release_id={id} glance={@closeup.glance}/>
    }
  </header>
  if @entry.is_dropped {
    <p class="alert">"This check has been dropped, so the release can ship without it."</p>
  } else {
    <div class="verdict is-{@entry.status.name}">
      <StatusIcon status={@entry.status}/>
      <div>
        <strong>{parts.label_of(@entry.status)}</strong>
        if @entry.details.platforms.is_empty() { <p>{@entry.verdicts[0].reasons[0].text}</p> }
      </div>
    </div>
  }
  <div class="columns">
    <section class="stack">
      <h3>"How to test it"</h3>
      <Steps text={@entry.details.steps}/>
      if not @entry.details.platforms.is_empty() {
        <ul class="platform-lines">
          for verdict in @entry.verdicts key verdict.platform?.id else "" {
            <PlatformLine verdict={verdict}>
              if @has_forms {
                <ResultForm release={@release} entry={@entry} platform={verdict.platform}/>
              }
            </PlatformLine>
          }
        </ul>
      } else if @has_forms {
        <ResultForm release={@release} entry={@entry} platform={none}/>
      }
    </section>
    <section class="stack">
      <h3>"Results"</h3>
      if @past.is_empty() { <p class="muted">"None has been recorded."</p> }
      <ul class="list results">
        for recorded in @past { <ResultRow recorded={recorded}/> }
      </ul>
    </section>
  </div>
  <Showing release_id={id} checks={[(number, @entry.revision)]}/>
  <PassDialog platforms={@release.platforms}/>
  if @is_editing {
    <EditCheckDialog
      release={@release}
      entry={@entry}
      areas={@areas}
      teammates={@teammates}
      on.close={@is_editing = false}
    />
  }
}

view ResultRow(recorded: PastResult) {
  is_pass = recorded.outcome is :pass
  there = recorded.platform.map(name => " for {name}") else ""

  <li>
    <StatusIcon status={if is_pass { :passed } else { :failed }}/>
    <div class="check-text">
      <p>
        <strong>
          "{if is_pass { "Passed" } else { "Failed" }} on {recorded.candidate}{there}"
        </strong>
        <span class="muted">
          " · {recorded.tester} · " <RelativeTime at={recorded.recorded_at} is_past={true}/>
        </span>
      </p>
      if not recorded.note.is_blank() { <p class="typed note">{recorded.note}</p> }
      if recorded.outdated_because is some(change) {
        verb = if recorded.never_counted { "Doesn't count" } else { "No longer counts" }
        <p class="reason outdated">"{verb}, since {change}."</p>
      }
    </div>
  </li>
}

view DropButton(release_id: Text, glance: Glance) {
  live decision = calls.deciding_on(glance)

  if glance.is_dropped {
    <button
      on.click={await Server.checks.set_dropped(release_id, glance.number, @decision.seen, false)}
    >
      "Restore"
    </button>
  } else {
    <button
      class="ghost"
      on.click={
        detail =
          "The release can then ship without it. Its results are kept, and you can restore it."
        if await dialog.confirm(
          "Drop this check?",
          detail,
          accept: "Drop check",
          is_destructive: true,
        ) {
          await Server.checks.set_dropped(release_id, glance.number, @decision.seen, true)
        }
      }
    >
      <Icon name={icons.archive}/>"Drop"
    </button>
  }
}
