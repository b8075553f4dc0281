// A release's candidates, with what each one changed and reopened.
import widgets/dialog
import widgets/menus
import widgets/relative_time { RelativeTime }
import ../../share/steps
import ../../share/wording
import ../../src/areas { Tag }
import ../../src/candidates { Build }
import ../../src/history { Trail }
import ../../src/releases { Summary }
import ./parts { AreaBadges }
import ./release_layout { ReleaseLayout }

view CandidatesScreen(id: Text) at "/releases/{id}/candidates" in ReleaseLayout {
  live release = await Server.releases.one(id)
  live builds = await Server.candidates.list(id)
  live trails = await Server.history.trails(id)
  live tags = await Server.areas.list(id)

  <title>"Candidates for {@release.details.name}"</title>
  if @builds.is_empty() {
    <p class="empty">"A candidate is a build that might ship. None has been entered yet."</p>
  }
  <ol class="timeline">
    for build in @builds {
      reopened = @trails.filter_map(trail => reopening(trail, build.number))
      <CandidateCard release={@release} build={build} tags={@tags} reopened={reopened}/>
    }
  </ol>
}

// A check that a candidate reopened. Its label names the platforms, if it has any.
data Reopening { key number: Int, label: Text }

fn reopening(trail: Trail, candidate: Int) -> Reopening? {
  lines = trail.lines.filter(
    line => line.steps.get(candidate - 1) is some(packed) and steps.unpack(packed).was_reopened
  )
  if lines.is_empty() { return none }
  platforms = lines.filter_map(line => line.platform)
  Reopening {
    number: trail.number,
    label: "{trail.title}{wording.on(platforms.map(it => Text(it.name)))}",
  }
}

view CandidateCard(release: Summary, build: Build, tags: List<Tag>, reopened: List<Reopening>) {
  live is_newest = build.number == release.candidates.size
  live unticked = tags.filter(tag => not build.changed.has(tag.id))

  <li class="stack" class.newest={@is_newest}>
    <div class="row">
      <h2>{build.name}</h2>
      if @is_newest and release.stage is :shipped(_, _) {
        <span class="badge success">"Shipped"</span>
      } else if @is_newest {
        <span class="badge primary">"Newest"</span>
      }
      <RelativeTime class="muted" at={build.entered_at} is_past={true}/>
      if release.may_manage and build.number > 1 and not @unticked.is_empty() {
        <MissedAreaMenu release_id={release.id} build={build} unticked={@unticked}/>
      }
    </div>
    if not build.note.is_blank() { <p class="typed">{build.note}</p> }
    if build.number == 1 {
      <p class="muted">"This is the first candidate, so there was nothing to reopen."</p>
    } else {
      <dl class="facts">
        <dt>"Changed"</dt>
        <dd>
          if build.changed_names.is_empty() {
            "No areas"
          } else {
            <AreaBadges names={build.changed_names}/>
          }
        </dd>
        <dt>"Reopened"</dt>
        <dd class="links">
          if reopened.is_empty() { "No checks" }
          for check in reopened {
            <a href="/releases/{release.id}/checks/{check.number}">{check.label}</a>
          }
        </dd>
      </dl>
    }
  </li>
}

view MissedAreaMenu(release_id: Text, build: Build, unticked: List<Tag>) {
  action tick(tag: Tag) {
    skip if running

    detail = "Earlier passes that cover {tag.name} will no longer stand. This can't be undone."
    if await dialog.confirm("Did {build.name} change {tag.name}?", detail, accept: "Tick it") {
      await Server.candidates.add_missed_area(release_id, build.number, tag.id)
    }
  }

  <menus.Menu class="ghost small end" aria-label="Add a missed area to {build.name}">
    view label() { "Add a missed area" }
    for tag in unticked {
      <menus.MenuItem on.click={tick(tag)}>{tag.name}</menus.MenuItem>
    }
  </menus.Menu>
}
