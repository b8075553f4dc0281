// A release's candidates, with what each one changed and reopened.
import icons { Icon }
import widgets/dialog
import widgets/menus
import widgets/relative_time { RelativeTime }
import ../../share/cells
import ../../share/ticks
import ../../share/wording
import ../../src/areas
import ../../src/candidates { Build }
import ../../src/history { Trail }
import ../../src/releases { Summary }
import ../../src/rows { Area, Platform }
import ./known_edits { Showing }
import ./parts { AreaBadges }
import ./release_layout { ReleaseLayout }

view CandidatesScreen(id: Text) at "/releases/{id}/candidates" in ReleaseLayout {
  live release = await Server.releases.one(id)
  live builds = await Server.candidates.list(id)
  live trails = await Server.history.trails(id)
  live areas = await Server.areas.list(id)
  live named = @trails.filter(
    trail => trail.lines.any(line => line.cells.any(it => cells.unpack(it).was_reopened))
  )

  <title>"Candidates for {@release.details.name}"</title>
  if @builds.is_empty() {
    <p class="empty">"A candidate is a build that might ship. None has been entered yet."</p>
  }
  <ol class="timeline">
    for build in @builds {
      reopened = @trails.filter_map(trail => reopening(trail, build.number))
      <CandidateCard release={@release} build={build} areas={@areas} reopened={reopened}/>
    }
  </ol>
  <Showing release_id={id} checks={@named.map(it => (it.number, it.revision))}/>
}

// A check that a candidate reopened. Its label names the platforms, if it has any.
data Reopening { key number: Int, label: Text }

fn reopening(trail: Trail, candidate: Int) -> Reopening? {
  lines = trail.lines.filter(
    line => line.cells.get(candidate - 1) is some(packed) and cells.unpack(packed).was_reopened
  )
  if lines.is_empty() { return none }
  platforms = lines.filter_map(line => line.platform)
  Reopening {
    number: trail.number,
    label: "{trail.title}{wording.on(platforms.map(it => Text(it.name)))}",
  }
}

view CandidateCard(release: Summary, build: Build, areas: List<Area>, reopened: List<Reopening>) {
  live is_newest = build.number == release.candidates.size
  live ticked = ticks.areas_on(build.changed, build.narrowed, none)
  live unticked = areas.filter(area => not @ticked.has(area.id))
  live narrowed = areas.filter(area => build.narrowed.any(tick => tick.area_id == area.id))

  <li class="stack" class.newest={@is_newest}>
    <div class="row">
      <h2>{build.name}</h2>
      if @is_newest and release.stage is :shipped(_, _) {
        <span class="badge success">"Shipped"</span>
      } else if @is_newest {
        <span class="badge primary">"Newest"</span>
      }
      <RelativeTime class="muted" at={build.entered_at} is_past={true}/>
    </div>
    if not build.note.is_blank() { <p class="typed">{build.note}</p> }
    if build.number == 1 {
      <p class="muted">"This is the first candidate, so there was nothing to reopen."</p>
    } else {
      <dl class="facts">
        <dt>"Changed"</dt>
        <dd class="row">
          if build.changed_names.is_empty() {
            <span>"No areas"</span>
          } else {
            <AreaBadges names={build.changed_names}/>
          }
          if release.may_manage and not @unticked.is_empty() {
            <TickMenu
              release={release}
              build={build}
              areas={@unticked}
              words="Add a missed area"
              name="Add a missed area to {build.name}"
            />
          }
          if release.may_manage and not @narrowed.is_empty() {
            <TickMenu
              release={release}
              build={build}
              areas={@narrowed}
              words="Widen a tick"
              name="Widen a tick on {build.name}"
            />
          }
        </dd>
        <dt>"Reopened"</dt>
        <dd class="links">
          if reopened.is_empty() { "No checks" }
          for check in reopened {
            <a href="/releases/{release.id}/checks/{check.number}">{check.label}</a>
          }
        </dd>
      </dl>
    }
  </li>
}

// Offers each of `areas` on the platforms where the candidate isn't yet said to have changed it.
view TickMenu(release: Summary, build: Build, areas: List<Area>, words: Str, name: Text) {
  action tick(area: Area, platform: Platform?) {
    skip if running

    everywhere = if release.platforms.is_empty() { "" } else { " on every platform" }
    there = platform.map(it => " on {it.name}") else everywhere
    detail =
      "Earlier passes that cover {area.name}{there} will no longer stand. This can't be undone."
    if await dialog.confirm(
      "Did {build.name} change {area.name}{there}?",
      detail,
      accept: "Tick it",
    ) {
      await Server.candidates.add_missed_area(
        release.id,
        build.number,
        area.id,
        platform.map(it => [it.id]),
      )
    }
  }

  <menus.Menu class="small tick-menu" aria-label={name}>
    view label() { <Icon name={icons.plus}/>{words} }
    for area in areas {
      if release.platforms.is_empty() {
        <menus.MenuItem on.click={tick(area, none)}>{area.name}</menus.MenuItem>
      } else {
        <menus.Submenu>
          view label() { {area.name} }
          <menus.MenuItem on.click={tick(area, none)}>"On every platform"</menus.MenuItem>
          for platform in release.platforms {
            if ticks.areas_on(build.changed, build.narrowed, platform.id).has(area.id) { continue }
            <menus.MenuItem on.click={tick(area, platform)}>"On {platform.name}"</menus.MenuItem>
          }
        </menus.Submenu>
      }
    }
  </menus.Menu>
}
