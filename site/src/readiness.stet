// The panel above the checklist, which says how close the release is to shipping.
import icons { Icon }
import locale
import widgets/dialog
import ../../share/ticks
import ../../src/candidates { Build }
import ../../src/checklist { Entry }
import ../../src/releases { Summary }
import ../../src/rows { Area, Platform }
import ../../src/shipping
import ./parts { AreaBadges, ProgressBar, Tally }

pub view Readiness(release: Summary, entries: List<Entry>, newest: Build?, uncovered: List<Text>) {
  <div
    class="card stack readiness"
    class.all-clear={is_all_clear(release) and release.stage is not :shelved}
  >
    <div class="row">
      <h2>{headline(release)}</h2>
      if release.may_manage {
        <ShipButton release={release} uncovered={uncovered}/>
      } else if release.stage is :open and is_all_clear(release) {
        <span class="muted end">"Only {release.manager} can ship it."</span>
      }
    </div>
    if not release.platforms.is_empty() {
      <ul class="to-go" aria-label="Checks to go on each platform">
        for platform in release.platforms {
          count = count_to_go(entries, platform)
          <li class="badge" class.warning={count > 0}>"{platform.name}: {count} to go"</li>
        }
      </ul>
    }
    if release.may_manage and not uncovered.is_empty() {
      <div class="alert warning notice"><p>{gap_warning(uncovered)}</p></div>
    }
    <ProgressBar progress={release.progress}/>
    <Tally progress={release.progress}/>
    if newest is some(build) { <WhatsNew build={build}/> }
  </div>
}

view WhatsNew(build: Build) {
  if build.changed_names.is_empty() and build.note.is_blank() { return }
  <div class="row whats-new">
    <strong>"New in {build.name}"</strong>
    <AreaBadges names={build.changed_names}/>
    <span class="typed muted">{build.note}</span>
  </div>
}

// Names the changes that would ship with nothing to test them, as in "Search" or "Cart on Web".
pub fn gaps(areas: [Area], platforms: [Platform], builds: [Build], entries: [Entry]) -> List<Text> {
  nowhere = uncovered_areas(areas, none, builds, entries)
  var names = nowhere.map(area => Text(area.name))
  for platform in platforms {
    for area in uncovered_areas(areas, platform.id, builds, entries) {
      if not nowhere.has(area) { names.push("{area.name} on {platform.name}") }
    }
  }

  names
}

// Returns the areas that changed on a platform where no check covers them. With none, it's those
// that changed anywhere and that no check covers at all.
pub fn uncovered_areas(
  areas: [Area],
  platform: Text?,
  builds: [Build],
  entries: [Entry],
) -> List<Area> {
  claim every area: Area {
    result.has(area)
      == (areas.has(area)
        and (any build in builds {
          build.number > 1 and ticks.is_changed(build.changed, build.narrowed, area.id, platform)
        })
        and every entry in entries { not covers(entry, area.id, platform) })
  }

  (changed, covered) = (changed_areas(builds, platform), covered_areas(entries, platform))
  areas.filter(area => changed.has(area.id) and not covered.has(area.id))
}

fn changed_areas(builds: [Build], platform: Text?) -> Set<Text> {
  claim every area: Text {
    result.has(area) == any build in builds {
      build.number > 1 and ticks.is_changed(build.changed, build.narrowed, area, platform)
    }
  }

  Set.of(
    builds
      .filter(it => it.number > 1)
      .flat_map(it => ticks.areas_on(it.changed, it.narrowed, platform))
  )
}

fn covered_areas(entries: [Entry], platform: Text?) -> Set<Text> {
  claim every area: Text {
    result.has(area) == any entry in entries { covers(entry, area, platform) }
  }

  required = entries.filter(
    it => not it.is_dropped
      and (it.details.platforms.is_empty() or ticks.reaches(it.details.platforms, platform))
  )
  Set.of(required.flat_map(it => it.details.areas))
}

// A check with no platforms covers them all.
spec fn covers(entry: Entry, area: Text, platform: Text?) -> Bool {
  not entry.is_dropped
    and entry.details.areas.has(area)
    and if platform is some(id) {
      entry.details.platforms.is_empty() or entry.details.platforms.has(id)
    }
}

fn gap_warning(uncovered: [Text]) -> Text {
  "Changed, but not covered by any check: {uncovered.join(", ")}."
}

fn count_to_go(entries: [Entry], platform: Platform) -> Int {
  entries.count(
    entry => not entry.is_dropped
      and entry.verdicts.any(it => it.platform == platform and it.status is not :passed)
  )
}

view ShipButton(release: Summary, uncovered: List<Text>) {
  // The candidate is a parameter, so that it's still the one that the question named even if
  // another is entered before the answer.
  action ship(number: Int, name: Text) {
    skip if running

    closing = "This closes {release.details.name} for good. Nothing in it can be changed afterward."
    detail = if uncovered.is_empty() { closing } else { "{gap_warning(uncovered)} {closing}" }
    if await dialog.confirm("Ship {name}?", detail, accept: "Ship it") {
      await Server.shipping.ship(release.id, number)
    }
  }

  newest = release.candidates.last() else return

  <button
    class="primary end"
    disabled={not is_all_clear(release)}
    on.click={ship(newest.number, newest.name)}
  >
    <Icon name={icons.rocket}/>"Ship {newest.name}"
  </button>
}

fn is_all_clear(release: Summary) -> Bool {
  release.progress.total > 0 and release.progress.passed == release.progress.total
}

pub fn headline(release: Summary) -> Text {
  progress = release.progress
  if release.stage is :shelved { return "Shelved without shipping" }
  if progress.total == 0 { return "No checks are listed" }
  newest = release.candidates.last() else return "Waiting for the first candidate"
  if release.stage is :shipped(_, at) { return "{newest.name} shipped on {locale.moment_date(at)}" }
  if is_all_clear(release) { return "{newest.name} is ready to ship" }
  left = progress.total - progress.passed
  "{left} of {progress.total.with_noun("check", "checks")} to go before {newest.name} can ship"
}
