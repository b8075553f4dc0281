// The panel above the checklist, which says how close the release is to shipping.
import icons { Icon }
import locale
import widgets/dialog
import ../../src/candidates { Build }
import ../../src/releases { Summary }
import ../../src/shipping
import ./parts { AreaBadges, ProgressBar, Tally }

pub view Readiness(release: Summary, newest: Build?) {
  <div
    class="card stack readiness"
    class.all-clear={is_all_clear(release) and release.stage is not :shelved}
  >
    <div class="row">
      <h2>{headline(release)}</h2>
      if release.may_manage {
        <ShipButton release={release}/>
      } else if release.stage is :open and is_all_clear(release) {
        <span class="muted end">"Only {release.manager} can ship it."</span>
      }
    </div>
    <ProgressBar progress={release.progress}/>
    <Tally progress={release.progress}/>
    if newest is some(build) { <WhatsNew build={build}/> }
  </div>
}

view WhatsNew(build: Build) {
  if build.changed.is_empty() and build.note.is_blank() { return }
  <div class="row whats-new">
    <strong>"New in {build.name}"</strong>
    <AreaBadges names={build.changed_names}/>
    <span class="typed muted">{build.note}</span>
  </div>
}

view ShipButton(release: Summary) {
  // The candidate is a parameter, so that it's still the one that the question named even if
  // another is entered before the answer.
  action ship(number: Int, name: Text) {
    skip if running

    detail = "This closes {release.details.name} for good. Nothing in it can be changed afterward."
    if await dialog.confirm("Ship {name}?", detail, accept: "Ship it") {
      await Server.shipping.ship(release.id, number)
    }
  }

  newest = release.candidates.last() else return

  <button
    class="primary end"
    disabled={not is_all_clear(release)}
    on.click={ship(newest.number, newest.name)}
  >
    <Icon name={icons.rocket}/>"Ship {newest.name}"
  </button>
}

fn is_all_clear(release: Summary) -> Bool {
  release.progress.total > 0 and release.progress.passed == release.progress.total
}

pub fn headline(release: Summary) -> Text {
  progress = release.progress
  if release.stage is :shelved { return "Shelved without shipping" }
  if progress.total == 0 { return "No checks are listed" }
  newest = release.candidates.last() else return "Waiting for the first candidate"
  if release.stage is :shipped(_, at) { return "{newest.name} shipped on {locale.moment_date(at)}" }
  if is_all_clear(release) { return "{newest.name} is ready to ship" }
  left = progress.total - progress.passed
  "{left} of {progress.total.with_noun("check", "checks")} to go before {newest.name} can ship"
}
