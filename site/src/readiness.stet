// The panel above the checklist, which says how close the release is to shipping.
import ../../src/releases { Summary }
import ./parts { ProgressBar, Tally }

pub view Readiness(release: Summary) {
  <div class="card stack readiness">
    <h2>{headline(release)}</h2>
    <ProgressBar progress={release.progress}/>
    <Tally progress={release.progress}/>
  </div>
}

pub fn headline(release: Summary) -> Text {
  progress = release.progress
  if progress.total == 0 { return "No checks are listed" }
  newest = release.candidates.last() else return "Waiting for the first candidate"
  left = progress.total - progress.passed
  if left == 0 { return "{newest.name} is ready to ship" }
  "{left} of {progress.total.with_noun("check", "checks")} to go before {newest.name} can ship"
}
