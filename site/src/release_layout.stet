// The heading and the links that all of a release's screens share.
import locale
import router
import ../../src/releases { Summary }
import ./layout { Shell }

pub view ReleaseLayout(id: Text, children: view()) at "/releases/{id}" in Shell {
  live release = await Server.releases.one(id)
  live section = router.segments().get(2) else "checks"

  <title>{@release.details.name}</title>
  <header>
    <hgroup>
      <h1>{@release.details.name}</h1>
      <p><Byline release={@release}/></p>
    </hgroup>
  </header>
  <nav class="release-nav" aria-label="This release">
    <a href="/releases/{id}" aria-current={if @section == "checks" { "page" }}>
      "Checklist"
    </a>
    <a href="/releases/{id}/setup" aria-current={if @section == "setup" { "page" }}>
      "Setup"
    </a>
  </nav>
  children()
}

pub view Byline(release: Summary) {
  var today = locale.local_date(Clock.now())

  "Managed by {release.manager}"
  if release.details.target is some(target) {
    " · "
    if @today is some(today) and target < today {
      <span class="danger">"Was due {locale.date(target)}"</span>
    } else {
      <span>"Due {locale.date(target)}"</span>
    }
  }
}
