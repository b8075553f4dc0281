// The heading and the links that all of a release's screens share.
import icons { Icon }
import locale
import router
import ../../src/areas
import ../../src/releases { Summary }
import ../../src/shipping
import ./candidate_form { NewCandidateDialog }
import ./layout { Shell }
import ./under_test

// The screens beside the checklist. Each one's name ends its address.
table Screen | label: Str {
  history    | "History"
  candidates | "Candidates"
  activity   | "Activity"
  setup      | "Setup"
}

pub view ReleaseLayout(id: Text, children: view()) at "/releases/{id}" in Shell {
  live release = await Server.releases.one(id)
  live areas = await Server.areas.list(id)
  live section = router.segments().get(2) else "checks"
  var is_entering = false

  <title>{@release.details.name}</title>
  <header>
    <hgroup>
      <h1>{@release.details.name}</h1>
      <p><Byline release={@release}/></p>
    </hgroup>
    if @release.may_record { <under_test.Picker release={@release}/> }
    if @release.may_manage {
      <button on.click={@is_entering = true}>
        <Icon name={icons.package_plus}/>"New candidate"
      </button>
    }
  </header>
  <nav class="release-nav" aria-label="This release">
    <a href="/releases/{id}" aria-current={if @section == "checks" { "page" }}>
      "Checklist"
    </a>
    for screen in Screen.all {
      <a href="/releases/{id}/{screen.name}" aria-current={if @section == screen.name { "page" }}>
        {screen.label}
      </a>
    }
  </nav>
  if @release.may_record { <under_test.BehindNotice release={@release}/> }
  if @release.stage is :shelved { <ShelvedNotice release={@release}/> }
  children()
  if @is_entering {
    <NewCandidateDialog key={id} release={@release} areas={@areas} on.close={@is_entering = false}/>
  }
}

view ShelvedNotice(release: Summary) {
  <div class="alert notice">
    <Icon name={icons.archive}/>
    <p>
      "This release is shelved. It takes no changes or results until {release.manager} resumes it."
    </p>
    if release.may_shelve {
      <button class="small" on.click={await Server.shipping.set_shelved(release.id, false)}>
        "Resume"
      </button>
    }
  </div>
}

pub view Byline(release: Summary) {
  var today = locale.local_date(Clock.now())

  "Managed by {release.manager}"
  if release.stage is :open and release.details.target is some(target) {
    " · "
    if @today is some(today) and target < today {
      <span class="danger">"Was due {locale.date(target)}"</span>
    } else {
      <span>"Due {locale.date(target)}"</span>
    }
  }
}
