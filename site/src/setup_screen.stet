// How a release is set up. Its whole team can read this, and its manager can change it.
import editing { Draft }
import widgets/toasts
import ../../src/areas
import ../../src/releases { Summary }
import ../../src/shipping
import ../../src/team
import ./areas_section { AreasSection }
import ./layout { Field }
import ./platforms_section { PlatformsSection }
import ./release_layout { ReleaseLayout }
import ./team_section { TeamSection }

view SetupScreen(id: Text) at "/releases/{id}/setup" in ReleaseLayout {
  live release = await Server.releases.one(id)
  live areas = await Server.areas.list(id)
  live teammates = await Server.team.list(id)

  <title>"Setup of {@release.details.name}"</title>
  <div class="columns setup">
    <AreasSection release={@release} areas={@areas}/>
    <PlatformsSection release={@release}/>
    <TeamSection release={@release} teammates={@teammates}/>
    if @release.may_manage { <DetailsSection release={@release}/> }
  </div>
}

view DetailsSection(release: Summary) {
  var draft = Draft.of(release.details)

  <section class="stack">
    <h2>"Release"</h2>
    <form
      edits={edit @draft}
      key={release.id}
      on.submit={
        await Server.releases.update(release.id, form)
        toasts.show("Saved.", kind: :success)
      }
    >
      <Field label="Name" value={edit @draft.name} required/>
      <Field label="Target date" type="date" value={edit @draft.target}/>
      <footer><button>"Save"</button></footer>
    </form>
    <p class="muted">
      "Not going ahead? "
      <button class="link" on.click={await Server.shipping.set_shelved(release.id, true)}>
        "Shelve this release"
      </button>
    </p>
  </section>
}
