// A release's product areas, and the forms that change them.
import editing { Draft }
import ../../src/areas
import ../../src/releases { Summary }
import ../../src/rows { Area }

pub view AreasSection(release: Summary, areas: List<Area>) {
  <section class="stack">
    <h2>"Product areas"</h2>
    <p class="muted">"Checks cover these, and candidates change them."</p>
    if areas.is_empty() {
      <p class="empty">"There are no areas yet."</p>
    } else {
      <ul class="list" aria-label="Product areas">
        for area in areas { <AreaRow release={release} area={area}/> }
      </ul>
    }
    if release.may_manage {
      <form
        class="row inline-form"
        on.submit={
          _ = await Server.areas.add(release.id, form)
          form.reset()
        }
      >
        <div>
          <input name="name" aria-label="New area" placeholder="Such as Payments" required/>
        </div>
        <button>"Add area"</button>
      </form>
    }
  </section>
}

view AreaRow(release: Summary, area: Area) {
  var is_renaming = false

  <li>
    if @is_renaming {
      <AreaEditor release_id={release.id} area={area} on.close={@is_renaming = false}/>
    } else {
      <div>{area.name}</div>
      if release.may_manage {
        <button class="ghost small" aria-label="Rename {area.name}" on.click={@is_renaming = true}>
          "Rename"
        </button>
        <button
          class="ghost small"
          aria-label="Remove {area.name}"
          on.click={await Server.areas.remove(release.id, area.id)}
        >
          "Remove"
        </button>
      }
    }
  </li>
}

view AreaEditor(release_id: Text, area: Area, on.close) {
  var draft = Draft.of(area.name)

  <form
    class="row inline-form"
    edits={edit @draft}
    key={area.id}
    on.submit={
      await Server.areas.rename(release_id, area.id, form)
      on.close()
    }
  >
    <div><input aria-label="Area's name" value={edit @draft} required autofocus/></div>
    <button class="primary">"Rename"</button>
    <button type="button" on.click={on.close()}>"Cancel"</button>
  </form>
}
