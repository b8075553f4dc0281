// A release's team, and the forms that change it.
import avatar { Avatar }
import text_search
import widgets/combobox { Option }
import widgets/dialog
import ../../src/people { Person }
import ../../src/releases { Summary }
import ../../src/team { Teammate }

pub view TeamSection(release: Summary, teammates: List<Teammate>) {
  <section class="stack">
    <h2>"Team"</h2>
    <p class="muted">"Only these people and admins can see this release."</p>
    <ul class="list" aria-label="Team">
      for teammate in teammates {
        <li>
          <Avatar name={teammate.name}/>
          <div>{teammate.name}</div>
          if teammate.is_manager {
            <span class="badge primary">"Manager"</span>
          } else if release.may_manage {
            <button
              class="ghost small"
              aria-label="Remove {teammate.name}"
              on.click={await Server.team.remove(release.id, teammate.id)}
            >
              "Remove"
            </button>
          }
        </li>
      }
    </ul>
    if release.may_hand_over { <TeamForms release={release} teammates={teammates}/> }
  </section>
}

// Testers aren't allowed the list of accounts, so only this view asks for it.
view TeamForms(release: Summary, teammates: List<Teammate>) {
  live everyone = Server.people.list()
  live active = (@everyone else []).filter(person => not person.is_disabled)
  live outsiders = @active.filter(person => teammates.all(it => it.id != person.id))
  live successors = @active.filter(person => {
    person.role is not :tester and not teammates.any(it => it.is_manager and it.id == person.id)
  })

  if release.may_manage {
    <AddTestersForm release_id={release.id} outsiders={@outsiders}/>
  }
  if not @successors.is_empty() {
    <HandOverForm release={release} successors={@successors}/>
  }
}

view AddTestersForm(release_id: Text, outsiders: List<Person>) {
  var search = ""
  var chosen = List<Option>()
  live matches = outsiders
    .map(person => Option { value: person.id, label: "{person.name} ({person.email})" })
    .filter(option => text_search.contains(option.label, @search))

  <form
    class="row inline-form"
    on.submit={
      await Server.team.add(release_id, @chosen.map(option => option.value))
      @chosen = []
    }
  >
    <div>
      <combobox.MultiSelect
        aria-label="Testers to add"
        placeholder="Find people"
        no_options="Nobody matches. You can invite them under People."
        chosen={@chosen}
        options={@matches}
        on.search={@search = value}
        on.change={@chosen = value}
      />
    </div>
    <button>"Add to team"</button>
  </form>
}

view HandOverForm(release: Summary, successors: List<Person>) {
  action hand_over(user_id: Text) {
    skip if running

    name = successors.first_where(person => person.id == user_id)?.name else return
    detail =
      "Only {name} will be able to change or ship it. {release.manager} stays on as a tester."
    if await dialog.confirm("Make {name} this release's manager?", detail, accept: "Make manager") {
      await Server.team.hand_over(release.id, user_id)
    }
  }

  <form class="row inline-form" on.submit={hand_over(form)}>
    <div>
      <select name="user_id" aria-label="New manager" required>
        <option value="">"Choose a new manager"</option>
        for person in successors {
          <option value={person.id}>"{person.name} ({person.email})"</option>
        }
      </select>
    </div>
    <button>"Hand over"</button>
  </form>
}
