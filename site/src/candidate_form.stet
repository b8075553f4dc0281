// The dialog in which the manager enters a candidate, and ticks the areas that it changed.
import widgets/dialog
import ../../share/ticks { NarrowedTick }
import ../../share/wording
import ../../src/candidates
import ../../src/checklist { Entry }
import ../../src/releases { CandidateLabel, Summary }
import ../../src/rows { Area, CandidateName, Note, Platform }
import ./layout { Field }
import ./under_test

pub view NewCandidateDialog(release: Summary, areas: List<Area>, on.close) {
  // The ticks compare the new build with this one, so it mustn't follow a change in another tab.
  var previous: CandidateLabel? = release.candidates.last()
  var ticked = List<Text>()
  var narrowed = List<NarrowedTick>()
  live changed = @ticked.filter(id => not @narrowed.any(tick => tick.area_id == id))
  live previous_number = @previous?.number else 0

  fn set_ticked(area_id: Str, is_ticked: Bool) {
    @ticked.retain(id => id != area_id)
    narrow(area_id, [])
    if is_ticked { @ticked.push(area_id) }
  }

  // With no platforms, the tick is for all of them.
  fn narrow(area_id: Str, platforms: [Text]) {
    @narrowed.retain(tick => tick.area_id != area_id)
    if not platforms.is_empty() { @narrowed.push(NarrowedTick { area_id, platforms }) }
  }

  fn enter(name: CandidateName, note: Note) {
    (earlier, everywhere, on_some) = (@previous_number, @changed, @narrowed)
    if earlier != 0 and everywhere.is_empty() and on_some.is_empty() {
      // Being destructive puts the focus on "Go back", where a second Enter does no harm.
      is_meant = await dialog.confirm(
        "Enter {name} with no areas ticked?",
        "It will reopen nothing, so every pass carries forward. A candidate can't be taken back.",
        accept: "Enter it anyway",
        decline: "Go back",
        is_destructive: true,
      )
      if not is_meant { return }
    }

    number = await Server.candidates.enter(release.id, earlier, everywhere, name, note, on_some)
    under_test.choose(release.id, number)
    on.close()
  }

  <dialog.AlertDialog aria-label="Enter a candidate" class="roomy" on.close={on.close()}>
    // allow(unchecked-edit): The name is only a suggestion, and replaces nothing.
    <form on.submit={await enter(form)}>
      <h2>"Enter a candidate"</h2>
      <Field label="Name" name="name" value="RC{@previous_number + 1}" required/>
      if @previous is some(previous) {
        <fieldset class="area-choices">
          <legend>"Areas that changed since {previous.name}"</legend>
          for area in areas {
            <label>
              <input
                type="checkbox"
                checked={@ticked.has(area.id)}
                on.change={set_ticked(area.id, checked)}
              />
              {area.name}
            </label>
          }
        </fieldset>
        for area in areas if @ticked.has(area.id) and not release.platforms.is_empty() {
          <Narrowing
            area={area}
            platforms={release.platforms}
            chosen={@narrowed.first_where(tick => tick.area_id == area.id)?.platforms else []}
            on.choose={narrow(area.id, value)}
          />
        }
        <Preview release_id={release.id} changed={@changed} narrowed={@narrowed}/>
      } else {
        <p class="alert">"This is the first candidate, so every check has to be run on it."</p>
      }
      <div>
        <label>
          "Notes for testers (optional)"
          <textarea name="note" placeholder="Where to get the build, and what's in it"></textarea>
        </label>
      </div>
      <p class="muted">
        "You can tick more areas later, but can't untick one or rename the candidate."
        if not release.platforms.is_empty() { " A tick can be widened later, but never narrowed." }
      </p>
      <footer>
        <button type="button" on.click={on.close()}>"Cancel"</button>
        <button class="primary">"Enter candidate"</button>
      </footer>
    </form>
  </dialog.AlertDialog>
}

view Narrowing(area: Area, platforms: List<Platform>, chosen: List<Text>, on.choose: List<Text>) {
  <fieldset class="area-choices">
    <legend>
      if chosen.is_empty() {
        "{area.name} changed on every platform, unless you pick some"
      } else {
        "{area.name} changed only on"
      }
    </legend>
    for platform in platforms {
      others = chosen.filter(id => id != platform.id)
      <label>
        <input
          type="checkbox"
          aria-label="{area.name} on {platform.name}"
          checked={chosen.has(platform.id)}
          on.change={on.choose(if checked { others + [platform.id] } else { others })}
        />
        {platform.name}
      </label>
    }
  </fieldset>
}

// Says what entering the candidate would do.
view Preview(release_id: Text, changed: List<Text>, narrowed: List<NarrowedTick>) {
  live entries = Server.checklist.list(release_id)

  outlooks =
    (@entries else return).filter(it => not it.is_dropped).map(it => outlook(it, changed, narrowed))
  reopened = outlooks.filter(it => it.is_reopened)
  carried = outlooks.sum(it => it.carried)

  <div class="preview" class.is-reopened={not reopened.is_empty()}>
    <p role="status">
      "This reopens {counted(reopened.size, "check", "checks")}, and {counted(carried, "pass carries", "passes carry")} forward."
    </p>
    if not reopened.is_empty() {
      <ul>
        for check in reopened { <li>{check.label}</li> }
      </ul>
    }
  </div>
}

// What the candidate would do to one check. The label names the platforms that it would reopen.
data Outlook { key number: Int, label: Text, is_reopened: Bool, carried: Int }

fn outlook(entry: Entry, changed: [Text], narrowed: [NarrowedTick]) -> Outlook {
  var platforms = List<Text>(), is_reopened = false, carried = 0
  for verdict in entry.verdicts {
    there = ticks.areas_on(changed, narrowed, verdict.platform?.id)
    match verdict.status.forecast(verdict.is_reopened_by_edit, entry.details.areas, there) {
      :reopens => {
        is_reopened = true
        if verdict.platform is some(platform) { platforms.push(platform.name) }
      }
      :carries_pass => carried += 1
      :leaves_waiting => {}
    }
  }

  Outlook {
    number: entry.number,
    label: "{entry.details.title}{wording.on(platforms)}",
    is_reopened,
    carried,
  }
}

fn counted(count: Int, one: Str, several: Str) -> Text {
  if count == 0 { "no {several}" } else { count.with_noun(one, several) }
}
