// A release's main screen lists its checks, beginning with those that need attention.
import icons { Icon }
import text_search
import ../../share/statuses { Status }
import ../../src/areas
import ../../src/candidates
import ../../src/checklist { Entry }
import ../../src/releases { Summary }
import ../../src/rows { Platform }
import ../../src/team
import ./asking { PassDialog }
import ./check_forms { NewCheckDialog }
import ./known_edits { Showing }
import ./parts { AreaBadges, PlatformLine, Reasons, StatusIcon }
import ./readiness { Readiness }
import ./recording { FailureDialog, QuickButtons }
import ./release_layout { ReleaseLayout }

// Whose Fail button was pressed.
data Failing { number: Int, platform: Platform? }

view ChecklistScreen(
  id: Text,
  edit search: Text = "",
  edit area: Text = "",
  edit platform: Text = "",
  edit mine: Bool = false,
) at "/releases/{id}" in ReleaseLayout {
  live release = await Server.releases.one(id)
  live entries = await Server.checklist.list(id)
  live builds = await Server.candidates.list(id)
  live areas = await Server.areas.list(id)
  live teammates = await Server.team.list(id)
  live uncovered = readiness.gaps(@areas, @release.platforms, @builds, @entries)

  // The address may name a platform that has since been removed.
  live chosen = @release.platforms.first_where(it => it.id == @platform)
  live shown = @entries.filter_map(entry => seen_on(entry, @chosen)).filter(entry => {
    text_search.contains(entry.details.title, @search)
      and (@area.is_empty() or entry.details.areas.has(@area))
      and (not @mine or entry.is_mine)
  })

  var is_adding = false

  // A row can't keep this, since someone else's result may move the row to another group.
  var failing: Failing? = none

  if @entries.is_empty() {
    <NoChecks release={@release} has_areas={not @areas.is_empty()} on.add={@is_adding = true}/>
  } else {
    <Readiness
      release={@release}
      entries={@entries}
      newest={@builds.first()}
      uncovered={@uncovered}
    />
    <div class="row filters">
      <input
        type="search"
        aria-label="Search checks"
        placeholder="Search checks"
        value={edit @search}
      />
      <select aria-label="Area" value={edit @area}>
        <option value="">"All areas"</option>
        for option in @areas { <option value={option.id}>{option.name}</option> }
      </select>
      if not @release.platforms.is_empty() {
        <select aria-label="Platform" value={@chosen?.id else ""} on.change={@platform = value}>
          <option value="">"All platforms"</option>
          for option in @release.platforms { <option value={option.id}>{option.name}</option> }
        </select>
      }
      <label><input type="checkbox" role="switch" checked={edit @mine}/>"Assigned to me"</label>
      if @release.may_manage {
        <button class="end" on.click={@is_adding = true}>
          <Icon name={icons.plus}/>"Add check"
        </button>
      }
    </div>
    if @shown.is_empty() { <p class="empty">"No checks match."</p> }
    for status in Status.all {
      <CheckGroup
        release={@release}
        label={parts.label_of(status)}
        entries={@shown.filter(it => it.status == status and not it.is_dropped)}
        on.fail={@failing = value}
      />
    }
    <CheckGroup release={@release} label="Dropped" entries={@shown.filter(it => it.is_dropped)}/>
  }
  <Showing release_id={id} checks={@shown.map(it => (it.number, it.revision))}/>
  <PassDialog platforms={@release.platforms}/>
  if @failing is some(failing)
      and @entries.first_where(it => it.number == failing.number) is some(entry) {
    <FailureDialog
      release={@release}
      entry={entry}
      platform={failing.platform}
      key="{entry.number}{failing.platform?.id else ""}"
      on.close={@failing = none}
    />
  }
  if @is_adding {
    <NewCheckDialog
      release={@release}
      areas={@areas}
      teammates={@teammates}
      on.close={@is_adding = false}
    />
  }
}

// Returns a check as the platform filter shows it, or none if it's only for other platforms.
fn seen_on(entry: Entry, chosen: Platform?) -> Entry? {
  if chosen is none or entry.details.platforms.is_empty() { return entry }
  verdict = try entry.verdicts.first_where(it => it.platform == chosen)
  Entry { ..entry, status: verdict.status, verdicts: [verdict] }
}

view NoChecks(release: Summary, has_areas: Bool, on.add) {
  <div class="empty">
    <Icon name={icons.list_checks}/>
    if not release.may_manage {
      <p>"{release.manager} hasn't listed any checks yet."</p>
    } else if has_areas {
      <p>
        "List the checks that must pass before this ships, and tag each with the areas that it covers."
      </p>
      <button class="primary" on.click={on.add()}>"Add check"</button>
    } else {
      <p>
        "Begin by naming the product's areas, such as Search or Payments. Each check covers some of them."
      </p>
      <a class="button primary" href="/releases/{release.id}/setup">"Name the areas"</a>
    }
  </div>
}

// Platforms can bring a checklist to 8,000 lines. A group with over this many only draws the rows
// that are near the screen.
const most_lines_drawn = 200

view CheckGroup(release: Summary, label: Str, entries: List<Entry>, on.fail: Failing) {
  if entries.is_empty() { return }

  is_long =
    entries.sum(entry => entry.verdicts.count(it => it.platform is not none)) > most_lines_drawn

  <div class="check-group">
    <h2>{label} <span class="badge">"{entries.size}"</span></h2>
    <ul class="checks" aria-label={label}>
      if is_long {
        for entry in entries row_height 300 {
          <CheckRow release={release} entry={entry} on.fail={on.fail(value)}/>
        }
      } else {
        for entry in entries {
          <CheckRow release={release} entry={entry} on.fail={on.fail(value)}/>
        }
      }
    </ul>
  </div>
}

view CheckRow(release: Summary, entry: Entry, on.fail: Failing) {
  has_buttons = release.may_record and not entry.is_dropped
  has_platforms = not entry.details.platforms.is_empty()

  <li class="check-row" class.dropped={entry.is_dropped}>
    <StatusIcon status={entry.status}/>
    <div class="check-text">
      <div class="check-heading">
        <a href="/releases/{release.id}/checks/{entry.number}">{entry.details.title}</a>
        <AreaBadges names={entry.area_names}/>
      </div>
      if not has_platforms { <Reasons verdict={entry.verdicts[0]}/> }
    </div>
    if entry.tester is some(name) { <small class="muted tester">"For {name}"</small> }
    if has_platforms {
      <ul class="platform-lines">
        for verdict in entry.verdicts key verdict.platform?.id else "" {
          <PlatformLine verdict={verdict}>
            if has_buttons {
              <QuickButtons
                release={release}
                entry={entry}
                verdict={verdict}
                on.fail={on.fail(Failing { number: entry.number, platform: verdict.platform })}
              />
            }
          </PlatformLine>
        }
      </ul>
    } else if has_buttons {
      <QuickButtons
        release={release}
        entry={entry}
        verdict={entry.verdicts[0]}
        on.fail={on.fail(Failing { number: entry.number, platform: none })}
      />
    }
  </li>
}
