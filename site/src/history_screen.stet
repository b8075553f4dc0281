// A grid of checks by candidates, in which a line shows how far each result has carried.
import fields
import extra/data_table { Column }
import widgets/tooltips
import ../../share/cells { Cell, PackedCell }
import ../../share/statuses { Status }
import ../../share/wording
import ../../src/candidates { Build }
import ../../src/history { Trail }
import ./known_edits { Showing }
import ./parts { StatusIcon }
import ./release_layout { ReleaseLayout }

// `platform` reads as " on iOS", and is empty for a check that has none.
data GridRow { number: Int, title: Text, platform: Text, cells: List<PackedCell> }

GridRow is fields.Fields

view HistoryScreen(id: Text) at "/releases/{id}/history" in ReleaseLayout {
  live trails = await Server.history.trails(id)
  live builds = await Server.candidates.list(id)
  live table = data_table.table(
    @trails.flat_map(rows_of),
    row => "{row.number}{row.platform}",
    columns(@builds),
  )

  if @builds.is_empty() {
    <p class="empty">
      "Once there's a candidate, this shows how each check has fared from one build to the next."
    </p>
    return
  }

  <div class="row">
    <data_table.Search table={@table}/>
    <Legend/>
  </div>
  <data_table.Table
    table={@table}
    label="Checks by candidate"
    empty="No checks are listed."
    cards={false}
    class="pin-first history"
  >
    view cell(row, field) {
      if field == "title" {
        <a href="/releases/{id}/checks/{row.number}">{row.title}</a>
        if not row.platform.is_empty() { <span class="muted">{row.platform}</span> }
      } else if field.to_int() is some(number) and row.cells.get(number - 1) is some(packed) {
        <CellMarks cell={cells.unpack(packed)}/>
      }
    }
  </data_table.Table>
  <data_table.Footer table={@table}/>
  <tooltips.Tooltips/>
  <Showing release_id={id} checks={@trails.map(it => (it.number, it.revision))}/>
}

fn rows_of(trail: Trail) -> List<GridRow> {
  trail.lines.map(line => GridRow {
    number: trail.number,
    title: trail.title,
    platform: wording.on_one(line.platform?.name),
    cells: line.cells,
  })
}

// A candidate's column goes by its number.
fn columns(builds: [Build]) -> List<Column> {
  [data_table.column("title", "Check", cell_class: "wrap", also_shows: ["platform"])]
    + builds.reversed().map(
      build => data_table.column(
        "{build.number}",
        build.name,
        cell_class: "step-cell",
        has_data: false,
      )
    )
}

view CellMarks(cell: Cell) {
  was_reopened = cell.was_reopened or cell.was_edited
  words = describe(cell.status, was_reopened, cell.was_tested)

  <span class="step is-{cell.status.name}" data-tip={words}>
    <span class="sr-only">{words}</span>
    if was_reopened { <StatusIcon status={:reopened}/> }
    if cell.was_tested { <StatusIcon status={cell.status}/> }
  </span>
}

table describe(status: Status, was_reopened: Bool, was_tested: Bool) -> Literal {
  :untested | _     | _     => "Not tested"
  :reopened | true  | _     => "Reopened"
  :reopened | false | _     => "Still to repeat"
  :passed   | _     | false => "Pass carried forward"
  :passed   | true  | true  => "Reopened, then passed"
  :passed   | false | true  => "Passed"
  :failed   | _     | false => "Still failing"
  :failed   | true  | true  => "Reopened, then failed"
  :failed   | false | true  => "Failed"
}

view Legend() {
  <ul class="legend end">
    <li><StatusIcon status={:passed}/>"Passed"</li>
    <li><StatusIcon status={:failed}/>"Failed"</li>
    <li><StatusIcon status={:reopened}/>"Reopened"</li>
    for status in Status.all.reversed() {
      <li><span class="step is-{status.name}"></span>{describe(status, false, false)}</li>
    }
  </ul>
}
