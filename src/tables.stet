// Reading and writing a release's rows. Each function reaches only the release that its Viewer is
// for.
part of state

// ## Reading

pub fn State.areas_of(self, viewer: Viewer) -> List<Area> {
  @areas.all().under(viewer.release_id).values()
}

pub fn State.area_of(self, viewer: Viewer, area_id: Str) -> Area {
  @areas.get((viewer.release_id, area_id)) else fail calls.not_found("That area has been removed.")
}

// This includes those that have been dropped.
pub fn State.checks_of(self, viewer: Viewer) -> List<Check> {
  claim result == @saved_checks(viewer.release_id)

  rows_under(@checks, viewer.release_id)
}

pub fn State.count_checks(self, viewer: Viewer) -> Int { @checks.count_under(viewer.release_id) }

pub fn State.check_of(self, viewer: Viewer, number: Int) -> Check {
  @checks.get((viewer.release_id, number))
    else fail calls.not_found("This release has no such check.")
}

// The oldest comes first.
pub fn State.candidates_of(self, viewer: Viewer) -> List<Candidate> {
  claim result == @saved_candidates(viewer.release_id)

  rows_under(@candidates, viewer.release_id)
}

pub fn State.is_newest(self, viewer: Viewer, number: Int) -> Bool {
  @is_newest_in(viewer.release_id, number)
}

fn State.is_newest_in(self, release_id: Str, number: Int) -> Bool {
  claim result == @has_as_newest(release_id, number)

  @candidates.has((release_id, number))
    and not rows_under(@candidates, release_id).any(it => it.number > number)
}

pub fn State.candidate_of(self, viewer: Viewer, number: Int) -> Candidate {
  @candidates.get((viewer.release_id, number))
    else fail calls.not_found("This release has no such candidate.")
}

fn rows_under<V: store.Row + Copy + Owned + Equal>(
  table: store.Table<(Text, Int), V>,
  release_id: Str,
) -> List<V> {
  claim result == table.entries().filter(row => row.0.0 == release_id).map(row => row.1)

  rows = table.all().under(release_id).to_list()
  proof is_filtered(rows, table.entries(), key => key.0 == release_id)
  rows.map(row => row.1)
}

// Returns a check's results, in the order that they were recorded.
pub fn State.results_of(self, viewer: Viewer, number: Int) -> List<TestResult> {
  @read_results(viewer.reader, number)
}

fn State.read_results(self, reader: Reader, number: Int) -> List<TestResult> {
  claim result == @saved_results(reader.owner, number)

  rows = @results.all().under((reader.owner, number)).to_list()
  proof is_filtered(rows, @results.entries(), key => key.0 == reader.owner and key.1 == number)
  results = rows.map(row => opened(row.1, reader))
  proof all_readable(rows, reader, results)
  results
}

// Returns a page of events and their ids, newest first.
pub fn State.events_of(self, viewer: Viewer, cursor: Str, limit: Int) -> store.Page<(Text, Event)> {
  newest_first = @events.all().under(viewer.release_id).reversed()
  newest_first.page(cursor, limit, (key, row) => some((key.1, opened(row, viewer.reader))))
}

fn opened<T: Copy + Owned>(row: Private<T>, reader: Reader) -> T {
  row.read(reader) else panic("a row is owned by the release in its key")
}

pub fn State.is_ready(self, viewer: Viewer) -> Bool { @all_passes_stand(viewer.reader) }

fn State.all_passes_stand(self, reader: Reader) -> Bool {
  // The rule for shipping and the mutation both call this, so only this claim would notice a
  // mistake in it.
  claim result == @is_fully_passed(reader.owner)

  required = rows_under(@checks, reader.owner).filter(check => not check.is_dropped)
  candidates = rows_under(@candidates, reader.owner)
  not required.is_empty() and required.all(check => {
    standing.overall(check, candidates, @read_results(reader, check.number)) is :passed
  })
}

fn State.is_area_used(self, release_id: Str, area_id: Str) -> Bool {
  @checks.all().under(release_id).values().any(check => check.areas.has(area_id))
    or @candidates.all()
      .under(release_id)
      .values()
      .any(candidate => candidate.areas_on(none).has(area_id))
}

pub fn State.uses_platform(self, viewer: Viewer, platform_id: Str) -> Bool {
  @is_platform_used(viewer.reader, platform_id)
}

fn State.is_platform_used(self, reader: Reader, platform_id: Str) -> Bool {
  @checks.all().under(reader.owner).values().any(check => check.platforms.has(platform_id))
    or @candidates.all()
      .under(reader.owner)
      .values()
      .any(it => it.narrowed.any(tick => tick.platforms.has(platform_id)))
    or @results.all()
      .under(reader.owner)
      .values()
      .any(row => opened(row, reader).platform == platform_id)
}

// ## Writing

pub fn State.add_release(edit self, edit tx: Tx, take release: Release) -> Viewer {
  release_id = tx.new_id()
  @releases.insert(release_id, release)
  @permit(tx, release_id, :manage)
}

pub fn State.put_release(edit self, viewer: Viewer, take release: Release) {
  @releases.put(viewer.release_id, release)
}

pub fn State.put_area(edit self, viewer: Viewer, area: Area) {
  @areas.put((viewer.release_id, area.id), area)
}

pub fn State.remove_area(edit self, viewer: Viewer, area_id: Str) {
  if @is_area_used(viewer.release_id, area_id) {
    fail calls.invalid(
      "That area can't be removed, since a check or a candidate is tagged with it."
    )
  }

  @areas.remove((viewer.release_id, area_id))
}

pub fn State.add_check(edit self, viewer: Viewer, check: Check) {
  @checks.insert((viewer.release_id, check.number), check)
}

pub fn State.put_check(edit self, viewer: Viewer, number: Int, check: Check) {
  @checks.put((viewer.release_id, number), check)
}

pub fn State.add_candidate(edit self, viewer: Viewer, candidate: Candidate) {
  @candidates.insert((viewer.release_id, candidate.number), candidate)
}

pub fn State.put_candidate(edit self, viewer: Viewer, number: Int, take candidate: Candidate) {
  @candidates.put((viewer.release_id, number), candidate)
}

pub fn State.add_result(
  edit self,
  edit tx: Tx,
  viewer: Viewer,
  number: Int,
  take recorded: TestResult,
) {
  claim @has_added_result(old self, viewer.release_id, number, old recorded)
  claim identical(self, State { ..old self, results: @results })

  spec before = self
  key = (viewer.release_id, number, @id_after_results(viewer.release_id, number, tx.new_id()))
  row = Private(viewer.release_id, recorded)
  spec added = row
  @results.insert(key, row)
  proof last_key_comes_last(before, self, key, added)
}

// The order of a check's results decides whether a failure is cleared. The store says that a new id
// sorts last, but has no proof of it, so this makes sure.
fn State.id_after_results(self, release_id: Str, number: Int, new_id: Str) -> Text {
  claim every id: Text {
    if @results.row((release_id, number, id)) is not none { id < result }
  }

  (_, _, last_id) = @results.all().under((release_id, number)).keys().last() else return new_id
  if last_id < new_id { new_id } else { "{last_id}+" }
}

// Adds a line to the release's activity.
pub fn State.log(edit self, edit tx: Tx, viewer: Viewer, deed: Str) {
  event = Event { user_id: tx.user_id, deed, at: tx.now, user_name: @names.get(tx.user_id) }
  @events.insert((viewer.release_id, tx.new_id()), Private(viewer.release_id, event))
}
