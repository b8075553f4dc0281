// The manager's changes to the list of checks.
import calls { Edit, Seen }
import server/backend { Tx }
import ./account
import ./checklist { Glance }
import ./choices
import ./edits
import ./ledger { Ledger }
import ./rows { Check, CheckEdit, CheckTitle, CoveredAreas, Note, Release }
import ./standing
import ./state { State, Viewer }

// The checklist is worked out and sent whole, after every change to it.
const max_checks = 1_000

pub data CheckDetails {
  title: CheckTitle,
  steps: Note = "",
  areas: CoveredAreas,
  tester_id: Text? = none,
  platforms: List<Text> = [],
}

// A check whose tester has left the team is anyone's.
pub fn CheckDetails.new(check: Check, release: Release) -> CheckDetails {
  tester_id: Text? = if check.tester_id is some(id) and release.has_on_team(id) { id } else { none }
  CheckDetails {
    title: check.title,
    steps: check.steps,
    areas: check.areas,
    tester_id,
    platforms: check.platforms,
  }
}

// Returns the new check's number.
export mutation add(edit db: State, edit tx: Tx, release_id: Text, details: CheckDetails) -> Int {
  claim if succeeds {
    db.saved_check(release_id, result) is some(saved)
      and not saved.is_dropped
      and choices.are_same(saved.areas, details.areas)
      and choices.are_same(saved.platforms, details.platforms)
  }

  // If it took another check's number, it would erase that check and inherit its pass.
  claim if succeeds {
    (old db).saved_check(release_id, result) is none
      and db.keeps_other_checks(old db, release_id, result)
  }

  viewer = db.permit(tx, release_id, :manage)
  number = db.count_checks(viewer) + 1
  if number > max_checks {
    fail calls.invalid("A release can have at most {max_checks.with_commas()} checks.")
  }

  db.add_check(viewer, validated(db, viewer, number, details))
  db.log(edit tx, viewer, "added “{details.title}”")
  number
}

// src/edits.stet decides what the change reopens.
export mutation update(
  edit db: State,
  edit tx: Tx,
  release_id: Text,
  number: Int,
  change: Edit<CheckDetails>,
  is_wording_only: Bool = false,
  mark: Int? = none,
) -> CheckDetails {
  claim if succeeds {
    db.saved_check(release_id, number) is some(now)
      and now.areas == result.areas
      and now.platforms == result.platforms
      and now.is_dropped == (old db).saved_check(release_id, number)?.is_dropped
      and db.keeps_other_checks(old db, release_id, number)
  }

  // An edit is marked for a new pass just if it changes what's tested.
  claim if succeeds {
    (old db).saved_check(release_id, number) is some(was)
      and db.saved_check(release_id, number) is some(now)
      and if is_same_test(was, now, is_wording_only)
          and choices.are_same(now.platforms, was.platforms) {
            now.edits == was.edits
          } else {
            now.edits.size == was.edits.size + 1
              and now.edits.last()?.candidate == db.saved_candidates(release_id).size
              and now.edits.last()?.editor_name == db.names.row(old tx.user_id)
              and now.edits.last()?.only_on == reopened_alone(was, now, is_wording_only)
              and now.edits[was.edits.size].mark == mark
          }
  }

  viewer = db.permit(tx, release_id, :manage)
  saved = db.check_of(viewer, number)
  proof if db.revisions_exist() { state.no_result_is_ahead(db, release_id, number) }
  spec unedited = saved
  shown = CheckDetails(saved, viewer.release)
  var edited = validated(db, viewer, number, change.over(shown))
  edited.is_dropped = saved.is_dropped
  edited.edits = saved.edits
  if edits.reopened(saved, edited, is_wording_only).only_on() is some(only_on) {
    (editor_name, candidate) = (account.name_of(db, tx.user_id), db.candidates_of(viewer).size)
    edited.edits.push(CheckEdit { editor_name, candidate, only_on, mark })
  }

  proof if db.revisions_exist() {
    standing.edit_earns_no_pass(
      unedited,
      edited,
      db.saved_candidates(release_id),
      db.saved_results(release_id, number),
    )
  }

  db.put_check(viewer, number, edited)
  details = CheckDetails(edited, viewer.release)
  for deed in differences(db, viewer, shown, details, is_wording_only) {
    db.log(edit tx, viewer, deed)
  }

  details
}

spec fn is_same_test(was: Check, now: Check, is_wording_only: Bool) -> Bool {
  now.areas == was.areas
    and (is_wording_only or (now.title == was.title and now.steps == was.steps))
}

// This is empty for an edit that reopens the whole check.
spec fn reopened_alone(was: Check, now: Check, is_wording_only: Bool) -> [Text] {
  only_adds = is_same_test(was, now, is_wording_only)
    and not was.platforms.is_empty()
    and every id in was.platforms { now.platforms.has(id) }
  if only_adds { now.platforms.filter(id => not was.platforms.has(id)) } else { [] }
}

// The manager's decision depends on how the check stands, so `seen` has that too.
export mutation set_dropped(
  edit db: State,
  edit tx: Tx,
  release_id: Text,
  number: Int,
  seen: Seen<Glance>,
  is_dropped: Bool,
) {
  claim if succeeds {
    (old db).saved_check(release_id, number) is some(was)
      and db.saved_check(release_id, number) == Check { ..was, is_dropped }
      and db.keeps_other_checks(old db, release_id, number)
  }

  viewer = db.permit(tx, release_id, :manage)
  saved = db.check_of(viewer, number)
  seen.check_unchanged(Glance(checklist.entry(db, viewer, Ledger(db, viewer), saved)))
  if saved.is_dropped == is_dropped { return }
  db.put_check(viewer, number, Check { ..saved, is_dropped })
  verb = if is_dropped { "dropped" } else { "restored" }
  db.log(edit tx, viewer, "{verb} “{saved.title}”")
}

fn validated(db: State, viewer: Viewer, number: Int, details: CheckDetails) -> Check {
  claim if succeeds {
    result.number == number
      and choices.are_same(result.areas, details.areas)
      and choices.are_same(result.platforms, details.platforms)
  }

  CheckDetails { title, steps, tester_id, .. } = details
  if tester_id is some(id) and not viewer.release.has_on_team(id) {
    fail calls.invalid("That tester isn't on this release's team.")
  }

  Check {
    number,
    title,
    steps,
    areas: choices.ticked(db.areas_of(viewer), details.areas),
    tester_id,
    platforms: choices.ticked(viewer.release.platforms, details.platforms),
  }
}

fn differences(
  db: State,
  viewer: Viewer,
  was: CheckDetails,
  now: CheckDetails,
  is_wording_only: Bool,
) -> List<Text> {
  remark = if is_wording_only { " (wording only)" } else { "" }
  var deeds = List<Text>()
  if now.title != was.title {
    deeds.push("reworded “{was.title}” as “{now.title}”{remark}")
  }

  if now.steps != was.steps { deeds.push("changed how to test “{now.title}”{remark}") }
  if now.areas != was.areas {
    all = db.areas_of(viewer)
    (old_areas, new_areas) = (choices.in_words(all, was.areas), choices.in_words(all, now.areas))
    deeds.push("changed what “{now.title}” covers from {old_areas} to {new_areas}")
  }

  if now.platforms != was.platforms {
    all = viewer.release.platforms
    (before, after) = (choices.in_words(all, was.platforms), choices.in_words(all, now.platforms))
    deeds.push("changed what “{now.title}” must pass on from {before} to {after}")
  }

  if now.tester_id != was.tester_id {
    tester = now.tester_id.map(id => account.name_of(db, id)) else "anyone"
    deeds.push("assigned “{now.title}” to {tester}")
  }

  deeds
}
