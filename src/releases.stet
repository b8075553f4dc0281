// Starting a release, and describing one.
import calls { Edit }
import time
import server/backend { Tx, User }
import ./account
import ./ledger { Ledger, Progress }
import ./rows { Check, Platform, Release, ReleaseName, Stage }
import ./state { State, Viewer }

pub data Details { name: ReleaseName, target: time.Date? = none }

fn Details.new(release: Release) -> Details {
  Details { name: release.name, target: release.target }
}

pub data CandidateLabel { key number: Int, name: Text }

pub data Summary {
  key id: Text,
  details: Details,
  manager: Text,
  stage: Stage,
  platforms: List<Platform>,
  candidates: List<CandidateLabel>,  // The oldest comes first.
  progress: Progress,
  may_record: Bool,
  may_manage: Bool,
  may_shelve: Bool,
  may_hand_over: Bool,
}

spec fn Summary.is_true_for(self, user: User, db: State) -> Bool {
  @progress.counts(
    db.saved_checks(@id),
    db,
    @id,
    user.id,
    db.may_do(user.id, user.role, @id, :record),
  )
    and @candidates
      == db.saved_candidates(@id).map(it => CandidateLabel { number: it.number, name: it.name })
}

fn summarize(db: State, viewer: Viewer) -> Summary {
  ledger = Ledger(db, viewer)
  Summary {
    id: viewer.release_id,
    details: Details(viewer.release),
    manager: account.name_of(db, viewer.release.manager_id),
    stage: viewer.release.stage,
    platforms: viewer.release.platforms,
    candidates: ledger.candidates.map(it => CandidateLabel { number: it.number, name: it.name }),
    progress: ledger.progress(db, viewer),
    may_record: viewer.may(:record),
    may_manage: viewer.may(:manage),
    may_shelve: viewer.may(:shelve),
    may_hand_over: viewer.may(:hand_over),
  }
}

export query list(user: User, db: State) -> List<Summary> {
  claim succeeds and every summary in result {
    db.may_see(user.id, user.role, summary.id) and summary.is_true_for(user, db)
  }

  db.visible_releases(user).map(viewer => summarize(db, viewer))
}

export query one(user: User, db: State, release_id: Text) -> Summary {
  claim succeeds == db.may_see(user.id, user.role, release_id)
  claim if succeeds { result.id == release_id and result.is_true_for(user, db) }

  summarize(db, db.viewer(user, release_id))
}

// Whoever starts a release is its manager. `copy_of` is an earlier release's id. Returns the new
// one's.
export mutation start(
  user: User,
  edit db: State,
  edit tx: Tx,
  details: Details,
  copy_of: Text? = none,
) -> Text {
  state.permit_starting(tx)
  earlier = copy_of.map(id => db.viewer(user, id))
  tester_ids = earlier.map(it => still_here(tx, it.release)) else []

  // The copy's platforms have their own ids, so it takes no result that's for the original's.
  var platforms: List<Platform> = earlier?.release.platforms else []
  for edit platform in platforms { platform.id = tx.new_id() }
  release = Release {
    name: details.name,
    target: details.target,
    manager_id: tx.user_id,
    tester_ids,
    platforms,
  }

  db.check_newcomers(release, release.team())
  viewer = db.add_release(edit tx, release)
  if earlier is some(source) { copy_checklist(edit db, source, viewer) }
  db.log(edit tx, viewer, "started the release")
  viewer.release_id
}

// Returns those on a release's team who can still sign in, apart from the caller.
fn still_here(tx: Tx, release: Release) -> List<Text> {
  release.team().filter(id => id != tx.user_id and tx.members.get(id)?.disabled == false)
}

fn copy_checklist(edit db: State, source: Viewer, target: Viewer) {
  for area in db.areas_of(source) { db.put_area(target, area) }
  for index, check in db.checks_of(source).filter(check => not check.is_dropped) {
    var platforms = List<Text>()
    for at, platform in source.release.platforms {
      if check.platforms.has(platform.id) { platforms.push(target.release.platforms[at].id) }
    }

    db.add_check(target, Check { ..check, number: index + 1, edits: [], platforms })
  }
}

export mutation update(
  edit db: State,
  edit tx: Tx,
  release_id: Text,
  change: Edit<Details>,
) -> Details {
  viewer = db.permit(tx, release_id, :manage)
  details = change.over(Details(viewer.release))
  db.put_release(viewer, Release { ..viewer.release, name: details.name, target: details.target })
  if details.name != viewer.release.name {
    db.log(edit tx, viewer, "renamed {viewer.release.name} to {details.name}")
  }

  if details.target != viewer.release.target { db.log(edit tx, viewer, "changed the target date") }
  details
}
