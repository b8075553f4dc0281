// Shipping a release, or putting it aside.
import calls
import server/backend { Tx }
import ./ledger { Ledger }
import ./rows { Release, Stage }
import ./state { State, Viewer }

// `candidate` is the one that the manager was looking at.
export mutation ship(edit db: State, edit tx: Tx, release_id: Text, candidate: Int) {
  claim succeeds
    == ((old db).may_do(old tx.user_id, old tx.role, release_id, :manage)
      and (old db).has_as_newest(release_id, candidate)
      and (old db).is_fully_passed(release_id))
  claim if succeeds {
    db.saved_release(release_id)?.stage == :shipped(candidate, old tx.now)
  }

  viewer = db.permit(tx, release_id, :manage)
  build = db.candidate_of(viewer, candidate)
  if not db.is_newest(viewer, candidate) {
    fail calls.invalid("{build.name} can't ship, since a newer candidate has been entered.")
  }

  if not db.is_ready(viewer) { fail calls.invalid(why_not_ready(db, viewer)) }
  db.put_release(viewer, Release { ..viewer.release, stage: :shipped(candidate, tx.now) })
  db.log(edit tx, viewer, "shipped {build.name}")
}

fn why_not_ready(db: State, viewer: Viewer) -> Text {
  progress = Ledger(db, viewer).progress(db, viewer)
  if progress.total == 0 { return "This can't ship without any checks." }
  left = progress.total - progress.passed
  "This can't ship yet, since {left.with_noun("check has", "checks have")} no standing pass."
}

export mutation set_shelved(edit db: State, edit tx: Tx, release_id: Text, is_shelved: Bool) {
  viewer = db.permit(tx, release_id, :shelve)
  stage: Stage = if is_shelved { :shelved } else { :open }
  if viewer.release.stage == stage { return }
  db.put_release(viewer, Release { ..viewer.release, stage })
  db.log(edit tx, viewer, if is_shelved { "shelved the release" } else { "resumed the release" })
}
