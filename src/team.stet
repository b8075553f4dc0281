// Who works on a release.
import calls
import server/backend { Tx, User }
import ./account
import ./roles { Role }
import ./state { State, Viewer }

pub data Teammate { key id: Text, name: Text, is_manager: Bool }

// The manager comes first.
export query list(user: User, db: State, release_id: Text) -> List<Teammate> {
  release = db.viewer(user, release_id).release
  release.team()
    .map(id => Teammate { id, name: account.name_of(db, id), is_manager: id == release.manager_id })
}

export mutation add(edit db: State, edit tx: Tx, release_id: Text, user_ids: List<Text>) {
  viewer = db.permit(tx, release_id, :manage)
  if user_ids.is_empty() { fail calls.invalid("Choose someone from the list.") }

  var release = copy viewer.release
  for id in user_ids {
    if release.has_on_team(id) { continue }
    _ = rank_of_active(tx, id)
    release.tester_ids.push(id)
    db.log(edit tx, viewer, "put {account.name_of(db, id)} on the team")
  }

  db.check_newcomers(release, user_ids.filter(id => not viewer.release.has_on_team(id)))
  db.put_release(viewer, release)
}

// The results that they recorded still count.
export mutation remove(edit db: State, edit tx: Tx, release_id: Text, user_id: Text) {
  viewer = db.permit(tx, release_id, :manage)
  if not viewer.release.tester_ids.has(user_id) { return }

  var release = copy viewer.release
  release.tester_ids.retain(id => id != user_id)
  db.put_release(viewer, release)
  db.log(edit tx, viewer, "took {account.name_of(db, user_id)} off the team")
}

// The old manager stays on as a tester.
export mutation hand_over(edit db: State, edit tx: Tx, release_id: Text, user_id: Text) {
  viewer = db.permit(tx, release_id, :hand_over)
  if rank_of_active(tx, user_id) < Role.manager.rank() {
    fail calls.invalid("They aren't a manager. An admin can make them one under People.")
  }

  if viewer.release.manager_id == user_id { return }

  var release = copy viewer.release
  release.tester_ids.retain(id => id != user_id)
  release.tester_ids.push(viewer.release.manager_id)
  release.manager_id = user_id
  if not viewer.release.has_on_team(user_id) { db.check_newcomers(release, [user_id]) }
  db.put_release(viewer, release)
  db.log(edit tx, viewer, "made {account.name_of(db, user_id)} the manager")
}

fn rank_of_active(tx: Tx, user_id: Str) -> Int {
  if tx.members.get(user_id) is some(member) and not member.disabled { return member.role }
  fail calls.invalid("That person's account has been disabled or removed.")
}
