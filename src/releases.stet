// Starting a release, and listing them.
import time
import server/backend { Tx, User }
import ./account
import ./rows { Release, ReleaseName }
import ./state { State }

pub data Details { name: ReleaseName, target: time.Date? = none }

pub data Summary { key id: Text, details: Details, manager: Text }

export query list(user: User, db: State) -> List<Summary> {
  db.visible_releases(user).map(viewer => Summary {
    id: viewer.release_id,
    details: Details { name: viewer.release.name, target: viewer.release.target },
    manager: account.name_of(db, viewer.release.manager_id),
  })
}

// Whoever starts a release is its manager. Returns its id.
export mutation start(edit db: State, edit tx: Tx, details: Details) -> Text {
  release = Release { name: details.name, target: details.target, manager_id: tx.user_id }
  db.add_release(edit tx, release)
}
