// What the product runs on. A check may have to pass on several.
import calls
import server/backend { Tx }
import ./rows { Platform, PlatformName, Release }
import ./spelling
import ./state { State }

// A check's row has a line for each.
const max_platforms = 8

export mutation add(edit db: State, edit tx: Tx, release_id: Text, name: PlatformName) -> Text {
  viewer = db.permit(tx, release_id, :manage)
  others = viewer.release.platforms
  if others.size >= max_platforms {
    fail calls.invalid("A release can have at most {max_platforms} platforms.")
  }

  if others.first_where(it => spelling.reads_the_same(it.name, name)) is some(twin) {
    fail calls.invalid("There's already a platform called {twin.name}.")
  }

  id = tx.new_id()
  db.put_release(viewer, Release { ..viewer.release, platforms: others + [Platform { id, name }] })
  db.log(edit tx, viewer, "added the platform {name}")
  id
}

export mutation remove(edit db: State, edit tx: Tx, release_id: Text, platform_id: Text) {
  viewer = db.permit(tx, release_id, :manage)
  platform = find(viewer.release, platform_id)
  platforms = viewer.release.platforms.filter(it => it.id != platform_id)
  db.put_release(viewer, Release { ..viewer.release, platforms })
  db.log(edit tx, viewer, "removed the platform {platform.name}")
}

pub fn find(release: Release, platform_id: Str) -> Platform {
  release.platforms.first_where(it => it.id == platform_id)
    else fail calls.not_found("This release has no such platform.")
}
