// What the product runs on. A check may have to pass on several.
import calls
import server/backend { Tx }
import ./rows { Platform, PlatformName, Release }
import ./spelling
import ./state { State }

// A check's row has a line for each.
const max_platforms = 8

export mutation add(edit db: State, edit tx: Tx, release_id: Text, name: PlatformName) -> Text {
  viewer = db.permit(tx, release_id, :manage)
  others = viewer.release.platforms
  if others.size >= max_platforms {
    fail calls.invalid("A release can have at most {max_platforms} platforms.")
  }

  spelling.check_unique_name(name, others.map(it => it.name[..]), twin => {
    calls.invalid("There's already a platform called {twin}.")
  })

  id = tx.new_id()
  db.put_release(viewer, Release { ..viewer.release, platforms: others + [Platform { id, name }] })
  db.log(edit tx, viewer, "added the platform {name}")
  id
}

export mutation remove(edit db: State, edit tx: Tx, release_id: Text, platform_id: Text) {
  viewer = db.permit(tx, release_id, :manage)
  platform = find(viewer.release, platform_id)
  if db.uses_platform(viewer, platform_id) {
    fail calls.invalid(
      "{platform.name} can't be removed, since a check, a candidate or a result names it."
    )
  }

  platforms = viewer.release.platforms.filter(it => it.id != platform_id)
  db.put_release(viewer, Release { ..viewer.release, platforms })
  db.log(edit tx, viewer, "removed the platform {platform.name}")
}

pub fn find(release: Release, platform_id: Str) -> Platform {
  claim succeeds == any it in release.platforms { it.id == platform_id }

  release.platforms.first_where(it => it.id == platform_id)
    else fail calls.not_found("This release has no such platform.")
}
