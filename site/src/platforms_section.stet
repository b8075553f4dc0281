// A release's platforms, and the form that names one.
import ../../src/platforms
import ../../src/releases { Summary }

pub view PlatformsSection(release: Summary) {
  <section class="stack">
    <h2>"Platforms"</h2>
    <p class="muted">"A check can need its own pass on each of these. They can't be renamed."</p>
    if release.platforms.is_empty() {
      <p class="empty">"There are no platforms, so each check needs just one pass."</p>
    } else {
      <ul class="list" aria-label="Platforms">
        for platform in release.platforms {
          <li>
            <div>{platform.name}</div>
            if release.may_manage {
              <button
                class="ghost small"
                aria-label="Remove the platform {platform.name}"
                on.click={await Server.platforms.remove(release.id, platform.id)}
              >
                "Remove"
              </button>
            }
          </li>
        }
      </ul>
    }
    if release.may_manage {
      <form
        class="row inline-form"
        on.submit={
          _ = await Server.platforms.add(release.id, form)
          form.reset()
        }
      >
        <div><input name="name" aria-label="New platform" placeholder="Such as iOS" required/></div>
        <button>"Add platform"</button>
      </form>
    }
  </section>
}
