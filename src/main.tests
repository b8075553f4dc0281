// Scenes run the real main on a simulated network, disk and clock.
import tasks
import server/scenarios { set_disk_fault, wait }
import ./account { joined }  // so that stet eval has it

// Starts the server and runs a scene. Put any settings that the server needs here, as in "LIMIT=5".
pub fn play(scene: fn()) {
  settings: [Str] = [
    "ADMIN_EMAIL=admin@example.com",
    "ADMIN_PASSWORD=a-password",
    "SMTP={scenarios.mail_relay_address("smtp")}",
    "MAIL_FROM=app@example.com",
    "SITE_URL=https://app.example",
  ]

  scenarios.run(main, settings: settings, scene)
}

// Starts `count` calls `gap` apart, beginning with number `first`. The disk is slow meanwhile, so
// that a call can arrive while the one before is still being saved.
pub fn race<T: Owned, E>(
  count: Int,
  first: Int,
  gap: Duration,
  call: concurrent fn(Int) -> T fails E,
) -> List<T> fails E {
  set_disk_fault(:slow(10ms))
  replies = tasks.map_index(count, i => {
    wait(gap * (i - first).floor_mod(count))
    call(i)
  })

  set_disk_fault(:ok)
  replies
}
