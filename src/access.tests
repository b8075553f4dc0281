import calls { Edit, Seen }
import server/access_test { Customer }
import server/request_search
import server/scenarios { TestClient, anonymous }
import server/two_worlds
import ../share/ticks { NarrowedTick }
import ./account { joined, signed_in }
import ./areas
import ./candidates
import ./checklist
import ./checks { CheckDetails }
import ./main { play }
import ./people { invited }
import ./platforms
import ./releases { Details }
import ./results { Shown }
import ./shipping
import ./shop { checkout, shop_with_three_checks }
import ./team

// These fail if someone can see or change what's another's, or use what's for a higher role. They
// find each export by itself. Accounts have a test of their own, since trying those routes would
// demote the manager whom the releases' routes need.
test "each route keeps teams apart" with scenarios {
  set_time_limit(5m)
  access_test.run(play, set_up_team, [
    :shared("/_calls/account/join"),
    :shared("/_calls/reset/*"),
    :untested("/_calls/people/*"),
    // A manager may rightly give her release to the other team's.
    :shared_input("/_calls/team/hand_over", "user_id"),
  ])
}

// The tests that find their own calls only leave a note when they can't make one, so this makes
// sure of those that have slipped out before.
test "nobody outside the team enters a candidate, drops a check or adds a missed area"
    with scenarios {
  play(() => {
    shop = shop_with_three_checks()
    for _ in 0..2 { shop.enter_candidate("") }
    ((max, _), (sam, sam_id)) = (invited("Max", :manager), invited("Sam"))
    max.send(Server.team.add(max.send(Server.releases.start(Details { name: "Blog" })), [sam_id]))

    entering = Server.candidates.enter(shop.id, 2, [], "RC3")
    dropping = Server.checks.set_dropped(shop.id, checkout, shop.seen(checkout), true)
    ticking = Server.candidates.add_missed_area(shop.id, 2, shop.area_ids("Cart")[0])
    for outsider in [sam, max, joined("eve")] {
      expect outsider.send(entering) fails e and e.kind is :not_found
      expect outsider.send(dropping) fails e and e.kind is :not_found
      expect outsider.send(ticking) fails e and e.kind is :not_found
    }

    expect shop.mia.send(Server.candidates.list(shop.id)).map(it => it.changed.size) == [0, 0]
    expect not shop.entry(checkout).is_dropped

    // There was nothing wrong with the calls but who sent them.
    shop.mia.send(dropping)
    shop.mia.send(ticking)
    expect shop.mia.send(entering) == 3
  })
}

// The proofs say nothing of a call that panics, and some rules are only checked on saving.
test "no request breaks a rule or panics" (seed: SearchSeed) with scenarios {
  set_time_limit(10m)
  request_search.run(play, seed, set_up_search)
}

// Each seed takes over ten seconds.
type SearchSeed = u8 where it < 16

// This passes through the steps that a search seldom reaches by chance.
fn set_up_search(name: Str) -> Customer {
  (manager, manager_id) = invited(name, :manager)
  (deputy, deputy_id) = invited("deputy-{name}", :manager)
  id = manager.send(Server.releases.start(Details { name: "{name} 1.0" }))
  fill_in_release(manager, id, name)
  manager.send(Server.areas.remove(id, manager.send(Server.areas.add(id, "{name} spare"))))
  for is_dropped in [true, false] {
    seen = Seen.of(manager.send(Server.checklist.one(id, 1)).glance)
    manager.send(Server.checks.set_dropped(id, 1, seen, is_dropped))
  }

  manager.send(Server.team.add(id, [deputy_id]))
  manager.send(Server.team.remove(id, deputy_id))
  manager.send(Server.shipping.set_shelved(id, true))
  manager.send(Server.team.hand_over(id, deputy_id))
  deputy.send(Server.shipping.set_shelved(id, false))
  deputy.send(Server.team.hand_over(id, manager_id))
  Customer { people: [manager, deputy], staff: [signed_in("admin")] }
}

// This is called for each of two teams, on one server. Only the manager sends anything, since a
// call that works once is only tried by those whom the set-up has finished with.
fn set_up_team(name: Str) -> Customer {
  ((manager, _), (tester, tester_id)) = (invited(name, :manager), invited("tester-{name}"))
  (leaver, leaver_id) = invited("left-{name}")

  id = manager.send(Server.releases.start(Details { name: "{name} 1.0" }))
  manager.send(Server.team.add(id, [tester_id, leaver_id]))
  fill_in_release(manager, id, name)

  // This check has several open failures to show, and is dropped so that the release can still
  // ship.
  failing =
    manager.send(Server.checks.add(id, manager.send(Server.checklist.one(id, 1)).entry.details))
  for fault in ["crash", "hang"] {
    _ = manager.send(Server.results.record(id, failing, 2, :failure, "{name} {fault}"))
  }

  seen = Seen.of(manager.send(Server.checklist.one(id, failing)).glance)
  manager.send(Server.checks.set_dropped(id, failing, seen, true))
  Customer {
    people: [copy manager, copy tester],
    refused: [(tester, only_for_managers)],
    leavers: [(leaver, manager.new_call(Server.people.set_disabled(leaver_id, true)))],
  }
}

// The test copies these calls, whose arguments it couldn't guess.
fn fill_in_release(manager: TestClient, id: Str, name: Str) {
  area_id = manager.send(Server.areas.add(id, "{name} area"))
  _ = manager.send(Server.areas.rename(id, area_id, Edit.of("{name} area", "{name} cart")))

  platform_ids =
    ["phone", "web", "watch"].map(it => manager.send(Server.platforms.add(id, "{name} {it}")))
  manager.send(Server.platforms.remove(id, platform_ids[2]))

  details = CheckDetails { title: "{name} pays", areas: [area_id], platforms: platform_ids[..2] }
  check = manager.send(Server.checks.add(id, details))
  _ = manager.send(Server.checks.update(id, check, Edit.of(details, details), mark: 7))
  seen = Seen.of(manager.send(Server.checklist.one(id, check)).glance)
  manager.send(Server.checks.set_dropped(id, check, seen, false))

  changed = ["mail", "search"].map(area => manager.send(Server.areas.add(id, "{name} {area}")))
  first = manager.send(Server.candidates.enter(id, 0, [], "{name} alpha"))
  narrowed = NarrowedTick { area_id, platforms: [platform_ids[0]] }
  candidate =
    manager.send(Server.candidates.enter(id, first, changed, "{name} beta", "", [narrowed]))
  manager.send(Server.candidates.add_missed_area(id, candidate, area_id, some([platform_ids[1]])))
  manager.send(Server.candidates.add_missed_area(id, candidate, area_id))
  for platform in details.platforms {
    _ = manager.send(
      Server.results.record(id, check, candidate, :pass, "{name} note", Shown {}, platform)
    )
  }
}

// What a lower role may use follows `except`, so that a route that's added later is refused too.
const only_for_managers = """
  /_calls/* except /_calls/account/* /_calls/reset/* /_calls/session /_calls/sign_out
  /_calls/releases/list /_calls/releases/one /_calls/team/list /_calls/areas/list
  /_calls/checklist/* /_calls/candidates/list /_calls/results/* /_calls/history/*
  /_calls/activity/*
  """

test "only managers and admins can use other people's accounts" with scenarios {
  set_time_limit(5m)
  access_test.run(play, set_up_accounts, [
    :shared("/_calls/account/join"),
    :shared("/_calls/reset/*"),
    :untested(release_routes),
  ])
}

const release_routes = """
  /_calls/* except /_calls/account/* /_calls/reset/* /_calls/people/* /_calls/session
  /_calls/sign_out
  """

fn set_up_accounts(name: Str) -> Customer {
  (user, signed_out, admin) = (joined(name), joined("old-{name}"), signed_in("admin"))
  expect signed_out.post("/_calls/sign_out", "").status() == 204
  (manager, _) = invited("manager-{name}", :manager)
  (leaver, leaver_id) = invited("left-{name}", :manager)
  Customer {
    people: [user],
    staff: [copy admin, copy manager],
    staff_only: ["/_calls/people/*"],
    refused: [(signed_out, "/_calls/account/me"), (manager, only_for_admins)],
    leavers: [(leaver, admin.new_call(Server.people.set_disabled(leaver_id, true)))],
  }
}

const only_for_admins = """
  /_calls/people/* except /_calls/people/list /_calls/people/invite /_calls/people/withdraw
  /_calls/people/set_disabled
  """

// These play a scene twice, changing only a secret, and fail if any route then sends an outsider
// something different.
test "nobody outside its team can tell that a release exists" with scenarios {
  set_time_limit(5m)
  two_worlds.run(play, worlds => {
    (mia, max, sam) = (invited("Mia", :manager).0, invited("Max", :manager).0, joined("sam"))
    _ = worlds.secretly(owner: mia, outsiders: [max, sam, anonymous()], () => {
      mia.post_call(Server.releases.start(Details { name: "Skunkworks" }))
    })
  })
}

test "someone who has left the team can't tell whether a check has since failed" with scenarios {
  set_time_limit(5m)
  two_worlds.run(play, worlds => {
    shop = shop_with_three_checks()
    for _ in 0..2 { shop.enter_candidate("") }
    shop.pass([checkout], 1)
    (seen, cart) = (shop.seen(checkout), shop.area_ids("Cart")[0])
    shop.mia.send(Server.team.remove(shop.id, shop.tom_id))
    _ = worlds.secretly_either(
      owner: shop.mia,
      outsiders: [shop.tom],
      () => shop.mia.post_call(Server.results.record(shop.id, checkout, 1, :pass)),
      () => shop.mia.post_call(Server.results.record(shop.id, checkout, 1, :failure, "Leaks")),
    )

    // The test can't guess these calls' arguments.
    _ = shop.tom.post_call(Server.checks.set_dropped(shop.id, checkout, seen, true))
    _ = shop.tom.post_call(Server.candidates.add_missed_area(shop.id, 2, cart))
  })
}

test "only a manager can tell what someone's email address is" with scenarios {
  set_time_limit(5m)
  two_worlds.run(play, worlds => {
    (admin, (bo, _)) = (signed_in("admin"), invited("bo"))
    _ = worlds.secretly_either(
      owner: admin,
      outsiders: [bo, anonymous()],
      () => admin.post_call(Server.people.invite("Ann", "ann@example.com", :tester)),
      () => admin.post_call(Server.people.invite("Ann", "amy@example.com", :tester)),
    )
  })
}
