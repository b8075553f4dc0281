// Naming a release's platforms.
import test_tabs { css, role }
import server/scenarios { wait }
import ./checks { CheckDetails }
import ./main { play }
import ./releases { Details }
import ./shipping
import ./shop { Shop, checkout, empty_shop, mobile_shop, shop_with_passed_checkout, titles }

with scenarios

test "the manager names and removes platforms" with test_tabs {
  play(() => {
    shop = empty_shop()
    tab = shop.open(shop.mia, "/setup")
    for name in ["iOS", "Android", "Web"] {
      tab.type("New platform", name)
      tab.click("Add platform")
    }

    tab.click("Remove the platform Android")
    toms = shop.open(shop.tom, "/setup")
    expect toms.texts(css("[aria-label=Platforms] li")) == ["iOS", "Web"]
    expect not toms.is_visible("Add platform")
    expect shop.open(shop.tom, "/activity").texts(css(".activity p"))[..2]
      == ["Mia removed the platform Android.", "Mia added the platform Web."]
  })
}

test "a ninth platform is refused, and so is a tester's" {
  play(() => {
    shop = empty_shop()
    expect shop.tom.send(Server.platforms.add(shop.id, "iOS")) fails e and e.kind is :forbidden
    shop.add_platforms("A B C D E F G H")
    expect shop.add_platforms("I") fails e
      and e.message == "A release can have at most 8 platforms."
  })
}

test "a shipped release's platforms can be copied, but not added to or removed" {
  play(() => {
    shop = shop_with_passed_checkout()
    shop.add_platforms("iOS Web")
    shop.mia.send(Server.shipping.ship(shop.id, 1))
    removing = Server.platforms.remove(shop.id, shop.platform_ids("Web")[0])
    expect shop.mia.send(removing) fails e and e.kind is :forbidden
    expect shop.add_platforms("Android") fails e and e.kind is :forbidden

    id = shop.mia.send(Server.releases.start(Details { name: "Shop 4.3" }, shop.id))
    expect shop.tom.send(Server.releases.one(id)).platforms.map(it => it.name) == ["iOS", "Web"]
  })
}

test "the manager ticks a check's platforms, which then can't be removed" with test_tabs {
  play(() => {
    shop = shop_with_passed_checkout()
    shop.add_platforms("iOS Android Web")
    tab = shop.open(shop.mia)
    tab.click("Add check")
    tab.type("What must work", "Sorting")
    for name in ["Search", "Web", "iOS"] { tab.click(role(:checkbox, name)) }
    tab.click("Add to checklist")
    expect shop.entry(2).details.platforms == shop.platform_ids("iOS Web")

    shop.set_dropped(2, true)
    tab.visit("/releases/{shop.id}/setup")
    for name in ["Android", "Web"] { tab.click("Remove the platform {name}") }
    expect tab.has_text(css("body"), "Web can't be removed")
    expect tab.texts(css("[aria-label=Platforms] li > div")) == ["iOS", "Web"]
  })
}

test "a check's first platform costs it its pass, even with “Wording only”" with test_tabs {
  play(() => {
    shop = shop_with_passed_checkout()
    shop.add_platforms("iOS Android")
    tab = shop.open(shop.mia, "/checks/{checkout}")
    tab.click("Edit")
    for name in ["iOS", "Android", "Wording only"] { tab.click(role(:checkbox, name)) }
    tab.click("Save")
    expect shop.mia.send(Server.shipping.ship(shop.id, 1)) fails e and e.kind is :invalid
    expect shop.open(shop.tom, "/activity").texts(css(".activity p"))[0]
      == "Mia changed what “Checkout” must pass on from no platforms to iOS and Android."
  })
}

test "a copy's checks have its own platforms, and can't be given the original's" {
  play(() => {
    shop = shop_with_passed_checkout()
    shop.add_platforms("iOS Android Web")
    shop.set_platforms(checkout, "iOS Web")
    id = shop.mia.send(Server.releases.start(Details { name: "Shop 4.3" }, shop.id))
    next = Shop { ..shop, id }
    expect next.entry(checkout).details.platforms == next.platform_ids("iOS Web")
    lost = CheckDetails { ..next.entry(checkout).details, platforms: shop.platform_ids("iOS") }
    expect shop.mia.send(Server.checks.add(id, lost)) fails e and e.kind is :invalid
  })
}

test "a check's row and its own screen have a line for each platform" with test_tabs {
  play(() => {
    shop = shop_with_passed_checkout()
    shop.add_platforms("iOS Android Web")
    shop.set_platforms(checkout, "iOS Web")
    tab = shop.open(shop.tom, each("", "/checks/{checkout}"))
    expect tab.texts(css(".platform-lines strong")) == ["iOS: Not tested", "Web: Not tested"]
    expect shop.status(checkout) == :untested
  })
}

test "the filter lets go of a platform that's removed" with test_tabs {
  play(() => {
    shop = mobile_shop()
    tab = shop.open(shop.tom)
    tab.type("Platform", "Web")
    shop.mia.send(Server.platforms.remove(shop.id, shop.platform_ids("Web")[0]))
    wait(5s)
    expect titles(tab) == ["Checkout", "Receipt"]
  })
}

test "a release with no platforms mentions them only under Setup" with test_tabs {
  play(() => {
    shop = shop_with_passed_checkout()
    shop.enter_candidate("Cart")
    (screen, clicks) = each(
      ("", "Add check"),
      ("", "New candidate,Cart"),
      ("/checks/1", "Edit"),
      ("/history", ""),
      ("/candidates", "Add a missed area to RC2,Search"),
      ("/activity", "Releases,New release"),
    )
    tab = shop.open(shop.mia, screen)
    for target in clicks.split(',') {
      expect not tab.screen().lower_ascii().contains("platform")
      if not target.is_empty() { tab.click(target) }
    }

    expect not tab.screen().lower_ascii().contains("platform")
  })
}
