// Naming a release's platforms.
import test_tabs { css }
import server/scenarios
import ./main { play }
import ./releases { Details }
import ./shipping
import ./shop { Shop, empty_shop, passed_shop }

with scenarios

test "the manager names and removes platforms, but can't have two of one name" with test_tabs {
  play(() => {
    shop = empty_shop()
    tab = shop.open(shop.mia, "/setup")
    for name in ["iOS", "Android", "Web", " ios "] {
      tab.type("New platform", name)
      tab.click("Add platform")
    }

    expect tab.is_visible("There's already a platform called iOS.")
    tab.click("Remove the platform Android")
    toms = shop.open(shop.tom, "/setup")
    expect toms.texts(css("[aria-label=Platforms] li")) == ["iOS", "Web"]
    expect not toms.is_visible("Add platform")
    expect shop.open(shop.tom, "/activity").texts(css(".activity p"))[..2]
      == ["Mia removed the platform Android.", "Mia added the platform Web."]
  })
}

test "a ninth platform is refused, and so is a tester's" {
  play(() => {
    shop = empty_shop()
    expect shop.tom.send(Server.platforms.add(shop.id, "iOS")) fails e and e.kind is :forbidden
    shop.add_platforms("A B C D E F G H")
    expect shop.add_platforms("I") fails e
      and e.message == "A release can have at most 8 platforms."
  })
}

test "a shipped release's platforms can be copied, but not added to or removed" {
  play(() => {
    shop = passed_shop()
    shop.add_platforms("iOS Web")
    shop.mia.send(Server.shipping.ship(shop.id, 1))
    removing = Server.platforms.remove(shop.id, shop.platform_ids("Web")[0])
    expect shop.mia.send(removing) fails e and e.kind is :forbidden
    expect shop.add_platforms("Android") fails e and e.kind is :forbidden

    id = shop.mia.send(Server.releases.start(Details { name: "Shop 4.3" }, shop.id))
    expect shop.tom.send(Server.releases.one(id)).platforms.map(it => it.name) == ["iOS", "Web"]
  })
}
