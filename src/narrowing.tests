// Ticks that say that an area changed on just some platforms.
import test_tabs { css, in_row, role }
import server/scenarios
import ./areas
import ./candidates
import ./main { play }
import ./platforms
import ./shipping
import ./shop { checkout, mobile_shop, receipt }

with scenarios

test "a fix for iOS reopens iOS, and the checks that have no platforms" with test_tabs {
  play(() => {
    shop = mobile_shop()
    tab = shop.open(shop.mia)
    tab.click("New candidate")
    for name in ["Cart", "Cart on Web", "Cart", "Payments", "Payments on iOS"] {
      tab.click(role(:checkbox, name))
    }

    expect tab.is_visible("This reopens 2 checks, and 1 pass carries forward.")
    expect tab.texts(css(".preview li")) == ["Checkout on iOS", "Receipt"]
    tab.click("Enter candidate")
    expect tab.texts(css(".whats-new .badge")) == ["Payments (iOS)"]
    reopened = "Reopened by RC2, which changed Payments. Tom passed it on RC1."
    reasons: List<Text> = [
      reopened,
      "Tom passed it on RC1, and its areas haven't changed on Android since.",
      reopened,
    ]
    expect shop.reasons() == reasons
    tab.click("History")
    expect tab.texts(in_row("Checkout on Android", css(".sr-only")))
      == ["Passed", "Pass carried forward"]
    tab.click("Candidates")
    expect tab.texts(css(".facts a")) == ["Checkout on iOS", "Receipt"]
    tab.click("Activity")
    expect tab.texts(css(".activity p"))[0] == "Mia entered RC2, which changed Payments (iOS)."

    shop.pass([checkout], 1, on: "iOS")
    tab.visit("/releases/{shop.id}/checks/{checkout}")
    expect tab.texts(css(".results strong"))[0] == "Passed on RC1 for iOS"
    expect tab.count(css(".outdated", text: "No longer counts, since RC2 changed Payments.")) == 2
    expect shop.reasons() == reasons
    shop.pass([receipt], 2)
    shop.pass([checkout], 2, on: "iOS")
    shop.mia.send(Server.shipping.ship(shop.id, 2))
  })
}

test "a platform that's named later is reached by a plain tick, but not by one that named all the rest" {
  play(() => {
    shop = mobile_shop()
    is_narrowed = each(false, true)
    if is_narrowed {
      shop.enter_candidate("", narrowed: ["Cart iOS Android Web"])
    } else {
      shop.enter_candidate("Cart")
    }

    shop.add_platforms("TV")
    shop.add_check("Basket", "Cart", on: "TV")
    shop.pass([3], 1, on: "TV")
    expect shop.status(3) == if is_narrowed { :passed } else { :reopened }
  })
}

test "a tick is narrowed just once, to at least one of the release's platforms" {
  play(() => {
    shop = mobile_shop()
    cart = shop.area_ids("Cart")[0]
    for (platforms, status) in [
      ("", 400),
      (`"nowhere"`, 400),
      (`"` + shop.platform_ids("iOS")[0] + `"`, 200),
    ] {
      body = `{"release_id":"`
        + shop.id
        + `","previous":1,"changed":[],"name":"RC2","narrowed":[{"area_id":"`
        + cart
        + `","platforms":[`
        + platforms
        + `]}]}`
      expect shop.mia.with_header("idempotency-key", "try-{platforms.size}")
          .post("/_calls/candidates/enter", body)
          .status()
        == status
    }

    expect shop.enter_candidate("Cart", narrowed: ["Cart iOS"]) fails e and e.kind is :invalid
    expect shop.enter_candidate("", narrowed: ["Cart iOS", "Cart Web"]) fails e
      and e.kind is :invalid
  })
}

test "an area or a platform that only a narrowed tick names can't be removed" {
  play(() => {
    shop = mobile_shop()
    mail = shop.mia.send(Server.areas.add(shop.id, "Mail"))
    shop.enter_candidate("", narrowed: ["Mail Web"])
    expect shop.mia.send(Server.areas.remove(shop.id, mail)) fails e and e.kind is :invalid
    removing = Server.platforms.remove(shop.id, shop.platform_ids("Web")[0])
    expect shop.mia.send(removing) fails e and e.kind is :invalid
  })
}

test "a tick that's widened reopens just the platform that it gains" with test_tabs {
  play(() => {
    shop = mobile_shop()
    shop.enter_candidate("", narrowed: ["Cart iOS", "Payments Web"])
    expect shop.statuses(checkout) == [:reopened, :passed] and shop.status(receipt) == :reopened
    expect shop.reasons()[0] == "Reopened by RC2, which changed Cart. Tom passed it on RC1."
    expect shop.open(shop.mia).count(css(".readiness .alert")) == 0
    shop.pass([receipt], 2)
    shop.pass([checkout], 2, on: "iOS")

    tab = shop.open(shop.mia, "/candidates")
    tab.click("Widen a tick on RC2")
    tab.click("Cart")
    expect not tab.is_visible("On iOS")
    (choice, ticked, told) = each(
      ("On Android", "Cart (iOS and Android)", "Mia added Cart on Android to what RC2 changed."),
      ("On every platform", "Cart", "Mia added Cart on every platform to what RC2 changed."),
    )
    tab.click(choice)
    tab.click("Tick it")
    expect tab.texts(css(".facts .badge")) == [ticked, "Payments (Web)"]
    expect shop.statuses(checkout) == [:passed, :reopened] and shop.is_refused_shipping(2)
    expect shop.reasons()[1] == "Reopened by RC2, which changed Cart. Tom passed it on RC1."
    tab.click("Activity")
    expect tab.texts(css(".activity p"))[0] == told
  })
}

test "a missed area can be added on one platform, and nothing narrows a tick" with test_tabs {
  play(() => {
    shop = mobile_shop()
    shop.enter_candidate("")
    tab = shop.open(shop.mia, "/candidates")
    for target in ["Add a missed area to RC2", "Cart", "On Android", "Tick it"] {
      tab.click(target)
    }

    expect shop.statuses(checkout) == [:passed, :reopened]

    cart = shop.area_ids("Cart")[0]
    shop.mia.send(Server.candidates.add_missed_area(shop.id, 2, cart))
    shop.mia.send(Server.candidates.add_missed_area(shop.id, 2, cart, shop.platform_ids("Web")))
    expect shop.statuses(checkout) == [:reopened, :reopened]
    expect shop.mia.send(Server.candidates.list(shop.id))[0].changed_names == ["Cart"]
  })
}

test "Ship names an area once if nothing covers it, and else on each platform that's left out"
    with test_tabs {
  play(() => {
    shop = mobile_shop()
    shop.add_areas("Mail Help")
    shop.add_check("Manual", "Help", on: "iOS")
    shop.add_check("Basket", "Cart", on: "Web")
    shop.set_dropped(4, true)
    shop.enter_candidate("Cart Payments", narrowed: ["Mail iOS", "Help iOS Android"])
    tab = shop.open(shop.mia)
    expect tab.texts(css(".readiness .alert"))
      == ["Changed, but not covered by any check: Mail, Help on Android, Cart on Web."]
    expect tab.texts(css(".to-go li")) == ["iOS: 2 to go", "Android: 1 to go", "Web: 0 to go"]
  })
}
