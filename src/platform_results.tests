// Results on a check's platforms, and what edits do to them.
import test_tabs { BrowserTab, css, role }
import server/scenarios { wait }
import ./checklist
import ./main { play, race }
import ./platforms
import ./releases { Details }
import ./results { Shown }
import ./shipping
import ./shop { Shop, checkout, mobile_shop, receipt, titles }

with scenarios

fn lines(tab: BrowserTab) -> List<Text> { tab.texts(css(".platform-lines strong")) }

test "a pass on Android doesn't clear a crash on iOS" with test_tabs {
  play(() => {
    shop = mobile_shop()
    mias = shop.open(shop.mia)
    mias.click("Fail for iOS: Checkout")
    mias.type("What went wrong?", "Crashes")
    mias.click("Fail on RC1 for iOS")

    toms = shop.open(shop.tom, "/checks/{checkout}")
    expect toms.texts(css(".platform-lines .note")) == ["Crashes"]
    toms.click("Pass on RC1 for Android")
    expect toms.has_text(css(".toasts"), "You passed “Checkout” on RC1 for Android.")
    expect lines(toms) == ["iOS: Failing", "Android: Pass stands"]
    expect toms.texts(css(".verdict strong")) == ["Failing"]
    expect toms.texts(css(".results strong"))[..2]
      == ["Passed on RC1 for Android", "Failed on RC1 for iOS"]

    toms.visit("/releases/{shop.id}")
    expect toms.texts(css(".tally li")) == ["Pass stands: 1", "Failing: 1"]
    expect toms.texts(css(".to-go li")) == ["iOS: 1 to go", "Android: 0 to go", "Web: 0 to go"]
    expect shop.is_refused_shipping(1)
    toms.type("Platform", "Android")
    expect titles(toms, "Pass stands") == ["Checkout", "Receipt"]
      and lines(toms) == ["Android: Pass stands"]
    toms.type("Platform", "Web")
    expect titles(toms) == ["Receipt"]
    toms.type("Platform", "iOS")
    expect titles(toms, "Failing") == ["Checkout"]
    toms.click("Pass on RC1 for iOS: Checkout")
    toms.click("Confirm pass")
    shop.mia.send(Server.shipping.ship(shop.id, 1))
    expect shop.open(shop.tom, "/activity").texts(css(".activity p"))[1]
      == "Tom passed “Checkout” on RC1 for iOS."
  })
}

test "each line lists its own open failures" with test_tabs {
  play(() => {
    shop = mobile_shop()
    shop.fail_check(checkout, 1, "Crashes", on: "iOS")
    shop.fail_check(checkout, 1, "No total")
    shop.fail_check(checkout, 1, "Hangs", on: "Android")
    tab = shop.open(shop.tom, each("", "/checks/{checkout}"))
    expect tab.texts(css(".platform-lines > :first-child .note")) == ["No total", "Crashes"]
    expect tab.texts(css(".platform-lines > :last-child .note")) == ["Hangs", "No total"]
  })
}

test "an added platform needs its own pass, and a pass on its way to another still counts"
    with test_tabs {
  play(() => {
    shop = mobile_shop()
    shop.enter_candidate("Cart")
    expect shop.statuses(checkout) == [:reopened, :reopened] and shop.status(receipt) == :passed
    mias = shop.open(shop.mia)
    expect mias.texts(css(".readiness .alert"))
      == ["Changed, but not covered by any check: Cart on Web."]
    shop.pass([checkout], 2, on: "iOS")
    tab = shop.open(shop.tom)
    tab.set_network(:late_request(5s))
    tab.click("Pass on RC2 for Android: Checkout")
    shop.set_platforms(checkout, "iOS Android Web")
    tab.set_network(:ok)
    wait(10s)
    expect lines(tab) == ["iOS: Pass stands", "Android: Pass stands", "Web: Not tested"]
    expect mias.count(css(".readiness .alert")) == 0
    expect shop.status(checkout) == :untested and shop.is_refused_shipping(2)

    tab.type("You're testing", "RC1")
    tab.click("Pass on RC1 for Web: Checkout")
    expect tab.has_text(css("dialog"), "It must pass on iOS, Android and Web.")
    tab.click("Confirm pass")
    expect tab.has_text(
      css(".toasts"),
      "doesn't count, since Mia's edit calls for a pass on RC2 or later.",
    )
    expect shop.statuses(checkout) == [:passed, :passed, :reopened]
    shop.pass([checkout], 2, on: "Web")
    expect shop.status(checkout) == :passed
  })
}

test "taking a failing platform off reopens the rest, and its late failure never counts"
    with test_tabs {
  play(() => {
    shop = mobile_shop()
    shop.fail_check(checkout, 1, on: "iOS")
    toms = shop.open(shop.tom)
    toms.click("Fail for iOS: Checkout")
    toms.type("What went wrong?", "Still crashes")

    mias = shop.open(shop.mia, "/checks/{checkout}")
    mias.click("Edit")
    for name in ["iOS", "Wording only"] { mias.click(role(:checkbox, name)) }
    mias.click("Save")
    expect lines(mias) == ["Android: Needs repeating"] and shop.is_refused_shipping(1)
    expect mias.is_visible("Reopened by Mia's edit. Tom passed it on RC1.")
    mias.visit("/releases/{shop.id}/setup")
    for name in ["Web", "iOS"] { mias.click("Remove the platform {name}") }
    expect mias.texts(css("[aria-label=Platforms] li > div")) == ["iOS", "Android"]

    shop.pass([checkout], 1, on: "Android")
    wait(5s)
    toms.click("Fail on RC1 for iOS")
    why = "since iOS wasn't one of the check's platforms when it arrived."
    expect toms.has_text(css(".toasts"), "but that doesn't count, {why}")
    expect shop.status(checkout) == :passed

    shop.set_platforms(checkout, "iOS Android")
    toms.visit("/releases/{shop.id}/checks/{checkout}")
    expect lines(toms) == ["iOS: Needs repeating", "Android: Pass stands"]
    expect shop.reasons()[0] == "Reopened by Mia's edit. Tom failed it on RC1."
    expect toms.texts(css(".results strong"))[0] == "Failed on RC1 for iOS"
    edited = "No longer counts, since Mia has edited the check."
    expect toms.texts(css(".outdated")) == ["Doesn't count, {why}", edited, edited, edited]
  })
}

test "once a check has platforms, a late pass counts on none and a late failure on each"
    with test_tabs {
  play(() => {
    shop = mobile_shop()
    passing = Server.results.record(shop.id, receipt, 1, :pass, "", shop.shown(receipt))
    failing = Server.results.record(shop.id, receipt, 1, :failure, "Blank", shop.shown(receipt))
    shop.set_platforms(receipt, "iOS Android")
    tab = shop.open(shop.tom, "/checks/{receipt}")
    expect lines(tab) == ["iOS: Not tested", "Android: Not tested"]
    expect tab.texts(css(".outdated")) == ["No longer counts, since Mia has edited the check."]

    expect shop.tom.send(passing).caveats
      == ["that doesn't count, since it named no platform, and the check had some when it arrived"]
    expect shop.statuses(receipt) == [:untested, :untested]
    expect shop.tom.send(failing).caveats.is_empty()
    wait(5s)
    expect lines(tab) == ["iOS: Failing", "Android: Failing"]
    tab.click("Pass on RC1 for iOS")
    expect lines(tab) == ["iOS: Pass stands", "Android: Failing"]
      and shop.status(receipt) == :failed
  })
}

test "a check that loses its last platform needs repeating, and then counts any failure" {
  play(() => {
    shop = mobile_shop()
    shop.set_platforms(checkout, "")
    shop.pass([checkout], 1, on: "iOS")
    expect shop.reasons()[0] == "Reopened by Mia's edit. Tom passed it on RC1."
    shop.fail_check(checkout, 1, on: "Web")
    expect shop.statuses(checkout) == [:failed]
    shop.pass([checkout], 1)
    expect shop.statuses(checkout) == [:passed]
    removing = Server.platforms.remove(shop.id, shop.platform_ids("Web")[0])
    expect shop.mia.send(removing) fails e and e.message.starts_with("Web can't be removed")
  })
}

test "a copy starts untested on each platform, and its platforms take no result of the original's" {
  play(() => {
    shop = mobile_shop()
    next = Shop {
      ..shop,
      id: shop.mia.send(Server.releases.start(Details { name: "4.3" }, shop.id)),
    }

    entries = shop.tom.send(Server.checklist.list(next.id))
    expect entries.flat_map(it => it.verdicts).map(it => (it.platform?.name else "", it.status))
      == [("iOS", :untested), ("Android", :untested), ("", :untested)]

    foreign = next.platform_ids("iOS")[0]
    recording = Server.results.record(
      shop.id,
      each(checkout, receipt),
      1,
      :failure,
      "Crashes",
      Shown {},
      foreign,
    )
    expect shop.tom.send(recording) fails e and e.message == "This release has no such platform."
  })
}

test "results on two platforms that race an added platform each stay on their own" {
  play(() => {
    shop = mobile_shop()
    shop.enter_candidate("Cart")
    (first, gap) = (each(0..3), each(0ms, 1ms, 20ms))
    simulate(only: [], () => {
      _ = race(3, first, gap, i => match i {
        0 => shop.fail_check(checkout, 2, on: "iOS")
        1 => shop.pass([checkout], 2, on: "Android")
        else => shop.set_platforms(checkout, "iOS Android Web")
      })
    })

    expect shop.statuses(checkout) == [:failed, :passed, :untested]
  })
}

test "a note stays with its platform through a reload" with test_tabs {
  play(() => {
    shop = mobile_shop()
    tab = shop.open(shop.tom, "/checks/{checkout}")
    tab.type("Note for Android", "Hangs")
    wait(2s)
    tab.reload()
    wait(2s)
    expect tab.value("Note for iOS") == "" and tab.value("Note for Android") == "Hangs"
  })
}

test "a check is for its tester while any platform awaits him, though another is failing"
    with test_tabs {
  play(() => {
    shop = mobile_shop()
    shop.edit_check(checkout, it => { it.tester_id = shop.tom_id })
    shop.fail_check(checkout, 1, on: "Android")
    tab = shop.tom.open_tab("/")
    expect not tab.screen().contains("for you")

    // Web is then untested, and iOS needs repeating. The check counts once.
    shop.set_platforms(checkout, "iOS Android Web")
    tab.reload()
    expect tab.is_visible("1 for you")
    shop.enter_candidate("", narrowed: ["Cart iOS"])
    tab.reload()
    expect tab.is_visible("1 for you")

    shop.pass([checkout], 2, on: "Web")
    tab.reload()
    expect tab.is_visible("1 for you") and shop.status(checkout) is :failed
    shop.pass([checkout], 2, on: "iOS")
    tab.reload()
    expect not tab.screen().contains("for you")
  })
}
