// What editing a check does to its results.
import test_tabs { css, role }
import server/scenarios { becomes_true, wait }
import ./main { play }
import ./releases { Details }
import ./results
import ./shipping
import ./shop { Shop, checkout, shop_with_passed_checkout, shop_with_three_checks }

with scenarios

test "taking a changed area off a check doesn't bring its pass back" {
  play(() => {
    shop = shop_with_passed_checkout()
    shop.enter_candidate("Payments")
    shop.edit_check(checkout, it => { it.areas = shop.area_ids("Cart") })
    expect shop.status(checkout) == :reopened
    expect shop.mia.send(Server.shipping.ship(shop.id, 2)) fails e and e.kind is :invalid
  })
}

test "adding an area doesn't hide a late failure behind a pass, and nor does taking it off again" {
  play(() => {
    shop = shop_with_passed_checkout()
    shop.enter_candidate("Search")
    shop.pass([checkout], 2)
    shop.fail_check(checkout, 1)
    expect shop.status(checkout) == :failed
    for covered in ["Cart Payments Search", "Cart Payments"] {
      shop.edit_check(checkout, it => { it.areas = shop.area_ids(covered) })
      expect shop.status(checkout) == :reopened
      expect shop.mia.send(Server.shipping.ship(shop.id, 2)) fails e and e.kind is :invalid
    }
  })
}

test "a check with new steps loses its pass, even if it's dropped and restored" {
  play(() => {
    shop = shop_with_passed_checkout()
    shop.edit_check(checkout, it => { it.steps = "Pay with a gift card." })
    expect shop.status(checkout) == :reopened
    for is_dropped in [true, false] { shop.set_dropped(checkout, is_dropped) }
    expect shop.status(checkout) == :reopened
  })
}

test "“Wording only” doesn't excuse new areas, which need a pass on the newest candidate"
    with test_tabs {
  play(() => {
    shop = shop_with_passed_checkout()
    shop.enter_candidate("Payments")
    mias = shop.open(shop.mia, "/checks/{checkout}")
    mias.click("Edit")
    mias.click(role(:checkbox, "Payments"))
    mias.click("Wording only")
    mias.click("Save")
    expect mias.is_visible("Reopened by Mia's edit. Tom passed it on RC1.")

    toms = shop.open(shop.tom)
    toms.type("You're testing", "RC1")
    toms.click("Pass on RC1: Checkout")
    expect toms.has_text(
      css(".toasts"),
      "doesn't count, since Mia's edit calls for a pass on RC2 or later.",
    )
    expect toms.texts(css(".tally li")) == ["Needs repeating: 1"]
    toms.click("Switch to RC2")
    toms.click("Pass on RC2: Checkout")
    expect toms.is_visible("Tom passed it on RC2.")

    mias.visit("/releases/{shop.id}")
    warning = "Changed, but not covered by any check: Payments."
    expect mias.has_text(css(".readiness"), warning)
    mias.click("Ship RC2")
    expect mias.has_text(css("dialog"), warning)
    mias.click("Ship it")
    expect mias.is_visible("RC2 shipped on Mar 1, 2027")
  })
}

test "new wording or a new tester keeps a pass, and new steps outdate it" with test_tabs {
  play(() => {
    shop = shop_with_passed_checkout()
    tab = shop.open(shop.mia, "/checks/{checkout}")
    tab.click("Edit")
    tab.type("What must work", "Check out")
    tab.click("Wording only")
    tab.click("Save")
    tab.click("Edit")
    expect not tab.is_checked("Wording only")
    tab.type("Tester", "Tom")
    tab.click("Save")
    expect tab.is_visible("Pass stands")

    tab.click("Edit")
    tab.click("Wording only")
    wait(2s)
    if each(false, true) { tab.reload() } else { tab.click("Cancel") }
    tab.click("Edit")
    tab.type("How to test it (optional)", "Pay with a gift card.")
    tab.click("Save")
    expect tab.is_visible("Needs repeating")
    expect tab.texts(css(".outdated")) == ["No longer counts, since Mia has edited the check."]
    shop.enter_candidate("Search")
    expect shop.reasons() == ["Reopened by Mia's edit. Tom passed it on RC1."]
    expect shop.tom.open_tab("/").is_visible("1 for you")
    expect shop.open(shop.tom, "/activity").texts(css(".activity p"))[1..4] == [
      "Mia changed how to test “Check out”.",
      "Mia assigned “Check out” to Tom.",
      "Mia reworded “Checkout” as “Check out” (wording only).",
    ]
  })
}

test "a pass that an edit overtakes is kept, but has to be repeated" with test_tabs {
  play(() => {
    shop = shop_with_passed_checkout()
    shop.enter_candidate("Cart")
    (screen, button) = each(("", "Pass on RC2: Checkout"), ("/checks/1", "Pass on RC2"))
    tab = shop.open(shop.tom, screen)
    tab.set_network(each(:offline, :late_request(5s)))
    tab.click(button)
    shop.edit_check(checkout, it => { it.steps = "Pay with a gift card." })
    tab.set_network(:ok)
    told = "You passed “Checkout” on RC2, but that doesn't count, since Mia has edited the check."
    expect becomes_true(10s, () => tab.has_text(css("body"), told))
    past = shop.tom.send(Server.results.list(shop.id, checkout))
    expect past.map(it => it.candidate) == ["RC2", "RC1"]
    expect shop.reasons() == ["Reopened by Mia's edit. Tom passed it on RC2."]

    wait(10s)
    tab.click(button)
    tab.click("Confirm pass")
    expect shop.status(checkout) == :passed
  })
}

test "a tester is told that his pass missed an edit, even if another pass stands" {
  play(() => {
    shop = shop_with_passed_checkout()
    late = Server.results.record(shop.id, checkout, 1, :pass, "Late.", shop.shown(checkout))
    shop.edit_check(checkout, it => { it.title = "Guest checkout" })
    shop.pass([checkout], 1)
    receipt = shop.tom.send(late)
    expect receipt.caveats == ["that doesn't count, since Mia has edited the check"]
    expect receipt.status == :passed and receipt.reason.note == ""
  })
}

test "an untested check stays untested, and a failure that an edit outdated isn't called cleared" {
  play(() => {
    shop = shop_with_three_checks()
    shop.edit_check(checkout, it => { it.steps = "Buy a hat." })
    expect shop.status(checkout) == :untested
    shop.enter_candidate("")
    shop.fail_check(checkout, 1)
    expect shop.status(checkout) == :failed
    shop.edit_check(checkout, it => { it.steps = "Buy a coat." })
    expect shop.reasons()[0] == "Reopened by Mia's edit. Tom failed it on RC1."
    shop.pass([checkout], 1)
    expect shop.reasons()[0] == "Tom passed it on RC1."
  })
}

test "the history shows each edit from the candidate that was then the newest" with test_tabs {
  play(() => {
    shop = shop_with_passed_checkout()
    for _ in 2..=3 { shop.enter_candidate("Search") }
    shop.edit_check(checkout, it => { it.steps = "Buy a hat." })
    for _ in 4..=6 { shop.enter_candidate("") }
    shop.pass([checkout], 5)
    shop.edit_check(checkout, it => { it.steps = "Buy a coat." })
    shop.pass([checkout], 6)
    expect shop.open(shop.tom, "/history").texts(css(".step .sr-only")) == [
      "Passed",
      "Pass carried forward",
      "Reopened",
      "Still to repeat",
      "Passed",
      "Reopened, then passed",
    ]

    expect shop.open(shop.tom, "/candidates").count(css(".facts a")) == 0
  })
}

test "a candidate that changes an edited check is named on its row, as the preview said"
    with test_tabs {
  play(() => {
    shop = shop_with_passed_checkout()
    shop.edit_check(checkout, it => { it.steps = "Buy a hat." })
    tab = shop.open(shop.mia)
    tab.click("New candidate")
    expect tab.is_visible("This reopens no checks, and no passes carry forward.")
    tab.click(role(:checkbox, "Cart"))
    expect tab.is_visible("This reopens 1 check, and no passes carry forward.")
    tab.click("Enter candidate")
    expect tab.is_visible("Reopened by RC2, which changed Cart. Tom passed it on RC1.")
  })
}

test "a copy of an edited check can pass on its own release's first candidate" {
  play(() => {
    shop = shop_with_passed_checkout()
    shop.enter_candidate("")
    shop.edit_check(checkout, it => { it.steps = "Buy a hat." })
    id = shop.mia.send(Server.releases.start(Details { name: "Shop 4.3" }, shop.id))
    next = Shop { ..shop, id }
    next.enter_candidate("")
    next.pass([checkout], 1)
    expect next.status(checkout) == :passed
  })
}
