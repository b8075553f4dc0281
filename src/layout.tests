// These depend on where things are on the screen, so they run in Chromium.
import calls { Edit }
import test_tabs { BrowserTab, css, role }
import server/scenarios { wait }
import ./account
import ./areas
import ./candidates
import ./main { play }
import ./releases { Details }
import ./shop { empty_shop, shop_with_three_checks, shop_with_untested_checkout }

with scenarios, test_tabs

fn click_beside_dialog(tab: BrowserTab) {
  tab.point_at(css("dialog"), -20.0, 20.0)
  tab.pointer_down()
  tab.pointer_up()
}

test "a click beside the dialog doesn't throw away a failure's note" {
  play(() => {
    shop = shop_with_three_checks()
    shop.enter_candidate("")
    tab = shop.open(shop.tom)
    tab.click("Fail: Refunds")
    tab.type("What went wrong?", "It refunds twice.")
    click_beside_dialog(tab)
    expect tab.count(css("dialog")) == 1
    tab.click("Fail on RC1")
    expect tab.is_visible("It refunds twice.") and tab.is_visible("Tom failed it on RC1.")
  })
}

test "a long address in a check's title doesn't push the history off a phone" {
  play(() => {
    shop = shop_with_three_checks()
    shop.add_check("Open https://shop.example.com/checkout/payment/confirmation/receipt", "Cart")
    shop.enter_candidate("")
    tab = shop.open(shop.tom, "/history")
    tab.resize(390, 800)
    column = tab.bounding_box(css("th", text: "RC1"))
    expect column.x + column.width <= 390.0
  })
}

test "every screen of a release fits a phone, even if each text is one word of its full length" {
  set_time_limit(2m)
  play(() => {
    (shop, area, note) = (empty_shop(), "a".repeat(30), "n".repeat(2_000))
    renaming = Edit.of(Details { name: "Shop 4.2" }, Details { name: "s".repeat(60) })
    _ = shop.mia.send(Server.releases.update(shop.id, renaming))
    for (person, name) in [(shop.mia, "Mia"), (shop.tom, "Tom")] {
      _ = person.send(Server.account.rename(Edit.of(name, name + "p".repeat(97))))
    }

    _ = shop.mia.send(Server.areas.add(shop.id, area))
    platforms = List.filled_by(each(0, 8), i => "{i}{"W".repeat(29)}").join(" ")
    shop.add_platforms(platforms)
    shop.add_check("c".repeat(120), area, tester_id: shop.tom_id, on: platforms)
    shop.enter_candidate("")
    shop.fail_check(1, 1, note)
    if not platforms.is_empty() { shop.pass([1], 1, on: platforms) }
    shop.fail_check(1, 1, note)
    if not platforms.is_empty() { shop.enter_candidate("", narrowed: ["{area} {platforms}"]) }
    previous = shop.mia.send(Server.candidates.list(shop.id)).size
    _ = shop.mia.send(
      Server.candidates.enter(shop.id, previous, shop.area_ids(area), "b".repeat(24), note)
    )

    tab = shop.open(shop.mia, "/history")
    tab.resize(390, 800)
    expect tab.bounding_box(css("th", text: "RC1")).x < 300.0
    screens = ["", "/checks/1", "/history", "/candidates", "/activity", "/setup"]
    too_wide = (screens.map(it => "/releases/{shop.id}{it}") + ["/"]).filter(address => {
      tab.visit(address)
      tab.overflows_horizontally(css("html"))
    })

    expect too_wide.is_empty()

    tab.visit("/releases/{shop.id}/checks/1")
    tab.click("Edit")
    expect not tab.overflows_horizontally(css("dialog"))
    tab.click("Cancel")
    tab.click("New candidate")
    tab.click(role(:checkbox, area))
    expect not tab.overflows_horizontally(css("dialog"))
    tab.click("Cancel")
    tab.visit("/releases/{shop.id}")
    tab.click(
      css(
        ".check-row .result-buttons button[aria-label^='Fail{if platforms.is_empty() { "" } else { " for 0" }}']"
      )
    )
    expect not tab.overflows_horizontally(css("dialog"))
  })
}

test "on a phone, Pass's question opens at the failure, however long the rest is" {
  play(() => {
    (shop, una) = shop_with_untested_checkout()
    tab = shop.open(shop.tom, "/checks/1")
    tab.resize(390, 800)
    shop.edit_check(1, it => {
      (it.title, it.steps) = ("c".repeat(120), "Pay by gift card.\n".repeat(60))
    })

    shop.fail_check(1, 1, "n".repeat(300), by: una)
    wait(5s)
    tab.click("Pass on RC1")
    note = tab.bounding_box(css("dialog .note"))
    expect note.y > 0.0 and note.y + note.height < 800.0
    expect not tab.overflows_horizontally(css("dialog"))
    tab.press("enter")
    expect shop.status(1) == :failed
    for key in ["tab", "tab", "enter"] { tab.press(key) }
    expect shop.status(1) == :passed
  })
}

test "a long checklist of platforms draws only the rows near the screen, and a search reaches the rest" {
  set_time_limit(2m)
  play(() => {
    shop = shop_with_three_checks()
    shop.add_platforms("A B C D E F G H")
    for number in 4..=40 {
      shop.add_check("Check {number}", "Cart", on: "A B C D E F G H")
    }

    shop.enter_candidate("")
    tab = shop.open(shop.tom)
    tab.resize(390, 800)
    expect tab.bounding_box(css(".checks")).height > 8_000.0
    expect 0 < tab.count(css(".check-row")) < 40
    tab.type("Search checks", "40")
    tab.click("Pass on RC1 for H: Check 40")
    expect shop.statuses(40).last() == :passed
  })
}
