// These depend on where things are on the screen, so they run in Chromium.
import test_tabs { BrowserTab, css }
import server/scenarios
import ./main { play }
import ./shop { planned_shop }

with scenarios, test_tabs

fn click_beside_dialog(tab: BrowserTab) {
  tab.point_at(css("dialog"), -20.0, 20.0)
  tab.pointer_down()
  tab.pointer_up()
}

test "a click beside the dialog doesn't throw away a failure's note" {
  play(() => {
    shop = planned_shop()
    shop.enter_candidate("")
    tab = shop.open(shop.tom)
    tab.click("Fail: Refunds")
    tab.type("What went wrong?", "It refunds twice.")
    click_beside_dialog(tab)
    expect tab.count(css("dialog")) == 1
    tab.click("Fail on RC1")
    expect tab.is_visible("It refunds twice.") and tab.is_visible("Tom failed it on RC1.")
  })
}

test "a long address in a check's title doesn't push the history off a phone" {
  play(() => {
    shop = planned_shop()
    shop.add_check("Open https://shop.example.com/checkout/payment/confirmation/receipt", "Cart")
    shop.enter_candidate("")
    tab = shop.open(shop.tom, "/history")
    tab.resize(390, 800)
    expect tab.bounding_box(css("th", text: "RC1")).x < 300.0
  })
}
