// Pass asks first, if it would vouch for something that its tester may not have seen.
import test_tabs { BrowserTab, css }
import server/scenarios { TestClient, wait }
import ./main { play }
import ./results { Shown }
import ./shop { Shop, checkout, untested_shop }

with scenarios, test_tabs

fn is_asking(tab: BrowserTab) -> Bool { tab.count(css("dialog")) > 0 }

// Fails Checkout, and waits until every tab has heard.
fn fail_as(tester: TestClient, shop: Shop, note: Str, on: Str = "", candidate: Int = 1) {
  platform = shop.platform_ids(on).first()
  _ = tester.send(
    Server.results.record(shop.id, checkout, candidate, :failure, note, Shown {}, platform)
  )
  wait(5s)
}

test "a pass that would clear Una's failure shows it first, and cancelling keeps the note" {
  play(() => {
    (shop, una) = untested_shop()
    shop.set_platforms(checkout, "iOS Android")
    tab = shop.open(shop.tom, "/checks/1")
    tab.type("Note for iOS", "Fine")
    fail_as(una, shop, "Charged twice", on: "iOS")
    tab.click("Pass on RC1 for Android")
    expect not is_asking(tab) and shop.statuses(checkout) == [:failed, :passed]

    tab.click("Pass on RC1 for iOS")
    expect shop.statuses(checkout) == [:failed, :passed]
    expect tab.texts(css("dialog li p")) == ["Una failed it on RC1.", "Charged twice"]
    if each(true, false) { tab.click("Cancel") } else { tab.press("escape") }
    expect shop.entry(checkout).result_count == 2 and tab.value("Note for iOS") == "Fine"

    tab.click("Pass on RC1 for iOS")
    tab.click("Confirm pass")
    verdict = copy shop.entry(checkout).verdicts[0]
    expect (verdict.status, verdict.note) == (:passed, "Fine") and tab.value("Note for iOS") == ""
  })
}

test "one press clears a tester's own failure" {
  play(() => {
    (shop, _) = untested_shop()
    (screen, button) = each(("", "Pass on RC1: Checkout"), ("/checks/1", "Pass on RC1"))
    tab = shop.open(shop.tom, screen)
    fail_as(shop.tom, shop, "Charged twice")
    tab.click(button)
    expect not is_asking(tab) and shop.status(checkout) == :passed
  })
}

test "his answer doesn't cover a failure that arrives while he's being asked" {
  play(() => {
    (shop, una) = untested_shop()
    fail_as(una, shop, "Charged twice")
    (screen, button) = each(("", "Pass on RC1: Checkout"), ("/checks/1", "Pass on RC1"))
    tab = shop.open(shop.tom, screen)
    tab.click(button)
    fail_as(shop.mia, shop, "No receipt")
    expect tab.texts(css("dialog .note")) == ["Charged twice"]
    tab.click("Confirm pass")
    expect tab.has_text(css(".toasts"), "You passed “Checkout” on RC1, but Mia's failure stands")
    expect shop.entry(checkout).result_count == 3 and shop.status(checkout) == :failed

    tab.click(button)
    expect tab.texts(css("dialog li p")) == ["Mia failed it on RC1.", "No receipt"]
  })
}
