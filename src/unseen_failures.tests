// A pass only clears the failures that had reached its tester's screen when he pressed it.
import test_tabs { css }
import server/scenarios { wait }
import ./main { play, race }
import ./results { Shown }
import ./shipping
import ./shop { checkout, shop_with_passed_checkout }

with scenarios

test "a failure that overtakes a pass stands, until its tester has seen it and passes again"
    with test_tabs {
  play(() => {
    shop = shop_with_passed_checkout()
    shop.enter_candidate("Cart")
    (screen, button) = each(("", "Pass on RC2: Checkout"), ("/checks/1", "Pass on RC2"))
    tab = shop.open(shop.tom, screen)
    tab.set_network(each(:offline, :late_request(5s)))
    tab.click(button)
    shop.fail_check(checkout, 2, "Total is wrong", by: shop.mia)
    tab.set_network(:ok)
    wait(10s)
    past = shop.tom.send(Server.results.list(shop.id, checkout))
    expect past.map(it => it.outcome) == [:pass, :failure, :pass]
    expect shop.status(checkout) == :failed
    expect tab.is_visible("Total is wrong")
    expect tab.has_text(
      css(".toasts"),
      "on RC2, but Mia's failure stands, since it hadn't reached your screen.",
    )
    expect shop.mia.send(Server.shipping.ship(shop.id, 2)) fails e and e.kind is :invalid

    tab.click(button)
    tab.click("Confirm pass")
    expect shop.status(checkout) == :passed
    expect tab.is_visible(
      "Tom passed it on RC2. Mia failed it on RC2, and that was cleared without a fix."
    )
  })
}

test "a row shows every failure that its Pass button would clear" with test_tabs {
  play(() => {
    shop = shop_with_passed_checkout()
    shop.fail_check(checkout, 1, "Long since cleared")
    shop.pass([checkout], 1)
    shop.fail_check(checkout, 1, "Total is wrong", by: shop.mia)
    shop.fail_check(checkout, 1, "No receipt")
    tab = shop.open(shop.tom)
    expect tab.texts(css(".note")) == ["No receipt", "Total is wrong"]
    expect tab.texts(css(".reason")) == ["Tom failed it on RC1.", "Mia failed it on RC1."]
    tab.click("Pass on RC1: Checkout")
    expect tab.texts(css("dialog .note")) == ["Total is wrong"]
    tab.click("Confirm pass")
    expect shop.status(checkout) == :passed
  })
}

test "a pass clears the failure that it saw, and not the one that came after" {
  play(() => {
    shop = shop_with_passed_checkout()
    shop.fail_check(checkout, 1, "No receipt")
    late = Server.results.record(shop.id, checkout, 1, :pass, "", shop.shown(checkout))
    shop.fail_check(checkout, 1, "Total is wrong", by: shop.mia)
    expect shop.tom.send(late).reason.note == "Total is wrong"
    expect shop.entry(checkout).verdicts[0].reasons.map(it => it.note) == ["Total is wrong"]
  })
}

test "when a pass races a failure, the failure stands whichever is saved first" {
  play(() => {
    shop = shop_with_passed_checkout()
    passing = Server.results.record(shop.id, checkout, 1, :pass, "", shop.shown(checkout))
    failing = Server.results.record(shop.id, checkout, 1, :failure, "Total is wrong")
    (first, gap) = (each(0, 1), each(0ms, 1ms, 20ms))
    simulate(only: [], () => {
      _ = race(2, first, gap, i => if i == 0 {
        shop.tom.send(passing)
      } else {
        shop.mia.send(failing)
      })
    })

    expect shop.status(checkout) == :failed
  })
}

test "a call can't say that its screen had results or edits that are still to come" {
  play(() => {
    shop = shop_with_passed_checkout()
    ahead = each(Shown { result_count: 2 }, Shown { revision: 1 })
    expect shop.tom.send(Server.results.record(shop.id, checkout, 1, :pass, "", ahead)) fails e
      and e.message.starts_with("Your screen doesn't match")
  })
}
