// What someone did stays under the name that they had at the time.
import test_tabs { css }
import server/scenarios
import ./account { set_own_name }
import ./activity
import ./checklist
import ./main { play }
import ./results
import ./shipping
import ./shop {
  Shop, checkout, filters, refunds, shop_with_passed_checkout, shop_with_three_checks,
}

with scenarios

test "a shipped release still credits Tom once he's Thomas" with test_tabs {
  play(() => {
    shop = shop_with_passed_checkout()
    shop.mia.send(Server.shipping.ship(shop.id, 1))
    set_own_name(shop.tom, "Thomas")
    expect shop.open(shop.mia).texts(css(".reason")) == ["Tom passed it on RC1."]
    expect shop.mia.send(Server.results.list(shop.id, checkout)).map(it => it.tester) == ["Tom"]
    expect shop.open(shop.mia, "/activity").is_visible("Tom passed “Checkout” on RC1.")
  })
}

// Returns all that the release says about who did what.
fn credits(shop: Shop) -> List<Text> {
  var lines =
    shop.mia.send(Server.activity.list(shop.id, none)).lines.map(it => "{it.person} {it.deed}")
  for entry in shop.mia.send(Server.checklist.list(shop.id)) {
    lines += entry.verdicts.flat_map(it => it.reasons).map(it => it.text)
    lines += shop.mia.send(Server.results.list(shop.id, entry.number)).map(it => it.tester)
  }

  lines
}

test "no rename changes who is said to have done anything, however a check stands" {
  play(() => {
    shop = shop_with_three_checks()
    shop.add_check("Coupons", "Cart")
    for candidate in 1..=3 {
      shop.enter_candidate(if candidate == 1 { "" } else { "Search" })
      for number in [checkout, refunds, refunds, 4] { shop.fail_check(number, candidate) }
      shop.pass([checkout], candidate)
      shop.pass([filters], 1)
      shop.edit_check(4, it => { it.steps = "Use coupon {candidate}." })

      before = credits(shop)
      set_own_name(shop.tom, "Tom {candidate}")
      set_own_name(shop.mia, "Mia {candidate}")
      expect credits(shop) == before
    }

    expect shop.reasons()[3] == "Reopened by Mia 2's edit. Tom 2 failed it on RC3."
  })
}
