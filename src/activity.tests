import calls { Edit }
import test_tabs { css }
import server/scenarios { wait }
import ./candidates
import ./checks { CheckDetails }
import ./main { play }
import ./shipping
import ./shop { Shop, checkout, filters, shop_with_three_checks, refunds }
import ./team

with scenarios

test "the team can see that a check was narrowed or dropped before shipping" with test_tabs {
  play(() => {
    shop = shop_with_three_checks()
    shop.enter_candidate("")
    shop.pass([checkout, refunds], 1)
    shop.enter_candidate("Cart")
    shop.mia.send(Server.candidates.add_missed_area(shop.id, 2, shop.area_ids("Search")[0]))
    shop.fail_check(filters, 2)
    wide = shop.entry(checkout).details
    narrow = CheckDetails { ..wide, areas: shop.area_ids("Payments"), tester_id: none }
    _ = shop.mia.send(Server.checks.update(shop.id, checkout, Edit.of(wide, narrow)))
    shop.pass([checkout], 2)
    shop.set_dropped(filters, true)
    shop.mia.send(Server.shipping.ship(shop.id, 2))

    expect shop.open(shop.tom, "/activity").texts(css(".activity p"))[..9] == [
      "Mia shipped RC2.",
      "Mia dropped “Filters”.",
      "Tom passed “Checkout” on RC2.",
      "Mia assigned “Checkout” to anyone.",
      "Mia changed what “Checkout” covers from Cart and Payments to Payments.",
      "Tom failed “Filters” on RC2.",
      "Mia added Search to what RC2 changed.",
      "Mia entered RC2, which changed Cart.",
      "Tom passed “Refunds” on RC1.",
    ]
  })
}

test "the second page starts where the first one ends" with test_tabs {
  play(() => {
    shop = shop_with_three_checks()
    for number in 1..=44 { shop.add_check("Check {number}", "Cart") }
    tab = shop.open(shop.tom, "/activity")
    expect tab.texts(css(".activity p")).last() == "Mia added the area Cart."
    tab.click("Older")
    expect tab.texts(css(".activity p")) == ["Mia put Tom on the team.", "Mia started the release."]
  })
}

test "the activity says exactly when each thing was done, with no need to hover" with test_tabs {
  play(() => {
    shop = shop_with_three_checks()
    wait(90m)
    shop.enter_candidate("")
    wait(72h)
    times = shop.open(shop.tom, "/activity").texts(css(".activity time"))
    expect times[0].starts_with("Mar 1, 2027, 10:30") and times[1].starts_with("Mar 1, 2027, 9:00")
  })
}

test "rewording a check whose tester has left isn't logged as reassigning it" {
  play(() => {
    shop = shop_with_three_checks()
    shop.mia.send(Server.team.remove(shop.id, shop.tom_id))
    was = shop.entry(checkout).details
    change = Edit.of(was, CheckDetails { ..was, title: "Paying" })
    _ = shop.mia.send(Server.checks.update(shop.id, checkout, change))
    expect deeds(shop)[..2] == ["reworded “Checkout” as “Paying”", "took Tom off the team"]
  })
}

test "an edit logs a line for each part of the form that was changed, and no other" {
  set_time_limit(2m)
  play(() => {
    shop = shop_with_three_checks()
    if each(false, true) { shop.mia.send(Server.team.remove(shop.id, shop.tom_id)) }
    (was, earlier) = (shop.entry(checkout).details, deeds(shop).size)
    var now = copy was, expected = List<Text>()
    if each(false, true) {
      now.title = "Paying"
      expected.push("reworded “Checkout” as “Paying”")
    }

    if each(false, true) {
      now.steps = "Buy a hat."
      expected.push("changed how to test “{now.title}”")
    }

    if each(false, true) {
      now.areas = shop.area_ids("Search")
      expected.push("changed what “{now.title}” covers from Cart and Payments to Search")
    }

    if each(false, true) {
      now.tester_id = shop.mia.send(Server.team.list(shop.id))[0].id
      expected.push("assigned “{now.title}” to Mia")
    }

    expect shop.mia.send(Server.checks.update(shop.id, checkout, Edit.of(was, now))) == now
    expect deeds(shop).reversed()[earlier..] == expected
  })
}

fn deeds(shop: Shop) -> List<Text> {
  shop.mia.send(Server.activity.list(shop.id, none)).lines.map(line => line.deed)
}
