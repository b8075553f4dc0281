import test_tabs { css, role }
import server/scenarios { wait }
import ./account { set_own_name }
import ./areas
import ./main { play }
import ./shop {
  Shop, checkout, empty_shop, shop_with_three_checks, shop_with_untested_checkout, refunds, titles,
}
import ./team

test "the manager lists checks, each with at least one area" with scenarios, test_tabs {
  play(() => {
    shop = empty_shop()
    expect shop.open(shop.tom).is_visible("Mia hasn't listed any checks yet.")
    expect shop.open(shop.mia).is_visible("Name the areas")
    shop.add_areas("Cart Search Mail")

    tab = shop.open(shop.mia)
    tab.click("Add check")
    tab.type("What must work", "Receipts")
    tab.click("Add to checklist")
    expect tab.is_visible("Tick at least one area.")
    tab.click(role(:checkbox, "Mail"))
    tab.click(role(:checkbox, "Cart"))
    tab.type("Tester", "Tom")
    tab.click("Add to checklist")
    expect tab.value("What must work") == ""
    tab.click("Close")
    expect titles(tab) == ["Receipts"] and tab.is_visible("For Tom")
    expect tab.texts(css(".checks .badge")) == ["Cart", "Mail"]
  })
}

test "the list can be narrowed by words, by area and by tester" with scenarios, test_tabs {
  play(() => {
    shop = shop_with_three_checks()
    tab = shop.open(shop.tom)
    tab.type("Search checks", "REF")
    expect titles(tab) == ["Refunds"]
    tab.type("Search checks", "")
    tab.type("Area", "Payments")
    expect titles(tab) == ["Checkout", "Refunds"]
    tab.click("Assigned to me")
    expect titles(tab) == ["Checkout"]
    tab.type("Area", "Search")
    expect tab.is_visible("No checks match.")
  })
}

test "the manager edits a check, drops it and restores it" with scenarios, test_tabs {
  play(() => {
    shop = shop_with_three_checks()
    tab = shop.open(shop.mia)
    tab.click("Checkout")
    tab.click("Edit")
    tab.type("How to test it (optional)", "Buy a hat.")
    tab.click(role(:checkbox, "Cart"))
    tab.click("Save")
    expect tab.is_visible("Buy a hat.") and tab.texts(css(".area-badges .badge")) == ["Payments"]

    tab.click("Drop")
    tab.click("Drop check")
    toms = shop.open(shop.tom)
    expect titles(toms, "Dropped") == ["Checkout"]
    expect titles(toms, "Not tested") == ["Refunds", "Filters"]
    shop.enter_candidate("")
    expect shop.pass([checkout], 1) fails e and e.message.starts_with("That check has been dropped")
    wait(5s)
    tab.click("Restore")
    expect not shop.entry(checkout).is_dropped
  })
}

test "a check isn't edited or dropped from a screen that's out of date" with scenarios {
  play(() => {
    shop = shop_with_three_checks()
    (seen, glanced) = (shop.entry(checkout).details, shop.seen(checkout))
    retitled = Edit.of(seen, CheckDetails { ..seen, title: "Guest checkout" })
    _ = shop.mia.send(Server.checks.update(shop.id, checkout, retitled))
    stale = Edit.of(seen, CheckDetails { ..seen, steps: "Buy a hat." })
    expect shop.mia.send(Server.checks.update(shop.id, checkout, stale)) fails e
      and e.code == "changed_elsewhere"
    expect shop.mia.send(Server.checks.set_dropped(shop.id, checkout, glanced, true)) fails e
      and e.code == "changed_elsewhere"
  })
}

test "a check's areas and tester have to be the release's own" with scenarios {
  play(() => {
    shop = shop_with_three_checks()
    lost = CheckDetails { title: "Lost", areas: ["nowhere"] }
    expect shop.mia.send(Server.checks.add(shop.id, lost)) fails e and e.kind is :invalid
    expect shop.mia.send(Server.areas.remove(shop.id, shop.area_ids("Cart")[0])) fails e
      and e.message.starts_with("That area can't be removed")

    toms = shop.entry(checkout).details
    shop.mia.send(Server.team.remove(shop.id, shop.tom_id))
    expect shop.entry(checkout).tester is none
    expect shop.mia.send(Server.checks.add(shop.id, toms)) fails e
      and e.message == "That tester isn't on this release's team."
  })
}

test "a leaver's check is his again when he's put back, unless it was edited meanwhile"
    with scenarios {
  play(() => {
    shop = shop_with_three_checks()
    shop.enter_candidate("")
    (leaving, returning) =
      (Server.team.remove(shop.id, shop.tom_id), Server.team.add(shop.id, [shop.tom_id]))
    shop.mia.send(leaving)
    expect shop.entry(checkout).tester is none
    shop.mia.send(returning)
    expect shop.entry(checkout).tester == "Tom"

    shop.mia.send(leaving)
    shop.edit_check(checkout, is_wording_only: true, it => { it.title = "Check out" })
    shop.mia.send(returning)
    expect shop.entry(checkout).tester is none
  })
}

test "a check that's added after another was dropped replaces none, and starts untested"
    with scenarios {
  play(() => {
    shop = shop_with_three_checks()
    shop.enter_candidate("")
    shop.pass([1, 2, 3], 1)
    shop.set_dropped(checkout, true)
    shop.add_check("Sorting", "Search")
    expect shop.reasons()[2..] == ["Tom passed it on RC1.", "Nobody has tested this yet."]
  })
}

test "a check isn't dropped if it fails while the manager is confirming" with scenarios, test_tabs {
  play(() => {
    shop = shop_with_three_checks()
    shop.enter_candidate("")
    tab = shop.open(shop.mia, "/checks/{checkout}")
    tab.click("Drop")
    shop.fail_check(checkout, 1)
    wait(3s)
    tab.click("Drop check")
    expect not shop.entry(checkout).is_dropped

    tab.click("Drop")
    tab.click("Drop check")
    expect shop.entry(checkout).is_dropped
  })
}

test "a check can be dropped and restored with more open failures than a request could hold"
    with scenarios, test_tabs {
  set_time_limit(5m)
  play(() => {
    (shop, una) = shop_with_untested_checkout()
    for _ in 0..600 { shop.fail_check(checkout, 1, "n".repeat(2_000), by: una) }
    tab = shop.open(shop.mia, "/checks/{checkout}")
    tab.click("Drop")
    tab.click("Drop check")
    expect shop.entry(checkout).is_dropped
    tab.click("Restore")
    expect tab.texts(css(".verdict strong")) == ["Failing"] and tab.count(css(".results li")) == 600
  })
}

type News =
  | passed
  | failed
  | failed_otherwise
  | area_changed
  | other_area_changed
  | other_failed
  | area_renamed
  | tester_renamed

fn bring(shop: Shop, news: News) {
  match news {
    :passed => shop.pass([checkout], 1)
    :failed => shop.fail_check(checkout, 1)
    :failed_otherwise => shop.fail_check(checkout, 1, "It charges twice.")
    :area_changed => shop.enter_candidate("Cart")
    :other_area_changed => shop.enter_candidate("Search")
    :other_failed => shop.fail_check(refunds, 1)
    :area_renamed => _ = shop.mia.send(
      Server.areas.rename(shop.id, shop.area_ids("Cart")[0], Edit.of("Cart", "Basket"))
    )
    :tester_renamed => set_own_name(shop.tom, "Thomas")
  }
}

test "a check is dropped just if it still reads as the manager saw it" with scenarios, test_tabs {
  set_time_limit(2m)
  play(() => {
    shop = shop_with_three_checks()
    shop.enter_candidate("")
    bring(shop, each(News.passed, :failed, :other_failed))
    (seen, tab) = (shop.entry(checkout), shop.open(shop.mia, "/checks/{checkout}"))
    tab.click("Drop")
    tab.set_network(each(:ok, :offline))
    bring(shop, News.all[each(0..News.all.size)])
    is_as_seen = shop.entry(checkout) == seen
    wait(3s)
    tab.click("Drop check")
    tab.set_network(:ok)
    wait(10s)
    expect shop.entry(checkout).is_dropped == is_as_seen
  })
}
