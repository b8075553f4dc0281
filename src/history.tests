import test_tabs { css, in_row }
import server/scenarios
import ./candidates
import ./main { play }
import ./shop {
  Shop, checkout, filters, mobile_shop, shop_with_three_candidates, refunds,
  shop_with_untested_checkout,
}

with scenarios

test "the grid shows how each check stood at each candidate" with test_tabs {
  play(() => {
    shop = shop_with_three_candidates()
    tab = shop.open(shop.tom, "/history")
    cells = css(".step .sr-only")
    expect tab.texts(css("thead th")) == ["Check", "RC1", "RC2", "RC3"]
    expect tab.texts(in_row("Checkout", cells)) == ["Passed", "Reopened", "Still to repeat"]
    expect tab.texts(in_row("Refunds", cells))
      == ["Passed", "Pass carried forward", "Reopened, then failed"]
    expect tab.texts(in_row("Filters", cells))
      == ["Failed", "Still failing", "Reopened, then passed"]
    expect tab.texts(in_row("Sorting", cells)) == ["Not tested", "Not tested", "Not tested"]
    expect ["passed", "failed", "reopened"].map(it => tab.count(css("td .mark.is-{it}")))
      == [3, 2, 3]
  })
}

test "each candidate lists the checks that it reopened" with test_tabs {
  play(() => {
    shop = shop_with_three_candidates()
    tab = shop.open(shop.tom, "/candidates")
    expect tab.texts(in_row("RC2", css(".facts a"))) == ["Checkout"]
    expect tab.texts(in_row("RC3", css(".facts a"))) == ["Refunds", "Filters"]
  })
}

test "a dropped check is left out of the grid" with test_tabs {
  play(() => {
    shop = shop_with_three_candidates()
    shop.set_dropped(filters, true)
    tab = shop.open(shop.mia, "/history")
    expect tab.texts(css("td a")) == ["Checkout", "Refunds", "Sorting"]
  })
}

test "the legend explains the line of a check that's still failing" with test_tabs {
  play(() => {
    shop = shop_with_three_candidates()
    expect shop.open(shop.tom, "/history").texts(css(".legend li")).has("Still failing")
  })
}

test "the legend has a sample of every kind of line and mark that the grid draws" with test_tabs {
  play(() => {
    shop = shop_with_three_candidates()
    tab = shop.open(shop.tom, "/history")
    for status in Status.all {
      for shape in [".step.is-{status.name}", ".mark.is-{status.name}"] {
        expect tab.count(css(".legend {shape}")) == min(tab.count(css("td {shape}")), 1)
      }
    }
  })
}

test "the grid has a line for each of a check's present platforms" with test_tabs {
  play(() => {
    shop = mobile_shop()
    shop.enter_candidate("")
    shop.fail_check(checkout, 2, on: "iOS")
    shop.set_platforms(checkout, "iOS Android Web")
    shop.enter_candidate("Cart")
    shop.pass([checkout], 3, on: "Web")
    tab = shop.open(shop.tom, "/history")
    expect tab.texts(css("td.wrap"))
      == ["Checkout on iOS", "Checkout on Android", "Checkout on Web", "Receipt"]
    expect tab.texts(css("tbody .sr-only")).chunks(3).map(it => it.join(", ")) == [
      "Passed, Failed, Reopened",
      "Passed, Pass carried forward, Reopened",
      "Not tested, Not tested, Passed",
      "Passed, Pass carried forward, Pass carried forward",
    ]

    tab.type(css("input[type=search]"), "checkout on android")
    expect tab.texts(css("td.wrap")) == ["Checkout on Android"]
    tab.click("Candidates")
    expect tab.texts(css(".facts a")) == ["Checkout on iOS and Android"]
  })
}

test "a later failure on RC1 doesn't take the mark from RC2's own" with test_tabs {
  play(() => {
    (shop, _) = shop_with_untested_checkout()
    shop.enter_candidate("Search")
    for candidate in [2, 1] { shop.fail_check(checkout, candidate) }
    expect shop.history() == ["Failed", "Failed"]

    // This clears just the failure on RC1.
    shop.pass([checkout], 1)
    expect shop.history() == ["Passed", "Failed"]
    shop.pass([checkout], 2)
    shop.fail_check(checkout, 1)
    expect shop.history() == ["Failed", "Still failing"]
  })
}

test "a missed area outdates a late failure, and leaves it in its own candidate's cell"
    with test_tabs {
  play(() => {
    (shop, una) = shop_with_untested_checkout()
    shop.enter_candidate("Search")
    shop.pass([checkout], 2)
    shop.fail_check(checkout, 1, by: una)
    expect shop.status(checkout) == :failed
    shop.mia.send(Server.candidates.add_missed_area(shop.id, 2, shop.area_ids("Cart")[0]))
    expect shop.open(shop.tom).texts(css(".reason")) == ["Tom passed it on RC2."]
    expect shop.history() == ["Failed", "Reopened, then passed"]
    expect shop.open(shop.tom, "/checks/{checkout}").texts(css(".results > :first-child .outdated"))
      == ["No longer counts, since RC2 changed Cart."]
  })
}

test "a pass on Android doesn't hide a failure on iOS once the check has lost both" with test_tabs {
  play(() => {
    (shop, _) = shop_with_untested_checkout()
    shop.set_platforms(checkout, "iOS Android")
    shop.fail_check(checkout, 1, on: "iOS")
    shop.pass([checkout], 1, on: "Android")
    shop.enter_candidate("Search")
    if each(false, true) { shop.set_platforms(checkout, "Android") }
    shop.set_platforms(checkout, "")
    expect shop.history() == ["Failed", "Reopened"] and shop.status(checkout) == :reopened
  })
}

// What can come between a failure on iOS and a pass on Android, and would hide that failure if
// their results were pooled.
type Between = nothing | android_added | changed_on_android

test "losing its platforms leaves each of a check's failing cells failing" with test_tabs {
  play(() => {
    (shop, _) = shop_with_untested_checkout()
    between = each(Between.nothing, :android_added, :changed_on_android)
    shop.set_platforms(checkout, if between is :android_added { "iOS" } else { "iOS Android" })
    if each(true, false) {
      shop.fail_check(checkout, 1, on: "iOS")
    } else {
      shop.fail_check(checkout, 1)
    }

    shop.enter_candidate(
      "",
      narrowed: if between is :changed_on_android { ["Cart Android"] } else { [] },
    )
    shop.set_platforms(checkout, "iOS Android")
    shop.pass([checkout], 2, on: "Android")
    is_fixed = each(false, true)
    if is_fixed { shop.pass([checkout], 2, on: "iOS") }
    shop.enter_candidate("Search")
    shop.set_platforms(checkout, "")

    passed = if between is :nothing { "Passed" } else { "Reopened, then passed" }
    expect shop.history() == ["Failed", if is_fixed { passed } else { "Still failing" }, "Reopened"]
  })
}
