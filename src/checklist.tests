// What testers see and do on the page.
import test_tabs { BrowserTab, css }
import server/scenarios { TestClient, becomes_true, wait }
import ./main { play }
import ./people { invited }
import ./results
import ./shipping
import ./shop {
  checkout, filters, shop_with_three_checks, refunds, shop_with_areas, titles,
  shop_with_untested_checkout,
}
import ./team

with scenarios

// Returns where each part of the progress bar starts, and how wide it is.
fn bar_segments(tab: BrowserTab) -> List<Text> {
  ["passed", "untested", "reopened", "failed"].map(status => {
    part = css(".progress-bar .is-{status}")
    "{tab.attribute(part, "x") else ""}+{tab.attribute(part, "width") else ""}"
  })
}

test "each check is in the right group, and the totals agree" with test_tabs {
  play(() => {
    shop = shop_with_three_checks()
    for title in ["Sorting", "Typos", "Paging", "Synonyms"] { shop.add_check(title, "Search") }
    shop.enter_candidate("")
    shop.pass([checkout, refunds, filters, 4, 5], 1)
    shop.fail_check(6, 1, "Page 2 is blank.")
    shop.enter_candidate("Payments")

    tab = shop.open(shop.tom)
    expect tab.is_visible("New in RC2") and tab.texts(css(".whats-new .badge")) == ["Payments"]
    expect titles(tab, "Failing") == ["Paging"] and tab.is_visible("Page 2 is blank.")
    expect titles(tab, "Needs repeating") == ["Checkout", "Refunds"]
    expect titles(tab, "Not tested") == ["Synonyms"]
    expect titles(tab, "Pass stands") == ["Filters", "Sorting", "Typos"]
    expect tab.texts(css(".check-group h2 .badge")) == ["1", "2", "1", "3"]
    expect tab.texts(css(".reason"))[1]
      == "Reopened by RC2, which changed Payments. Tom passed it on RC1."

    for address in ["/releases/{shop.id}", "/"] {
      tab.visit(address)
      expect tab.is_visible("4 of 7 checks to go before RC2 can ship")
      expect tab.texts(css(".tally li"))
        == ["Pass stands: 3", "Not tested: 1", "Needs repeating: 2", "Failing: 1"]
      expect bar_segments(tab) == ["0+3", "3+1", "4+2", "6+1"]
    }

    expect tab.is_visible("1 for you")
    shop.pass([checkout], 2)
    expect becomes_true(5s, () => not tab.is_visible("1 for you"))
  })
}

test "a tester passes one check and fails another, saying why" with test_tabs {
  play(() => {
    shop = shop_with_three_checks()
    tab = shop.open(shop.tom)
    expect tab.is_visible("Waiting for the first candidate")
      and not tab.is_visible("Fail: Checkout")
    shop.enter_candidate("")
    wait(5s)
    tab.click("Pass on RC1: Checkout")
    tab.click("Fail: Refunds")
    tab.click("Fail on RC1")
    expect tab.has_text(css("dialog"), "Say what went wrong, so that someone can fix it.")
    tab.type("What went wrong?", "It refunds twice.")
    tab.click("Fail on RC1")
    expect tab.texts(css(".reason"))
      == ["Tom failed it on RC1.", "Nobody has tested this yet.", "Tom passed it on RC1."]
  })
}

test "a candidate that's entered mid-test doesn't get the tester's results until they switch"
    with test_tabs {
  play(() => {
    shop = shop_with_three_checks()
    shop.enter_candidate("")
    tab = shop.open(shop.tom)
    shop.enter_candidate("Payments")
    notice = "RC2 is the newest candidate. Your results still go to RC1."
    expect becomes_true(5s, () => tab.is_visible(notice))
    if each(false, true) { tab.reload() }

    wait(1s)
    tab.click("Pass on RC1: Refunds")
    expect tab.has_text(css(".toasts"), "on RC1, but that doesn't carry forward. Reopened by RC2")
    tab.click("Pass on RC1: Filters")
    expect titles(tab, "Needs repeating") == ["Refunds"]
      and titles(tab, "Pass stands") == ["Filters"]

    tab.click("Switch to RC2")
    tab.click("Pass on RC2: Refunds")
    expect titles(tab, "Pass stands") == ["Refunds", "Filters"] and not tab.is_visible(notice)
  })
}

test "a pass that a new candidate overtakes stays with the old one" with test_tabs {
  play(() => {
    shop = shop_with_three_checks()
    shop.enter_candidate("")
    tab = shop.open(shop.tom)
    tab.set_network(each(:late_request(5s), :lost_request(1), :lost_reply(1), :repeat(5s)))
    tab.click("Pass on RC1: Refunds")
    shop.enter_candidate("Payments")
    wait(45s)
    expect titles(tab, "Needs repeating") == ["Refunds"]
    expect shop.mia.send(Server.results.list(shop.id, refunds)).map(it => it.candidate) == ["RC1"]
  })
}

test "a check's screen takes results for any candidate, and lists them all" with test_tabs {
  play(() => {
    shop = shop_with_three_checks()
    for changed in ["", "Cart"] { shop.enter_candidate(changed) }
    tab = shop.open(shop.tom, "/checks/{checkout}")
    tab.click("Pass on RC2")
    tab.type("You're testing", "RC1")
    tab.type("Note", "The total is wrong.")
    tab.click("Fail on RC1")
    expect tab.texts(css(".results strong")) == ["Failed on RC1", "Passed on RC2"]
    expect tab.texts(css(".results .outdated")) == ["No longer counts, since RC2 changed Cart."]
    expect tab.is_visible("The total is wrong.") and tab.is_visible("Tom passed it on RC2.")
  })
}

test "a tester's count has their untested checks, but not those that await a fix" with test_tabs {
  play(() => {
    shop = shop_with_three_checks()
    for title in ["Sorting", "Typos"] { shop.add_check(title, "Search", tester_id: shop.tom_id) }
    shop.enter_candidate("")
    shop.fail_check(checkout, 1)
    expect shop.tom.open_tab("/").is_visible("2 for you")
  })
}

test "an admin only has a count while he's on the team, and the release isn't shelved"
    with test_tabs {
  play(() => {
    ((shop, _), (ada, ada_id)) = (shop_with_untested_checkout(), invited("Ada", :admin))
    shop.mia.send(Server.team.add(shop.id, [ada_id]))
    shop.edit_check(checkout, it => { it.tester_id = ada_id })
    expect counts(ada) == ["1 for you"]
    shop.mia.send(Server.team.remove(shop.id, ada_id))
    expect counts(ada) == []
    shop.mia.send(Server.team.add(shop.id, [ada_id]))
    expect counts(ada) == ["1 for you"]
    shop.mia.send(Server.shipping.set_shelved(shop.id, true))
    expect counts(ada) == []
    shop.mia.send(Server.shipping.set_shelved(shop.id, false))
    expect counts(ada) == ["1 for you"]
  })
}

test "a tester has his count before the first candidate, though he can't record a result yet"
    with test_tabs {
  play(() => {
    shop = shop_with_areas()
    shop.add_check("Checkout", "Cart Payments", tester_id: shop.tom_id)
    expect counts(shop.tom) == ["1 for you"]
    tab = shop.open(shop.tom)
    expect titles(tab) == ["Checkout"] and tab.count(css(".checks button")) == 0
  })
}

fn counts(person: TestClient) -> List<Text> {
  person.open_tab("/").texts(css(".release-cards .badge"))
}
