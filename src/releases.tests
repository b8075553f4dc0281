import test_tabs { css, open_tab }
import server/scenarios { anonymous }
import ./account { join_by_form, joined, signed_in }
import ./main { play }
import ./people { invited }
import ./shop { checkout, empty_shop, filters, shop_with_three_checks, refunds, titles }

test "a manager starts a release, which only she and an admin can see" with scenarios, test_tabs {
  play(() => {
    tab = invited("Mia", :manager).0.open_tab("/")
    tab.click("New release")
    tab.type("Name", "Shop 4.2")
    tab.click("Start release")
    expect tab.is_visible("Shop 4.2") and tab.is_visible("Managed by Mia")

    expect signed_in("admin").send(Server.releases.list()).size == 1
    expect invited("Max", :manager).0.send(Server.releases.list()).is_empty()
    expect anonymous().send(Server.releases.list()) fails e and e.kind is :signed_out
  })
}

test "someone who has just joined can't start a release" with scenarios, test_tabs {
  play(() => {
    tab = open_tab("/")
    join_by_form(tab, "sam")
    expect tab.is_visible("A release will appear here once its manager puts you on its team.")
    expect not tab.is_visible("New release")
    expect signed_in("sam").send(Server.releases.start(Details { name: "Mine" })) fails e
      and e.message == "Only a manager can start a release."
  })
}

test "a release is shown as late from the day after its target date" with scenarios, test_tabs {
  play(() => {
    shop = empty_shop()
    tab = shop.open(shop.mia, "/setup")
    tab.type("Name", "Shop 5")
    tab.type("Target date", "2027-03-01")
    tab.click("Save")
    expect tab.is_visible("Shop 5") and tab.is_visible("Due Mar 1, 2027")
    tab.type("Target date", "2027-02-28")
    tab.click("Save")
    expect tab.is_visible("Was due Feb 28, 2027")
  })
}

test "a copy has the checks and the team, but no passes and nothing that was dropped"
    with scenarios, test_tabs {
  play(() => {
    shop = shop_with_three_checks()
    shop.enter_candidate("")
    shop.pass([checkout, filters], 1)
    shop.set_dropped(refunds, true)
    tab = shop.mia.open_tab("/")
    tab.click("New release")
    tab.type("Name", "Shop 4.3")
    tab.type(css("[name=copy_of]"), "Copy Shop 4.2")
    tab.click("Start release")

    toms = shop.tom.open_tab(tab.address())
    expect titles(toms) == ["Checkout", "Filters"] and toms.is_visible("For Tom")
    expect toms.texts(css(".checks .badge")) == ["Cart", "Payments", "Search"]
    expect toms.texts(css(".tally li")) == ["Not tested: 2"]
  })
}

test "a manager can't copy a release that she can't see" with scenarios {
  play(() => {
    copying = Server.releases.start(Details { name: "Mine" }, empty_shop().id)
    expect invited("Max", :manager).0.send(copying) fails e and e.kind is :not_found
  })
}
