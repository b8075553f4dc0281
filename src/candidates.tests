import test_tabs { css, role }
import server/scenarios { wait }
import ./main { play }
import ./shop { checkout, shop_with_three_checks, shop_with_untested_checkout }

test "the manager enters candidates, and ticks an area that she missed" with scenarios, test_tabs {
  play(() => {
    shop = shop_with_three_checks()
    tab = shop.open(shop.mia, "/candidates")
    tab.click("New candidate")
    tab.click("Enter candidate")
    tab.click("New candidate")
    for area in ["Cart", "Search", "Cart"] { tab.click(role(:checkbox, area)) }
    tab.type("Name", "rc1")
    tab.click("Enter candidate")
    expect tab.is_visible("Another candidate has that name.")
    tab.type("Name", "Beta")
    tab.click("Enter candidate")
    expect tab.texts(css(".timeline h2")) == ["Beta", "RC1"]
    expect tab.texts(css(".area-badges .badge")) == ["Search"]

    tab.click("Add a missed area to Beta")
    tab.click("Payments")
    tab.click("Tick it")
    expect tab.texts(css(".area-badges .badge")) == ["Payments", "Search"]

    ticking_first = Server.candidates.add_missed_area(shop.id, 1, shop.area_ids("Cart")[0])
    expect not tab.is_visible("Add a missed area to RC1") and shop.mia.send(ticking_first) fails _
  })
}

test "a candidate isn't entered if another arrived while its form was open"
    with scenarios, test_tabs {
  play(() => {
    shop = shop_with_three_checks()
    shop.enter_candidate("")
    tab = shop.open(shop.mia)
    tab.click("New candidate")
    tab.type("Name", "Hotfix")
    shop.enter_candidate("Cart")
    wait(5s)
    tab.click("Enter candidate")
    tab.click("Enter it anyway")
    expect tab.has_text(css("dialog"), "Another candidate has just been entered.")
    expect shop.mia.send(Server.candidates.list(shop.id)).size == 2
  })
}

test "the manager is asked before a candidate with no ticks carries every pass forward"
    with scenarios, test_tabs {
  play(() => {
    (shop, _) = shop_with_untested_checkout()
    shop.pass([checkout], 1)
    (tab, notes) = (shop.open(shop.mia), "Notes for testers (optional)")
    tab.click("New candidate")
    tab.type(notes, "Build 812")
    tab.type("Name", "Beta")
    tab.press_in("Name", "enter")
    expect shop.mia.send(Server.candidates.list(shop.id)).size == 1
    expect tab.screen().contains("It will reopen nothing")

    // A second slip of the same finger goes back too.
    wait(2s)
    way_back = each("Go back", "escape", "enter")
    if way_back == "Go back" { tab.click(way_back) } else { tab.press(way_back) }
    expect shop.mia.send(Server.candidates.list(shop.id)).size == 1
    expect tab.value("Name") == "Beta" and tab.value(notes) == "Build 812"

    tab.click(role(:checkbox, "Cart"))
    tab.click("Enter candidate")
    expect tab.count(css("dialog")) == 0 and shop.status(checkout) == :reopened

    shop.pass([checkout], 2)
    tab.click("New candidate")
    tab.click("Enter candidate")
    tab.click("Enter it anyway")
    expect tab.count(css("dialog")) == 0 and tab.is_visible("RC3 is ready to ship")
    expect shop.reasons() == ["Tom passed it on Beta, and its areas haven't changed since."]
  })
}
