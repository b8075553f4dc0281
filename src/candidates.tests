import test_tabs { css, role }
import server/scenarios { wait }
import ./main { play }
import ./shop { planned_shop }

test "the manager enters candidates, and ticks an area that she missed" with scenarios, test_tabs {
  play(() => {
    shop = planned_shop()
    tab = shop.open(shop.mia, "/candidates")
    tab.click("New candidate")
    tab.click("Enter candidate")
    tab.click("New candidate")
    for area in ["Cart", "Search", "Cart"] { tab.click(role(:checkbox, area)) }
    tab.type("Name", "rc1")
    tab.click("Enter candidate")
    expect tab.is_visible("Another candidate has that name.")
    tab.type("Name", "Beta")
    tab.click("Enter candidate")
    expect tab.texts(css(".timeline h2")) == ["Beta", "RC1"]
    expect tab.texts(css(".area-badges .badge")) == ["Search"]

    tab.click("Add a missed area to Beta")
    tab.click("Payments")
    tab.click("Tick it")
    expect tab.texts(css(".area-badges .badge")) == ["Payments", "Search"]

    ticking_first = Server.candidates.add_missed_area(shop.id, 1, shop.area_ids("Cart")[0])
    expect not tab.is_visible("Add a missed area to RC1") and shop.mia.send(ticking_first) fails _
  })
}

test "a candidate isn't entered if another arrived while its form was open"
    with scenarios, test_tabs {
  play(() => {
    shop = planned_shop()
    shop.enter_candidate("")
    tab = shop.open(shop.mia)
    tab.click("New candidate")
    tab.type("Name", "Hotfix")
    shop.enter_candidate("Cart")
    wait(5s)
    tab.click("Enter candidate")
    expect tab.has_text(css("dialog"), "Another candidate has just been entered.")
    expect shop.mia.send(Server.candidates.list(shop.id)).size == 2
  })
}
