import test_tabs { css }
import server/scenarios
import ./main { play }
import ./shop { empty_shop }

test "the manager adds, renames and removes areas, but can't have two of one name"
    with scenarios, test_tabs {
  play(() => {
    shop = empty_shop()
    tab = shop.open(shop.mia, "/setup")
    for name in ["Cart", "Search", "Mail", " CART "] {
      tab.type("New area", name)
      tab.click("Add area")
    }

    expect tab.is_visible("There's already an area called Cart.")
    tab.click("Rename Cart")
    tab.type("Area's name", "search")
    tab.click("Rename")
    expect tab.is_visible("There's already an area called Search.")
    tab.type("Area's name", "Basket")
    tab.click("Rename")
    tab.click("Remove Search")
    expect tab.texts(css("[aria-label='Product areas'] li > div")) == ["Basket", "Mail"]
  })
}

test "an extra space doesn't make a second area of one name" with scenarios {
  play(() => {
    shop = empty_shop()
    _ = shop.mia.send(Server.areas.add(shop.id, "Gift cards"))
    expect shop.mia.send(Server.areas.add(shop.id, "Gift  cards")) fails e
      and e.message == "There's already an area called Gift cards."
  })
}
