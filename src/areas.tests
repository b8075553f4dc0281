import test_tabs { css }
import server/scenarios
import ./main { play }
import ./shop { empty_shop }

test "the manager adds, renames and removes areas" with scenarios, test_tabs {
  play(() => {
    shop = empty_shop()
    tab = shop.open(shop.mia, "/setup")
    for name in ["Cart", "Search", "Mail"] {
      tab.type("New area", name)
      tab.click("Add area")
    }

    tab.click("Rename Cart")
    tab.type("Area's name", "Basket")
    tab.click("Rename")
    tab.click("Remove Search")
    expect tab.texts(css("[aria-label='Product areas'] li > div")) == ["Basket", "Mail"]
  })
}
