// What the form for a new candidate says that it would reopen.
import test_tabs { css, in_row, role }
import server/scenarios
import ./main { play }
import ./shop { filters, mobile_shop, shop_with_three_candidates }

with scenarios, test_tabs

test "the manager sees what a candidate would reopen before she enters it" {
  play(() => {
    shop = shop_with_three_candidates()
    tab = shop.open(shop.mia, "/candidates")
    tab.click("New candidate")
    expect tab.is_visible("This reopens no checks, and 1 pass carries forward.")
    tab.click(role(:checkbox, "Payments"))
    expect tab.is_visible("This reopens 1 check, and 1 pass carries forward.")
    tab.click(role(:checkbox, "Search"))
    expect tab.is_visible("This reopens 2 checks, and no passes carry forward.")
    expect tab.texts(css(".preview li")) == ["Refunds", "Filters"]

    tab.click("Enter candidate")
    expect tab.texts(in_row("RC4", css(".facts a"))) == ["Refunds", "Filters"]
  })
}

test "a dropped check is left out of the preview" {
  play(() => {
    shop = shop_with_three_candidates()
    shop.set_dropped(filters, true)
    tab = shop.open(shop.mia, "/history")
    tab.click("New candidate")
    expect tab.is_visible("This reopens no checks, and no passes carry forward.")
  })
}

test "the preview counts a reopened check once, and each platform's carried pass" {
  play(() => {
    shop = mobile_shop()
    tab = shop.open(shop.mia)
    tab.click("New candidate")
    expect tab.is_visible("This reopens no checks, and 3 passes carry forward.")
    tab.click(role(:checkbox, "Cart"))
    expect tab.is_visible("This reopens 1 check, and 1 pass carries forward.")
    expect tab.texts(css(".preview li")) == ["Checkout on iOS and Android"]
  })
}
