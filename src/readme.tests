// Follows the example in README.md, so change the two together.
import test_tabs { css, role }
import server/scenarios { anonymous }
import ./main { play }
import ./shop { titles }

test "the example goes from signing in to shipping" with scenarios, test_tabs {
  play(() => {
    tab = anonymous().open_tab("/")
    tab.type("Email", "admin@example.com")
    tab.type("Password", "a-password")
    tab.click(role(:button, "Sign in"))
    tab.click("New release")
    tab.type("Name", "Shop 4.2")
    tab.click("Start release")

    tab.click("Name the areas")
    for area in ["Cart", "Search"] {
      tab.type("New area", area)
      tab.click("Add area")
    }

    tab.click("Checklist")
    tab.click("Add check")
    for (title, area) in [("Checkout", "Cart"), ("Filters", "Search")] {
      tab.type("What must work", title)
      tab.click(role(:checkbox, area))
      tab.click("Add to checklist")
    }

    tab.click("Close")
    expect titles(tab, "Not tested") == ["Checkout", "Filters"]

    tab.click("New candidate")
    tab.click("Enter candidate")
    for title in ["Checkout", "Filters"] { tab.click("Pass on RC1: {title}") }
    expect tab.is_visible("RC1 is ready to ship")

    tab.click("New candidate")
    tab.click(role(:checkbox, "Cart"))
    expect tab.is_visible("This reopens 1 check, and 1 pass carries forward.")
    tab.click("Enter candidate")
    expect titles(tab, "Needs repeating") == ["Checkout"]
      and titles(tab, "Pass stands") == ["Filters"]
    expect tab.texts(css(".reason"))[0]
      == "Reopened by RC2, which changed Cart. Admin passed it on RC1."
    expect tab.is_disabled("Ship RC2")

    tab.click("Pass on RC2: Checkout")
    tab.click("Ship RC2")
    tab.click("Ship it")
    expect tab.is_visible("RC2 shipped on Mar 1, 2027")
  })
}
