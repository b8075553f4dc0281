import test_tabs { css }
import unicode
import server/scenarios
import ./candidates
import ./main { play }
import ./shop { empty_shop }

test "the manager adds, renames and removes areas, but can't have two of one name"
    with scenarios, test_tabs {
  play(() => {
    shop = empty_shop()
    tab = shop.open(shop.mia, "/setup")
    for name in ["Cart", "Search", "Mail", " CART "] {
      tab.type("New area", name)
      tab.click("Add area")
    }

    expect tab.is_visible("There's already an area called Cart.")
    tab.click("Rename Cart")
    tab.type("Area's name", "search")
    tab.click("Rename")
    expect tab.is_visible("There's already an area called Search.")
    tab.type("Area's name", "Basket")
    tab.click("Rename")
    tab.click("Remove Search")
    expect tab.texts(css("[aria-label='Product areas'] li > div")) == ["Basket", "Mail"]
  })
}

test "an extra space doesn't make a second area of one name" with scenarios {
  play(() => {
    shop = empty_shop()
    _ = shop.mia.send(Server.areas.add(shop.id, "Gift cards"))
    expect shop.mia.send(Server.areas.add(shop.id, "Gift  cards")) fails e
      and e.message == "There's already an area called Gift cards."
  })
}

// These come with a slip of the thumb, or with text that's pasted from a document.
table Gap  | typed: Str {
  space    | " "
  doubled  | "  "
  no_break | "\u{A0}"
  tab      | "\t"
}

table Unseen     | typed: Str {
  nothing        | ""
  zero_width     | "\u{200B}"
  soft_hyphen    | "\u{AD}"
  direction_mark | "\u{200E}"
}

data Spelling { gap: Gap, unseen: Unseen, is_padded: Bool, is_upper: Bool, is_decomposed: Bool }

fn Spelling.of(self, first: Str, second: Str) -> Text {
  padding = if @is_padded { @gap.typed } else { "" }
  name = ["", padding, first, @gap.typed, second, padding, ""].join(@unseen.typed)
  cased = if @is_upper { unicode.upper(name) } else { name }
  if @is_decomposed { unicode.nfd(cased) } else { cased }
}

test "an area's or a candidate's name is refused just if it reads as another's does" (
  one: Spelling,
  other: Spelling,
  is_same: Bool,
) with scenarios {
  set_time_limit(3m)
  play(() => {
    shop = empty_shop()
    (taken, name) = (one.of("Café", "menu"), other.of("Café", if is_same { "menu" } else { "map" }))
    _ = shop.mia.send(Server.areas.add(shop.id, taken))
    _ = shop.mia.send(Server.candidates.enter(shop.id, 0, [], taken))
    spare = shop.mia.send(Server.areas.add(shop.id, "Spare"))

    renamed = shop.mia.post_call(Server.areas.rename(shop.id, spare, Edit.of("Spare", name)))
    shop.mia.send(Server.areas.remove(shop.id, spare))
    added = shop.mia.post_call(Server.areas.add(shop.id, name))
    entered = shop.mia.post_call(Server.candidates.enter(shop.id, 1, [], name))
    for reply in [renamed, added, entered] {
      expect reply.status() == if is_same { 400 } else { 200 }
    }
  })
}
