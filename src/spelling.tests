// No way of giving a name lets it pass for another.
import calls { Edit }
import test_tabs { css }
import unicode
import server/scenarios { anonymous, wait }
import ./account { joined, set_own_name, signed_in }
import ./areas
import ./candidates
import ./main { play, race }
import ./people { invited }
import ./platforms
import ./releases { Details }
import ./shipping
import ./shop {
  Shop, empty_shop, shop_with_areas, shop_with_passed_checkout, shop_with_untested_checkout,
}
import ./team

with scenarios

// ## Any kind of name

// The ranges of characters that draw nothing or a blank. This has all that Chromium leaves without
// ink, apart from spaces and most unassigned ones, and a few that only rarer fonts do.
const inkless: List<(Int, Int)> = [
  (0x0, 0x8), (0xE, 0x1F), (0x7F, 0x9F), (0xAD, 0xAD), (0x34F, 0x34F), (0x61C, 0x61C),
  (0x115F, 0x1160), (0x17B4, 0x17B5), (0x180B, 0x180F), (0x2009, 0x200F), (0x2028, 0x202F),
  (0x2060, 0x206F), (0x2800, 0x2800), (0x3164, 0x3164), (0xFB37, 0xFB37), (0xFE00, 0xFE0F),
  (0xFEFF, 0xFEFF), (0xFFA0, 0xFFA0), (0xFFF0, 0xFFFC), (0x13430, 0x13442), (0x16FE4, 0x16FE4),
  (0x1BCA0, 0x1BCA3), (0x1D159, 0x1D159), (0x1D173, 0x1D17A), (0xE0000, 0xE0FFF),
]

test "no character without ink tells two names apart, wherever it's put" {
  for (first, last) in inkless {
    for code in first..=last {
      odd = Char.of(code) else panic("the ranges have no surrogates")
      for forged in ["{odd}Mia Li", "M{odd}ia Li", "Mia {odd} Li", "Mia Li{odd}"] {
        expect reads_the_same(forged, "Mia Li") and reads_the_same("Mia Li", forged)
        expect not reads_the_same(forged, "Mia Lu")
      }
    }
  }
}

type Fault = fine | clash | unreadable

// These are tried where "RC 12" is taken.
table Attempt        | typed: Str                      | fault: Fault {
  object             | "RC 12\u{FFFC}"                 | :clash
  annotation         | "R\u{FFF9}C 1\u{FFFB}2"         | :clash
  control            | "RC 1\u{1}2"                    | :clash
  blank_as_gap       | "RC\u{2800}12"                  | :clash
  filler_as_gap      | "RC\u{3164}12"                  | :clash
  hair_space         | "R\u{200A}C 12"                 | :clash
  only_blanks        | "\u{2800} \u{3164}"             | :unreadable
  only_unseen        | "\u{200B}\u{FFFC}"              | :unreadable
  reversed           | "\u{202E}21 CR\u{202C}"         | :unreadable
  override_left_open | "Beta\u{202E}"                  | :unreadable
  isolated           | "\u{2067}12\u{200F} RC\u{2069}" | :unreadable
  digits_swapped     | "RC \u{200F}2\u{200F}1"         | :clash
  other_digits       | "RC 21"                         | :fine
  pasted_digits      | "RC \u{200E}21"                 | :fine
  other_gaps         | "RC1 2"                         | :fine
  braille            | "\u{2817}\u{2800}\u{2809}"      | :fine
  hebrew             | "דנה!\u{200F}"                  | :fine
  sinhala            | "ශ්\u{200D}රී"                    | :fine
  emoji              | "👩\u{200D}🔬"                  | :fine
}

type Naming = rename | join | invite | add_area | rename_area | add_platform | enter_candidate

// Returns the call's status. Someone who joins or is invited has no team yet, and so no namesake.
fn give_name(shop: Shop, naming: Naming, name: Str) -> Int {
  reply = match naming {
    :rename => shop.tom.post_call(Server.account.rename(Edit.of("Tom", name)))
    :join => anonymous().post_call(Server.account.join(name, "vic@example.com", "a-password", none))
    :invite => shop.mia.post_call(Server.people.invite(name, "vic@example.com", :tester))
    :add_area => shop.mia.post_call(Server.areas.add(shop.id, name))
    :rename_area => {
      spare = shop.mia.send(Server.areas.add(shop.id, "Spare"))
      shop.mia.post_call(Server.areas.rename(shop.id, spare, Edit.of("Spare", name)))
    }
    :add_platform => shop.mia.post_call(Server.platforms.add(shop.id, name))
    :enter_candidate => shop.mia.post_call(Server.candidates.enter(shop.id, 1, [], name))
  }

  reply.status()
}

test "every way of giving a name refuses just those that would deceive" {
  set_time_limit(3m)
  play(() => {
    shop = empty_shop()
    set_own_name(shop.mia, "RC 12")
    _ = shop.mia.send(Server.areas.add(shop.id, "RC 12"))
    _ = shop.mia.send(Server.platforms.add(shop.id, "RC 12"))
    _ = shop.mia.send(Server.candidates.enter(shop.id, 0, [], "RC 12"))

    (naming, attempt) =
      (Naming.all[each(0..Naming.all.size)], Attempt.all[each(0..Attempt.all.size)])
    is_refused = match attempt.fault {
      :fine => false
      :clash => naming is not :join | :invite
      :unreadable => true
    }

    expect give_name(shop, naming, attempt.typed) == if is_refused { 400 } else { 200 }
  })
}

// ## Areas, platforms and candidates

test "Setup refuses a second area or platform of one name, and then takes another" with test_tabs {
  play(() => {
    shop = shop_with_areas()
    shop.add_platforms("iOS Web")
    tab = shop.open(shop.mia, "/setup")
    tab.type("New area", " CART ")
    tab.click("Add area")
    expect tab.is_visible("There's already an area called Cart.")
    tab.type("New platform", " ios ")
    tab.click("Add platform")
    expect tab.is_visible("There's already a platform called iOS.")

    tab.click("Rename Cart")
    tab.type("Area's name", "search")
    tab.click("Rename")
    expect tab.is_visible("There's already an area called Search.")
    tab.type("Area's name", "Basket")
    tab.click("Rename")
    expect tab.texts(css("[aria-label='Product areas'] li > div"))
      == ["Basket", "Payments", "Search"]
    expect tab.texts(css("[aria-label=Platforms] li > div")) == ["iOS", "Web"]
  })
}

test "odd characters don't give a release a second Cart, iOS or RC1, or a blank area" {
  play(() => {
    (shop, _) = shop_with_untested_checkout()
    expect shop.mia.send(Server.areas.add(shop.id, "Cart\u{FFFC}")) fails e
      and e.message == "There's already an area called Cart."
    expect shop.mia.send(Server.platforms.add(shop.id, "iOS\u{FFFC}")) fails e
      and e.message == "There's already a platform called iOS."
    expect shop.mia.send(Server.candidates.enter(shop.id, 1, [], "RC1\u{FFFC}")) fails e
      and e.message == "Another candidate has that name."
    expect shop.mia.send(Server.areas.add(shop.id, "\u{2800}")) fails e
      and e.message == "That name would look blank."
  })
}

test "an extra space doesn't make a second area of one name" {
  play(() => {
    shop = empty_shop()
    _ = shop.mia.send(Server.areas.add(shop.id, "Gift cards"))
    expect shop.mia.send(Server.areas.add(shop.id, "Gift  cards")) fails e
      and e.message == "There's already an area called Gift cards."
  })
}

// These come with a slip of the thumb, or with text that's pasted from a document.
table Gap  | typed: Str {
  space    | " "
  doubled  | "  "
  no_break | "\u{A0}"
  tab      | "\t"
}

table Unseen     | typed: Str {
  nothing        | ""
  zero_width     | "\u{200B}"
  soft_hyphen    | "\u{AD}"
  direction_mark | "\u{200E}"
}

data Spelling { gap: Gap, unseen: Unseen, is_padded: Bool, is_upper: Bool, is_decomposed: Bool }

fn Spelling.of(self, first: Str, second: Str) -> Text {
  padding = if @is_padded { @gap.typed } else { "" }
  name = ["", padding, first, @gap.typed, second, padding, ""].join(@unseen.typed)
  cased = if @is_upper { unicode.upper(name) } else { name }
  if @is_decomposed { unicode.nfd(cased) } else { cased }
}

test "an area's or a candidate's name is refused just if it reads as another's does" (
  one: Spelling,
  other: Spelling,
  is_same: Bool,
) {
  set_time_limit(3m)
  play(() => {
    shop = empty_shop()
    (taken, name) = (one.of("Café", "menu"), other.of("Café", if is_same { "menu" } else { "map" }))
    _ = shop.mia.send(Server.areas.add(shop.id, taken))
    _ = shop.mia.send(Server.candidates.enter(shop.id, 0, [], taken))
    spare = shop.mia.send(Server.areas.add(shop.id, "Spare"))

    renamed = shop.mia.post_call(Server.areas.rename(shop.id, spare, Edit.of("Spare", name)))
    shop.mia.send(Server.areas.remove(shop.id, spare))
    added = shop.mia.post_call(Server.areas.add(shop.id, name))
    entered = shop.mia.post_call(Server.candidates.enter(shop.id, 1, [], name))
    for reply in [renamed, added, entered] {
      expect reply.status() == if is_same { 400 } else { 200 }
    }
  })
}

// ## People on a team

test "Tom can't take his manager's name, even once their release has shipped" with test_tabs {
  play(() => {
    shop = shop_with_passed_checkout()
    shop.mia.send(Server.shipping.ship(shop.id, 1))
    tab = shop.tom.open_tab("/account")
    tab.type("Your name", " mia ")
    tab.click("Change name")
    expect shop.tom.send(Server.account.me()).name == "Tom"
    expect tab.is_visible("Someone on the team of Shop 4.2 already has that name.")
  })
}

test "a second Tom can join the app, but has to change his name to join the team" with test_tabs {
  play(() => {
    (shop, other) = (shop_with_passed_checkout(), joined("other", "Tom"))
    tab = shop.open(shop.mia, "/setup")
    tab.type("Testers to add", "tom")
    tab.click("Tom (other@example.com)")
    tab.click("Add to team")
    expect tab.is_visible(
      "The team would have two people called Tom. One has to change their name first."
    )
    set_own_name(other, "Tom B")
    wait(2s)
    tab.click("Add to team")
    expect shop.mia.send(Server.team.list(shop.id)).map(it => it.name) == ["Mia", "Tom", "Tom B"]
  })
}

type Way = rename | add | add_together | hand_over | copy_release | invite_again

// Tries to have a team with Una on it, and someone else who's called `name`.
fn bring_together(way: Way, name: Str) {
  (shop, admin, (_, una_id)) = (shop_with_passed_checkout(), signed_in("admin"), invited("Una"))
  (other, other_id) = invited("Max", :manager)
  set_own_name(other, name)
  if way is not :add_together { shop.mia.send(Server.team.add(shop.id, [una_id])) }

  match way {
    :rename => set_own_name(shop.tom, name)
    :add | :add_together => shop.mia.send(Server.team.add(shop.id, [una_id, other_id]))
    :hand_over => admin.send(Server.team.hand_over(shop.id, other_id))
    :copy_release => {
      set_own_name(admin, name)
      _ = admin.send(Server.releases.start(Details { name: "Shop 4.3" }, shop.id))
    }
    :invite_again => {
      shop.mia.send(Server.team.add(shop.id, [invite_vic(shop)]))
      admin.send(Server.people.invite(name, "vic@example.com", :tester))
    }
  }
}

fn invite_vic(shop: Shop) -> Text {
  shop.mia.send(Server.people.invite("Vic", "vic@example.com", :tester))
  shop.mia.send(Server.people.list()).last()?.id else panic("he has just been invited")
}

test "every way of giving two teammates one name is refused, with a reason" {
  set_time_limit(2m)
  play(() => {
    way = Way.all[each(0..Way.all.size)]
    if each(false, true) {
      expect bring_together(way, " u\u{200B}NA ") fails e
        and e.kind is :invalid
        and e.message.contains("name")
    } else {
      bring_together(way, "Una B")
    }
  })
}

test "of two teammates who take one name at once, just one gets it" {
  play(() => {
    shop = shop_with_passed_checkout()
    (first, gap) = (each(0, 1), each(0ms, 1ms, 20ms))
    simulate(only: [], () => {
      replies = race(2, first, gap, i => if i == 0 {
        shop.mia.post_call(Server.account.rename(Edit.of("Mia", "Sam")))
      } else {
        shop.tom.post_call(Server.account.rename(Edit.of("Tom", "Sam")))
      })

      expect replies.map(it => it.status()).sorted() == [200, 400]
    })
  })
}

test "inviting someone again under a taken name doesn't tell a manager of another's team" {
  play(() => {
    (shop, (max, _)) = (shop_with_passed_checkout(), invited("Max", :manager))
    vic_id = invite_vic(shop)
    if each(false, true) { shop.mia.send(Server.team.add(shop.id, [vic_id])) }
    expect max.send(Server.people.invite("Tom", "vic@example.com", :tester)) fails e
      and e.message.starts_with("Someone else has that name.")
    for name in ["Vic", "Victor"] {
      max.send(Server.people.invite(name, "vic@example.com", :tester))
    }
  })
}

test "odd characters don't let Tom read as Mia, and he can have a name in any script" {
  play(() => {
    (shop, _) = shop_with_untested_checkout()
    for forged in ["Mia\u{FFFC}", "Mia\u{FFF9}", "Mia\u{2800}", "\u{202E}aiM\u{202C}"] {
      expect set_own_name(shop.tom, forged) fails e and e.kind is :invalid
    }

    // The last but one has the Cyrillic letter that looks like an i.
    for name in ["Mía", "דנה", "田中", "M\u{456}a", "علی\u{200C}رضا"] {
      set_own_name(shop.tom, name)
      expect shop.tom.send(Server.account.me()).name == name
    }
  })
}

test "a name that reads as two others is no stepping stone from one to the other" {
  play(() => {
    (shop, _) = shop_with_untested_checkout()
    (start, between) = each(("Mi a", "Mi\u{2800}a"), ("aiM", "\u{200F}aiM"))
    set_own_name(shop.tom, start)
    for forged in [between, "Mia"] {
      expect set_own_name(shop.tom, forged) fails e
        and e.message.ends_with("already has that name.")
    }
  })
}
