// People's names, on what they did and within a team.
import calls { Edit }
import test_tabs { css }
import server/scenarios { wait }
import ./account { joined, set_own_name, signed_in }
import ./activity
import ./areas
import ./candidates
import ./checklist
import ./main { play, race }
import ./people { invited }
import ./platforms
import ./releases { Details }
import ./results
import ./shipping
import ./shop { Shop, checkout, filters, shop_with_passed_checkout, shop_with_three_checks, refunds, shop_with_untested_checkout }
import ./team

with scenarios

test "a shipped release still credits Tom once he's Thomas" with test_tabs {
  play(() => {
    shop = shop_with_passed_checkout()
    shop.mia.send(Server.shipping.ship(shop.id, 1))
    set_own_name(shop.tom, "Thomas")
    expect shop.open(shop.mia).texts(css(".reason")) == ["Tom passed it on RC1."]
    expect shop.mia.send(Server.results.list(shop.id, checkout)).map(it => it.tester) == ["Tom"]
    expect shop.open(shop.mia, "/activity").is_visible("Tom passed “Checkout” on RC1.")
  })
}

// Returns all that the release says about who did what.
fn credits(shop: Shop) -> List<Text> {
  var lines =
    shop.mia.send(Server.activity.list(shop.id, none)).lines.map(it => "{it.person} {it.deed}")
  for entry in shop.mia.send(Server.checklist.list(shop.id)) {
    lines += (entry.verdicts + entry.other_failures).map(it => it.reason)
    lines += shop.mia.send(Server.results.list(shop.id, entry.number)).map(it => it.tester)
  }

  lines
}

test "no rename changes who is said to have done anything, however a check stands" {
  play(() => {
    shop = shop_with_three_checks()
    shop.add_check("Coupons", "Cart")
    for candidate in 1..=3 {
      shop.enter_candidate(if candidate == 1 { "" } else { "Search" })
      for number in [checkout, refunds, refunds, 4] { shop.fail_check(number, candidate) }
      shop.pass([checkout], candidate)
      shop.pass([filters], 1)
      shop.edit_check(4, it => { it.steps = "Use coupon {candidate}." })

      before = credits(shop)
      set_own_name(shop.tom, "Tom {candidate}")
      set_own_name(shop.mia, "Mia {candidate}")
      expect credits(shop) == before
    }

    expect shop.reasons()[3] == "Reopened by Mia 2's edit. Tom 2 failed it on RC3."
  })
}

test "Tom can't take his manager's name, even once their release has shipped" with test_tabs {
  play(() => {
    shop = shop_with_passed_checkout()
    shop.mia.send(Server.shipping.ship(shop.id, 1))
    tab = shop.tom.open_tab("/account")
    tab.type("Your name", " mia ")
    tab.click("Change name")
    expect shop.tom.send(Server.account.me()).name == "Tom"
    expect tab.is_visible("Someone on the team of Shop 4.2 already has that name.")
  })
}

test "a second Tom can join the app, but has to change his name to join the team" with test_tabs {
  play(() => {
    (shop, other) = (shop_with_passed_checkout(), joined("other", "Tom"))
    tab = shop.open(shop.mia, "/setup")
    tab.type("Testers to add", "tom")
    tab.click("Tom (other@example.com)")
    tab.click("Add to team")
    expect tab.is_visible(
      "The team would have two people called Tom. One has to change their name first."
    )
    set_own_name(other, "Tom B")
    wait(2s)
    tab.click("Add to team")
    expect shop.mia.send(Server.team.list(shop.id)).map(it => it.name) == ["Mia", "Tom", "Tom B"]
  })
}

type Way = rename | add | add_together | hand_over | copy_release | invite_again

// Tries to have a team with Una on it, and someone else who's called `name`.
fn bring_together(way: Way, name: Str) {
  (shop, admin, (_, una_id)) = (shop_with_passed_checkout(), signed_in("admin"), invited("Una"))
  (other, other_id) = invited("Max", :manager)
  set_own_name(other, name)
  if way is not :add_together { shop.mia.send(Server.team.add(shop.id, [una_id])) }

  match way {
    :rename => set_own_name(shop.tom, name)
    :add | :add_together => shop.mia.send(Server.team.add(shop.id, [una_id, other_id]))
    :hand_over => admin.send(Server.team.hand_over(shop.id, other_id))
    :copy_release => {
      set_own_name(admin, name)
      _ = admin.send(Server.releases.start(Details { name: "Shop 4.3" }, shop.id))
    }
    :invite_again => {
      shop.mia.send(Server.team.add(shop.id, [invite_vic(shop)]))
      admin.send(Server.people.invite(name, "vic@example.com", :tester))
    }
  }
}

fn invite_vic(shop: Shop) -> Text {
  shop.mia.send(Server.people.invite("Vic", "vic@example.com", :tester))
  shop.mia.send(Server.people.list()).last()?.id else panic("he has just been invited")
}

test "every way of giving two teammates one name is refused, with a reason" {
  set_time_limit(2m)
  play(() => {
    way = Way.all[each(0..Way.all.size)]
    if each(false, true) {
      expect bring_together(way, " u\u{200B}NA ") fails e
        and e.kind is :invalid
        and e.message.contains("name")
    } else {
      bring_together(way, "Una B")
    }
  })
}

test "of two teammates who take one name at once, just one gets it" {
  play(() => {
    shop = shop_with_passed_checkout()
    (first, gap) = (each(0, 1), each(0ms, 1ms, 20ms))
    simulate(only: [], () => {
      replies = race(2, first, gap, i => if i == 0 {
        shop.mia.post_call(Server.account.rename(Edit.of("Mia", "Sam")))
      } else {
        shop.tom.post_call(Server.account.rename(Edit.of("Tom", "Sam")))
      })

      expect replies.map(it => it.status()).sorted() == [200, 400]
    })
  })
}

test "inviting someone again under a taken name doesn't tell a manager of another's team" {
  play(() => {
    (shop, (max, _)) = (shop_with_passed_checkout(), invited("Max", :manager))
    vic_id = invite_vic(shop)
    if each(false, true) { shop.mia.send(Server.team.add(shop.id, [vic_id])) }
    expect max.send(Server.people.invite("Tom", "vic@example.com", :tester)) fails e
      and e.message.starts_with("Someone else has that name.")
    for name in ["Vic", "Victor"] {
      max.send(Server.people.invite(name, "vic@example.com", :tester))
    }
  })
}

test "odd characters don't let Tom read as Mia, and he can have a name in any script" {
  play(() => {
    (shop, _) = shop_with_untested_checkout()
    for forged in ["Mia\u{FFFC}", "Mia\u{FFF9}", "Mia\u{2800}", "\u{202E}aiM\u{202C}"] {
      expect set_own_name(shop.tom, forged) fails e and e.kind is :invalid
    }

    // The last but one has the Cyrillic letter that looks like an i.
    for name in ["Mía", "דנה", "田中", "M\u{456}a", "علی\u{200C}رضا"] {
      set_own_name(shop.tom, name)
      expect shop.tom.send(Server.account.me()).name == name
    }
  })
}

test "odd characters don't give a release a second Cart, iOS or RC1, or a blank area" {
  play(() => {
    (shop, _) = shop_with_untested_checkout()
    expect shop.mia.send(Server.areas.add(shop.id, "Cart\u{FFFC}")) fails e
      and e.message == "There's already an area called Cart."
    expect shop.mia.send(Server.platforms.add(shop.id, "iOS\u{FFFC}")) fails e
      and e.message == "There's already a platform called iOS."
    expect shop.mia.send(Server.candidates.enter(shop.id, 1, [], "RC1\u{FFFC}")) fails e
      and e.message == "Another candidate has that name."
    expect shop.mia.send(Server.areas.add(shop.id, "\u{2800}")) fails e
      and e.message == "That name would look blank."
  })
}

test "a name that reads as two others is no stepping stone from one to the other" {
  play(() => {
    (shop, _) = shop_with_untested_checkout()
    (start, between) = each(("Mi a", "Mi\u{2800}a"), ("aiM", "\u{200F}aiM"))
    set_own_name(shop.tom, start)
    for forged in [between, "Mia"] {
      expect set_own_name(shop.tom, forged) fails e
        and e.message.ends_with("already has that name.")
    }
  })
}
