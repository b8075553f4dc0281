import test_tabs { css }
import server/scenarios { becomes_true, kill, start, wait }
import ./account { signed_in }
import ./candidates
import ./main { play, race }
import ./people { invited }
import ./releases
import ./results
import ./shop { Shop, checkout, empty_shop, filters, shop_with_three_checks, refunds }
import ./team

with scenarios

fn ready_shop() -> Shop {
  shop = shop_with_three_checks()
  shop.enter_candidate("")
  shop.pass([checkout, refunds, filters], 1)
  shop
}

fn has_shipped(shop: Shop) -> Bool {
  shop.mia.send(Server.releases.one(shop.id)).stage is :shipped(_, _)
}

test "the manager ships once the last reopened check has been repeated" with test_tabs {
  play(() => {
    shop = ready_shop()
    shop.enter_candidate("Search")
    (mias, toms) = (shop.open(shop.mia), shop.open(shop.tom))
    expect mias.is_disabled("Ship RC2")
    expect shop.mia.send(Server.shipping.ship(shop.id, 2)) fails e
      and e.message == "This can't ship yet, since 1 check has no standing pass."

    toms.click("Pass on RC2: Filters")
    expect toms.is_visible("RC2 is ready to ship") and not toms.is_visible("Ship RC2")
    wait(5s)
    mias.click("Ship RC2")
    mias.click("Ship it")
    expect becomes_true(5s, () => toms.is_visible("RC2 shipped on Mar 1, 2027"))
    expect toms.count(css(".checks button")) == 0 and not mias.is_visible("New candidate")
    toms.visit("/")
    expect toms.texts(css("[aria-label=Finished] h2")) == ["Shop 4.2"]
  })
}

test "Ship names the areas that changed after the first candidate and have no check"
    with test_tabs {
  play(() => {
    shop = shop_with_three_checks()
    shop.add_areas("Mail Help Ads")
    _ = shop.mia.send(Server.candidates.enter(shop.id, 0, shop.area_ids("Help"), "RC1"))
    shop.enter_candidate("Search Payments")
    warnings = css(".readiness .alert")
    expect shop.open(shop.mia).count(warnings) == 0

    for changed in ["Mail", ""] { shop.enter_candidate(changed) }
    for number in [refunds, filters] { shop.set_dropped(number, true) }
    expect shop.open(shop.mia).texts(warnings)
      == ["Changed, but not covered by any check: Search, Mail."]
  })
}

test "nobody else can ship, not even another manager on the team or an admin" {
  play(() => {
    (shop, (max, max_id)) = (ready_shop(), invited("Max", :manager))
    shop.mia.send(Server.team.add(shop.id, [max_id]))
    for person in [shop.tom, max, signed_in("admin")] {
      expect person.send(Server.shipping.ship(shop.id, 1)) fails e
        and e.message == "Only this release's manager can do that."
    }
  })
}

test "a release needs a candidate and a check to ship" {
  play(() => {
    shop = empty_shop()
    expect shop.mia.send(Server.shipping.ship(shop.id, 0)) fails e and e.kind is :not_found
    shop.enter_candidate("")
    expect shop.mia.send(Server.shipping.ship(shop.id, 1)) fails e
      and e.message == "This can't ship without any checks."
  })
}

test "a failing check holds a release up until it's dropped" {
  play(() => {
    shop = ready_shop()
    shop.fail_check(refunds, 1)
    expect shop.mia.send(Server.shipping.ship(shop.id, 1)) fails e and e.kind is :invalid
    shop.set_dropped(refunds, true)
    expect shop.mia.send(Server.releases.one(shop.id)).progress.total == 2
    shop.mia.send(Server.shipping.ship(shop.id, 1))
  })
}

test "nothing ships if the release changes while the manager is confirming" with test_tabs {
  play(() => {
    shop = ready_shop()
    tab = shop.open(shop.mia)
    tab.click("Ship RC1")
    var refusal = "This can't ship yet, since 1 check has no standing pass."
    match each("failure", "check", "candidate") {
      "failure" => shop.fail_check(refunds, 1)
      "check" => shop.add_check("Sorting", "Search")
      else => {
        shop.enter_candidate("")
        refusal = "RC1 can't ship, since a newer candidate has been entered."
      }
    }

    wait(5s)
    tab.click("Ship it")
    expect tab.has_text(css("body"), refusal) and not has_shipped(shop)
  })
}

test "when a failure races the manager's Ship, exactly one of them is saved" {
  play(() => {
    shop = ready_shop()
    (first, gap) = (each(0, 1), each(0ms, 1ms, 5ms, 20ms, 50ms))
    simulate(only: [], () => {
      replies = race(2, first, gap, i => if i == 0 {
        shop.mia.post_call(Server.shipping.ship(shop.id, 1))
      } else {
        shop.tom.post_call(Server.results.record(shop.id, refunds, 1, :failure, "It broke."))
      })

      expect replies.count(reply => reply.status() == 200) == 1
      expect has_shipped(shop) == (shop.entry(refunds).status is :passed)
    })
  })
}

test "a shipped release stays closed, even after a restart" {
  play(() => {
    shop = ready_shop()
    shop.mia.send(Server.shipping.ship(shop.id, 1))
    kill()
    start([])
    refusal = "Shop 4.2 has shipped, so nothing more can be saved to it."
    expect shop.fail_check(refunds, 1) fails e and e.message == refusal
    expect shop.enter_candidate("Cart") fails e and e.message == refusal
    expect shop.add_check("Sorting", "Search") fails e and e.message == refusal
    expect shop.mia.send(Server.shipping.ship(shop.id, 1)) fails e and e.message == refusal
  })
}

test "a shelved release takes no results and can't ship until it's resumed" with test_tabs {
  play(() => {
    shop = ready_shop()
    tab = shop.open(shop.mia, "/setup")
    tab.click("Shelve this release")
    refusal = "Shop 4.2 has been shelved, so nothing can be saved to it."
    expect shop.fail_check(refunds, 1) fails e and e.message == refusal
    expect shop.mia.send(Server.shipping.ship(shop.id, 1)) fails e and e.message == refusal
    expect shop.tom.send(Server.shipping.set_shelved(shop.id, false)) fails e
      and e.kind is :forbidden
    expect shop.tom.open_tab("/").has_text(css("[aria-label=Finished]"), "Shelved without shipping")

    tab.click("Resume")
    shop.mia.send(Server.shipping.ship(shop.id, 1))
    expect shop.mia.send(Server.shipping.set_shelved(shop.id, false)) fails e
      and e.kind is :forbidden
  })
}
