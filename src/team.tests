import test_tabs { css }
import server/scenarios { becomes_true }
import ./account { signed_in }
import ./main { play }
import ./people { invited }
import ./releases
import ./shop { empty_shop }

const team_names = css("[aria-label=Team] li > div")

test "a tester sees a release only while they're on its team" with scenarios, test_tabs {
  play(() => {
    (shop, (una, _)) = (empty_shop(), invited("Una"))
    refusal = "That release doesn't exist, or you aren't on its team."
    expect una.send(Server.releases.one(shop.id)) fails e and e.message == refusal

    tab = shop.open(shop.mia, "/setup")
    tab.type("Testers to add", "un")
    tab.click("Una (una@example.com)")
    tab.click("Add to team")
    expect tab.texts(team_names) == ["Mia", "Tom", "Una"]
    unas = shop.open(una, "/setup")
    expect unas.is_visible("Shop 4.2")

    tab.click("Remove Una")
    expect tab.texts(team_names) == ["Mia", "Tom"]
    expect becomes_true(5s, () => unas.is_visible(refusal))
  })
}

test "a manager who hands a release over stays on as a tester" with scenarios, test_tabs {
  play(() => {
    (shop, (max, _)) = (empty_shop(), invited("Max", :manager))
    tab = shop.open(shop.mia, "/setup")
    tab.type("New manager", "Max (max@example.com)")
    tab.click("Hand over")
    tab.click("Make manager")
    expect tab.texts(team_names) == ["Max", "Tom", "Mia"] and not tab.is_visible("Add to team")
    expect max.send(Server.releases.one(shop.id)).may_manage
    expect shop.mia.send(Server.team.remove(shop.id, shop.tom_id)) fails e and e.kind is :forbidden
  })
}

test "an admin finds a new manager for a release whose manager was demoted" with scenarios {
  play(() => {
    (shop, admin, (max, max_id)) = (empty_shop(), signed_in("admin"), invited("Max", :manager))
    mia_id = admin.send(Server.team.list(shop.id))[0].id
    admin.send(Server.people.set_role(mia_id, :tester))
    expect not shop.mia.send(Server.releases.one(shop.id)).may_manage

    expect admin.send(Server.team.hand_over(shop.id, shop.tom_id)) fails e
      and e.message.starts_with("They aren't a manager.")
    admin.send(Server.team.hand_over(shop.id, max_id))
    expect max.send(Server.releases.one(shop.id)).may_manage
  })
}

test "nobody joins a team twice, or with an account that's disabled" with scenarios {
  play(() => {
    (shop, (_, una_id)) = (empty_shop(), invited("Una"))
    shop.mia.send(Server.people.set_disabled(una_id, true))
    expect shop.mia.send(Server.team.add(shop.id, [una_id])) fails e and e.kind is :invalid
    shop.mia.send(Server.team.add(shop.id, [shop.tom_id]))
    expect shop.mia.send(Server.team.list(shop.id)).size == 2
  })
}

test "neither a tester nor another manager can hand a release over" with scenarios {
  play(() => {
    (shop, (max, max_id)) = (empty_shop(), invited("Max", :manager))
    taking = Server.team.hand_over(shop.id, max_id)
    expect max.send(taking) fails e and e.kind is :not_found
    shop.mia.send(Server.team.add(shop.id, [max_id]))
    expect max.send(taking) fails e and e.kind is :forbidden
    expect shop.tom.send(taking) fails e and e.kind is :forbidden
  })
}

test "a teammate whose invitation is withdrawn still has a name" with scenarios {
  play(() => {
    shop = empty_shop()
    shop.mia.send(Server.people.invite("Una", "una@example.com", :tester))
    una_id = shop.mia.send(Server.people.list()).last()?.id else panic("she has just been invited")
    shop.mia.send(Server.team.add(shop.id, [una_id]))
    shop.mia.send(Server.people.withdraw(una_id))
    expect shop.mia.send(Server.team.list(shop.id)).map(it => it.name) == ["Mia", "Tom", "Una"]
  })
}
