// People's names, on what they did and within a team.
import test_tabs { css }
import server/scenarios
import ./account { set_own_name }
import ./main { play }
import ./results
import ./shipping
import ./shop { checkout, passed_shop }

with scenarios

test "a shipped release still credits Tom once he's Thomas" with test_tabs {
  play(() => {
    shop = passed_shop()
    shop.mia.send(Server.shipping.ship(shop.id, 1))
    set_own_name(shop.tom, "Thomas")
    expect shop.open(shop.mia).texts(css(".reason")) == ["Tom passed it on RC1."]
    expect shop.mia.send(Server.results.list(shop.id, checkout)).map(it => it.tester) == ["Tom"]
    expect shop.open(shop.mia, "/activity").is_visible("Tom passed “Checkout” on RC1.")
  })
}
