// What editing a check does to its results.
import server/scenarios
import ./main { play }
import ./shipping
import ./shop { checkout, passed_shop }

with scenarios

test "taking a changed area off a check doesn't bring its pass back" {
  play(() => {
    shop = passed_shop()
    shop.enter_candidate("Payments")
    shop.edit_check(checkout, it => { it.areas = shop.area_ids("Cart") })
    expect shop.status(checkout) == :reopened
    expect shop.mia.send(Server.shipping.ship(shop.id, 2)) fails e and e.kind is :invalid
  })
}

test "adding an area doesn't hide a late failure behind a pass, and nor does taking it off again" {
  play(() => {
    shop = passed_shop()
    shop.enter_candidate("Search")
    shop.pass([checkout], 2)
    shop.fail_check(checkout, 1)
    expect shop.status(checkout) == :failed
    for covered in ["Cart Payments Search", "Cart Payments"] {
      shop.edit_check(checkout, it => { it.areas = shop.area_ids(covered) })
      expect shop.status(checkout) == :reopened
      expect shop.mia.send(Server.shipping.ship(shop.id, 2)) fails e and e.kind is :invalid
    }
  })
}

test "a check with new steps loses its pass, even if it's dropped and restored" {
  play(() => {
    shop = passed_shop()
    shop.edit_check(checkout, it => { it.steps = "Pay with a gift card." })
    expect shop.status(checkout) == :reopened
    for is_dropped in [true, false] { shop.set_dropped(checkout, is_dropped) }
    expect shop.status(checkout) == :reopened
  })
}
