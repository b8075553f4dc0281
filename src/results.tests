import server/scenarios { anonymous, kill, move_clock, power_loss, start }
import ./account { joined, signed_in }
import ./candidates
import ./main { play, race }
import ./shop { checkout, filters, shop_with_three_checks, refunds }

with scenarios

test "a new candidate reopens only the checks that cover what it changed" {
  play(() => {
    shop = shop_with_three_checks()
    shop.enter_candidate("")
    shop.pass([checkout, refunds, filters], 1)
    shop.enter_candidate("Cart Search")
    shop.enter_candidate("Cart")
    expect shop.reasons() == [
      "Reopened by RC2, which changed Cart. Tom passed it on RC1.",
      "Tom passed it on RC1, and its areas haven't changed since.",
      "Reopened by RC2, which changed Search. Tom passed it on RC1.",
    ]

    shop.pass([filters], 3)
    shop.mia.send(Server.candidates.add_missed_area(shop.id, 2, shop.area_ids("Payments")[0]))
    expect shop.reasons() == [
      "Reopened by RC2, which changed Cart and Payments. Tom passed it on RC1.",
      "Reopened by RC2, which changed Payments. Tom passed it on RC1.",
      "Tom passed it on RC3.",
    ]
  })
}

test "results that race a new candidate stay with the one that their testers saw" {
  play(() => {
    shop = shop_with_three_checks()
    shop.enter_candidate("")
    entering = Server.candidates.enter(shop.id, 1, shop.area_ids("Payments"), "RC2")
    (first, gap) = (each(0..4), each(0ms, 1ms, 20ms))
    simulate(only: [], () => {
      _ = race(4, first, gap, i => if i == 0 {
        _ = shop.mia.send(entering)
      } else {
        shop.pass([i], 1)
      })
    })

    expect shop.reasons() == [
      "Reopened by RC2, which changed Payments. Tom passed it on RC1.",
      "Reopened by RC2, which changed Payments. Tom passed it on RC1.",
      "Tom passed it on RC1, and its areas haven't changed since.",
    ]
  })
}

test "a result needs a check and a candidate that exist, and a failure needs a note" {
  play(() => {
    shop = shop_with_three_checks()
    shop.enter_candidate("")
    for candidate in [-1, 0, 2] {
      expect shop.pass([checkout], candidate) fails e
        and e.message == "This release has no such candidate."
    }

    expect shop.pass([4], 1) fails e and e.message == "This release has no such check."
    expect shop.fail_check(checkout, 1, " ") fails e
      and e.message.starts_with("Say what went wrong")
  })
}

test "nobody outside the team can record a result, even an admin" {
  play(() => {
    shop = shop_with_three_checks()
    shop.enter_candidate("")
    passing = Server.results.record(shop.id, checkout, 1, :pass)
    expect anonymous().send(passing) fails e and e.kind is :signed_out
    expect joined("sam").send(passing) fails e and e.kind is :not_found
    expect signed_in("admin").send(passing) fails e and e.kind is :forbidden
  })
}

test "a result is saved once, even if the server crashes or its disk fails" {
  play(() => {
    shop = shop_with_three_checks()
    shop.enter_candidate("")
    same_call = shop.tom.with_header("idempotency-key", "first-result")
    passing = Server.results.record(shop.id, checkout, 1, :pass)
    _ = simulate(() => same_call.post_call(passing))
    _ = same_call.send(passing)
    kill()
    start([])
    expect shop.mia.send(Server.results.list(shop.id, checkout)).size == 1
  })
}

test "a pass that clears a failure says so, unless a candidate may have fixed it" {
  play(() => {
    shop = shop_with_three_checks()
    shop.enter_candidate("")
    for number in [checkout, refunds] { shop.fail_check(number, 1, by: shop.mia) }
    shop.enter_candidate("Cart")
    shop.pass([checkout, refunds], 2)
    expect shop.reasons()[..2] == [
      "Tom passed it on RC2.",
      "Tom passed it on RC2. Mia failed it on RC1, and that was cleared without a fix.",
    ]
  })
}

type Upset = restart | clock_back | clock_back_while_off

fn cause(upset: Upset) {
  match upset {
    :restart => {
      kill()
      start([])
    }
    :clock_back => move_clock(-1h)
    :clock_back_while_off => {
      power_loss()
      move_clock(-1h)
      start([])
    }
  }
}

test "results keep their order through restarts and a clock that's set back" {
  play(() => {
    shop = shop_with_three_checks()
    upset = each(Upset.restart, :clock_back, :clock_back_while_off)
    shop.enter_candidate("")
    for round in 1..=4 {
      shop.fail_check(checkout, 1, "Fault {round}")
      expect shop.entry(checkout).status is :failed
      cause(upset)
      shop.pass([checkout], 1)
      expect shop.entry(checkout).status is :passed
      cause(upset)
    }

    past = shop.mia.send(Server.results.list(shop.id, checkout))
    expect past.map(it => it.note) == ["", "Fault 4", "", "Fault 3", "", "Fault 2", "", "Fault 1"]
  })
}

test "results that are recorded in one instant keep their order" {
  play(() => {
    shop = shop_with_three_checks()
    shop.enter_candidate("")
    move_clock(-30s)  // The store's time stands still through a small step back.
    notes = List.filled_by(8, i => "Fault {i}")
    for note in notes { shop.fail_check(checkout, 1, note) }

    past = shop.mia.send(Server.results.list(shop.id, checkout))
    expect past.all(it => it.recorded_at == past[0].recorded_at)
    expect past.map(it => it.note) == notes.reversed()
  })
}
