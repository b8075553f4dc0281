// Pass asks first, if it would vouch for something that its tester may not have seen.
import calls { Edit }
import test_tabs { BrowserTab, css, role }
import server/scenarios { wait }
import ./areas
import ./checklist
import ./main { play }
import ./results
import ./shop { Shop, checkout, refunds, shop_with_passed_checkout, shop_with_untested_checkout }

with scenarios, test_tabs

fn is_asking(tab: BrowserTab) -> Bool { tab.count(css("dialog")) > 0 }

test "a pass that would clear Una's failure shows it first, and cancelling keeps the note" {
  play(() => {
    (shop, una) = shop_with_untested_checkout()
    shop.set_platforms(checkout, "iOS Android")
    tab = shop.open(shop.tom, "/checks/1")
    tab.type("Note for iOS", "Fine")
    shop.fail_check(checkout, 1, "Charged twice", on: "iOS", by: una)
    wait(5s)
    tab.click("Pass on RC1 for Android")
    expect not is_asking(tab) and shop.statuses(checkout) == [:failed, :passed]

    tab.click("Pass on RC1 for iOS")
    expect shop.statuses(checkout) == [:failed, :passed]
    expect tab.texts(css("dialog li p")) == ["Una failed it on RC1.", "Charged twice"]
    if each(true, false) { tab.click("Cancel") } else { tab.press("escape") }
    expect shop.entry(checkout).result_count == 2 and tab.value("Note for iOS") == "Fine"

    tab.click("Pass on RC1 for iOS")
    tab.click("Confirm pass")
    verdict = copy shop.entry(checkout).verdicts[0]
    expect (verdict.status, verdict.reasons[0].note) == (:passed, "Fine")
      and tab.value("Note for iOS") == ""
  })
}

test "one press clears a tester's own failure" {
  play(() => {
    (shop, _) = shop_with_untested_checkout()
    (screen, button) = each(("", "Pass on RC1: Checkout"), ("/checks/1", "Pass on RC1"))
    tab = shop.open(shop.tom, screen)
    shop.fail_check(checkout, 1, "Charged twice")
    wait(5s)
    tab.click(button)
    expect not is_asking(tab) and shop.status(checkout) == :passed
  })
}

test "his answer doesn't cover a failure that arrives while he's being asked" {
  play(() => {
    (shop, una) = shop_with_untested_checkout()
    shop.fail_check(checkout, 1, "Charged twice", by: una)
    wait(5s)
    (screen, button) = each(("", "Pass on RC1: Checkout"), ("/checks/1", "Pass on RC1"))
    tab = shop.open(shop.tom, screen)
    tab.click(button)
    shop.fail_check(checkout, 1, "No receipt", by: shop.mia)
    wait(5s)
    expect tab.texts(css("dialog .note")) == ["Charged twice"]
    tab.click("Confirm pass")
    expect tab.has_text(css(".toasts"), "You passed “Checkout” on RC1, but Mia's failure stands")
    expect shop.entry(checkout).result_count == 3 and shop.status(checkout) == :failed

    tab.click(button)
    expect tab.texts(css("dialog li p")) == ["Mia failed it on RC1.", "No receipt"]
  })
}

test "he's asked about each failure that his pass would clear, and no other" {
  play(() => {
    (shop, una) = shop_with_untested_checkout()
    shop.enter_candidate("Search")
    shop.fail_check(checkout, 1, "Charged twice", by: una)
    shop.fail_check(checkout, 1, "His own")
    shop.fail_check(checkout, 2, "No receipt", by: shop.mia)
    wait(5s)
    tab = shop.open(shop.tom, "/checks/1")
    tab.click("Pass on RC2")
    expect tab.texts(css("dialog li p")) == [
      "Mia failed it on RC2.",
      "No receipt",
      "Una failed it on RC1, and its areas haven't changed since.",
      "Charged twice",
    ]
    tab.click("Cancel")
    tab.type("You're testing", "RC1")
    tab.click("Pass on RC1")
    expect tab.texts(css("dialog .note")) == ["Charged twice"]
  })
}

test "he isn't asked about a failure that a newer candidate has outdated" {
  play(() => {
    (shop, una) = shop_with_untested_checkout()
    shop.fail_check(checkout, 1, by: una)
    tab = shop.open(shop.tom)
    shop.enter_candidate("Cart")
    wait(5s)
    expect shop.history() == ["Failed", "Reopened"]
    tab.click("Pass on RC1: Checkout")
    expect not is_asking(tab) and shop.history() == ["Passed", "Reopened"]
    expect shop.status(checkout) == :reopened and shop.is_refused_shipping(2)
  })
}

test "a candidate that's entered while he's being asked doesn't get his pass" {
  play(() => {
    (shop, una) = shop_with_untested_checkout()
    shop.fail_check(checkout, 1, by: una)
    tab = shop.open(shop.tom)
    tab.click("Pass on RC1: Checkout")
    shop.enter_candidate("Cart")
    wait(5s)
    tab.click("Confirm pass")
    expect tab.is_visible(
      "You passed “Checkout” on RC1, but that doesn't carry forward. Reopened by RC2, which changed Cart. Tom passed it on RC1."
    )
    expect shop.status(checkout) == :reopened
  })
}

test "a check that's dropped while he's being asked doesn't get his pass" {
  play(() => {
    (shop, una) = shop_with_untested_checkout()
    shop.fail_check(checkout, 1, by: una)
    tab = shop.open(shop.tom)
    tab.click("Pass on RC1: Checkout")
    shop.set_dropped(checkout, true)
    wait(5s)
    tab.click("Confirm pass")
    expect tab.has_text(css("body"), "That check has been dropped, so it needs no result.")
    past = shop.mia.send(Server.results.list(shop.id, checkout))
    expect past.map(it => (it.tester, it.outcome)) == [("Una", :failure)]
  })
}

test "leaving the screen cancels the question" {
  play(() => {
    (shop, una) = shop_with_untested_checkout()
    shop.fail_check(checkout, 1, "Charged twice", by: una)
    wait(5s)
    tab = shop.open(shop.tom)
    tab.click("Checkout")
    tab.click("Pass on RC1")
    tab.back()
    expect not is_asking(tab) and shop.entry(checkout).result_count == 1
    tab.click("Pass on RC1: Checkout")
    tab.click("Confirm pass")
    expect shop.entry(checkout).result_count == 2 and shop.status(checkout) == :passed
  })
}

// Changes Checkout's steps from outside any tab, and waits until they've all heard.
fn rewrite(shop: Shop, steps: Str, is_wording_only: Bool = false) {
  shop.edit_check(checkout, is_wording_only: is_wording_only, it => { it.steps = steps })
  wait(5s)
}

test "a pass shows steps that were rewritten since the tab showed the check" {
  play(() => {
    (shop, _) = shop_with_untested_checkout()
    tab = shop.open(shop.tom, "/checks/1")
    tab.click("Checklist")
    rewrite(shop, "Pay by gift card.")
    if each(false, true) { tab.reload() }
    tab.click("Pass on RC1: Checkout")
    expect shop.entry(checkout).result_count == 0
    expect tab.has_text(css("dialog"), "Pay by gift card.")
    tab.click("Cancel")
    expect shop.entry(checkout).result_count == 0 and shop.is_refused_shipping(1)

    tab.click("Pass on RC1: Checkout")
    tab.click("Confirm pass")
    expect shop.status(checkout) == :passed

    tab.reload()
    tab.click("Checkout")
    tab.click("Pass on RC1")
    expect not is_asking(tab) and shop.entry(checkout).result_count == 2
  })
}

test "new wording or a new tester leaves a pass at one press" {
  play(() => {
    (shop, _) = shop_with_untested_checkout()
    tab = shop.open(shop.tom)
    shop.edit_check(checkout, it => { it.tester_id = shop.tom_id })
    rewrite(shop, "Pay by gift card.", is_wording_only: true)
    tab.click("Pass on RC1: Checkout")
    expect not is_asking(tab) and shop.status(checkout) == :passed
  })
}

test "a renamed area leaves a pass at one press, and keeps its old name in the activity" {
  play(() => {
    shop = shop_with_passed_checkout()
    shop.enter_candidate("Cart")
    tab = shop.open(shop.tom)
    cart = shop.area_ids("Cart")[0]
    _ = shop.mia.send(Server.areas.rename(shop.id, cart, Edit.of("Cart", "Basket")))
    wait(5s)
    expect tab.texts(css(".reason"))
      == ["Reopened by RC2, which changed Basket. Tom passed it on RC1."]
    expect shop.open(shop.mia, "/activity").is_visible("Mia entered RC2, which changed Cart.")
    tab.click("Pass on RC2: Checkout")
    expect not is_asking(tab) and shop.reasons() == ["Tom passed it on RC2."]
  })
}

test "an edit and a failure make one question" {
  play(() => {
    (shop, una) = shop_with_untested_checkout()
    tab = shop.open(shop.tom, "/checks/1")
    rewrite(shop, "Pay by gift card.")
    shop.fail_check(checkout, 1, "Charged twice", by: una)
    wait(5s)
    tab.click("Pass on RC1")
    expect tab.texts(css("dialog .typed")) == ["Charged twice", "Pay by gift card."]
    tab.click("Confirm pass")
    expect not is_asking(tab) and shop.status(checkout) == :passed
  })
}

test "his answer doesn't cover an edit that arrives while he's being asked" {
  play(() => {
    (shop, una) = shop_with_untested_checkout()
    tab = shop.open(shop.tom)
    if each(true, false) {
      shop.fail_check(checkout, 1, "Charged twice", by: una)
      wait(5s)
    } else {
      rewrite(shop, "Pay cash.")
    }

    tab.click("Pass on RC1: Checkout")
    rewrite(shop, "Pay by gift card.")
    tab.click("Confirm pass")
    expect tab.has_text(css(".toasts"), "but that doesn't count, since Mia has edited the check.")
    expect shop.status(checkout) == :reopened

    tab.click("Pass on RC1: Checkout")
    expect tab.texts(css("dialog .typed")) == ["Pay by gift card."]
  })
}

test "each screen that names a check counts as showing it, and no other does" {
  play(() => {
    (shop, _) = shop_with_untested_checkout()
    shop.pass([checkout], 1)
    shop.enter_candidate("Cart")
    (screen, has_shown) =
      each(("/history", true), ("/candidates", true), ("/setup", false), ("?search=refunds", false))
    tab = shop.open(shop.tom, screen)
    rewrite(shop, "Pay by gift card.")
    tab.visit("/releases/{shop.id}")
    tab.click("Pass on RC2: Checkout")
    expect is_asking(tab) == has_shown
  })
}

test "confirming in one tab, or for one check, answers for no other" {
  play(() => {
    (shop, _) = shop_with_untested_checkout()
    shop.add_check("Refunds", "Payments")
    (first, second) = (shop.open(shop.tom), shop.open(shop.tom, "/checks/1"))
    shop.edit_check(refunds, it => { it.steps = "Refund twice." })
    rewrite(shop, "Pay by gift card.")
    first.click("Pass on RC1: Checkout")
    first.click("Confirm pass")
    first.click("Pass on RC1: Refunds")
    second.click("Pass on RC1")
    expect is_asking(first) and is_asking(second)
  })
}

test "a tab whose storage is full still asks, and only once" {
  play(() => {
    (shop, _) = shop_with_untested_checkout()
    tab = shop.open(shop.tom, "/setup")
    tab.set_storage_full(true)
    rewrite(shop, "Pay cash.")
    tab.click("Checklist")
    tab.click("Checkout")
    tab.click("Pass on RC1")
    rewrite(shop, "Pay by gift card.")
    tab.click("Pass on RC1")
    tab.click("Confirm pass")
    tab.click("Pass on RC1")
    expect not is_asking(tab) and shop.entry(checkout).result_count == 3
  })
}

// ## Any sitting at one tab

// The tab is Mia's.
type Finder = mia | tom

table Device | title: Str {
  ios        | "iOS"
  android    | "Android"
}

type Candidate = rc1 | rc2

type Change = steps | wording | add_or_remove(Device)

// What reaches the tab from elsewhere. An edit is Mia's too, in another tab.
type News = failure(Finder, Device?, Candidate) | edited(Change)

type Move =
  | hear(News)
  | edit_here(Change)
  | switch_screen
  | reload
  | switch_to(Candidate)
  | pass(Device, is_confirmed: Bool, meanwhile: News?)

type PlatformCount = Int where 0 <= it <= 2
type Moves = List<Move> where it.size <= 8

data Sitting {
  shop: Shop,
  tab: BrowserTab,
  devices: List<Device>,
  is_on_checklist: Bool = true,
  testing: Int = 2,
  change_count: Int = 0,

  // Where an edit from elsewhere has called for a new pass, since Mia last confirmed one.
  unconfirmed: List<Device> = [],
}

// Returns where the change calls for a new pass.
fn Sitting.count_change(edit self, change: Change) -> List<Device> {
  @change_count += 1
  match change {
    :steps => Device.all
    :wording => []
    :add_or_remove(device) => {
      had = copy @devices
      @devices = Device.all.filter(it => had.has(it) != (it == device))
      if had.is_empty() or had.has(device) { Device.all } else { [device] }
    }
  }
}

fn Sitting.switch_screen(edit self) {
  @tab.click(if @is_on_checklist { "Checkout" } else { "Checklist" })
  @is_on_checklist = not @is_on_checklist
}

fn Sitting.edit_here(edit self, change: Change) {
  _ = @count_change(change)
  if @is_on_checklist { @switch_screen() }
  @tab.click("Edit")
  if change is :add_or_remove(device) {
    @tab.click(role(:checkbox, device.title))
  } else {
    @tab.type("How to test it (optional)", "Step {@change_count}")
    if change is :wording { @tab.click("Wording only") }
  }

  @tab.click("Save")
}

// Returns where the news calls for a new pass.
fn Sitting.hear(edit self, news: News) -> List<Device> {
  match news {
    :failure(finder, device, candidate) => {
      @shop.fail_check(
        checkout,
        Int(candidate) + 1,
        "Fault {@shop.entry(checkout).result_count}, found by {finder.name}",
        on: device?.title else "",
        by: if finder is :mia { @shop.mia } else { @shop.tom },
      )
      wait(5s)
      []
    }
    :edited(change) => {
      reopened = @count_change(change)
      @unconfirmed.extend(reopened)
      if change is :add_or_remove(_) {
        @shop.set_platforms(checkout, @devices.map(it => Text(it.title)).join(" "))
        wait(5s)
      } else {
        rewrite(@shop, "Step {@change_count}", is_wording_only: change is :wording)
      }

      reopened
    }
  }
}

// Returns the notes of the open failures on a line that aren't Mia's own.
fn Sitting.toms_failures(self, device: Device) -> List<Text> {
  entry = copy @shop.mia.send(Server.checklist.list(@shop.id))[0]
  told = entry.verdicts.filter(it => {
    it.status is :failed and (it.platform is none or it.platform?.name == device.title)
  })

  told.flat_map(it => it.reasons).map(it => it.note).filter(note => note.ends_with("tom"))
}

fn Sitting.pass(edit self, device: Device, is_confirmed: Bool, meanwhile: News?) {
  there = if @devices.is_empty() { "" } else { " for {device.title}" }
  button = "Pass on RC{@testing}{there}{if @is_on_checklist { ": Checkout" } else { "" }}"
  if not @tab.is_visible(button) { return }

  var open = @toms_failures(device), result_count = @shop.entry(checkout).result_count
  var is_overtaken = false
  is_edited = @unconfirmed.any(it => it == device or @devices.is_empty())
  @tab.click(button)
  shown = @tab.texts(css("dialog .note"))
  expect is_asking(@tab) == (is_edited or not shown.is_empty())
  expect @tab.texts(css("dialog .typed")).has(@shop.entry(checkout).details.steps) == is_edited
  if is_asking(@tab) {
    expect @shop.entry(checkout).result_count == result_count
    if is_edited and is_confirmed { @unconfirmed.clear() }
    if meanwhile is some(news) { is_overtaken = @hear(news).has(device) }
    (open, result_count) = (@toms_failures(device), @shop.entry(checkout).result_count)
    @tab.click(if is_confirmed { "Confirm pass" } else { "Cancel" })
    if not is_confirmed {
      expect @shop.entry(checkout).result_count == result_count
      return
    }
  }

  expect @shop.entry(checkout).result_count == result_count + 1
  expect not is_overtaken or not @shop.statuses(checkout).has(:passed)
  still_open = @toms_failures(device)
  expect open.filter(note => not still_open.has(note)) == open.filter(note => shown.has(note))
  expect meanwhile is not none or shown.all(note => open.has(note))
}

fn sit(platform_count: Int, moves: [Move]) {
  play(() => {
    (shop, _) = shop_with_untested_checkout()
    devices = Device.all[..platform_count]
    shop.set_platforms(checkout, devices.map(it => Text(it.title)).join(" "))
    shop.enter_candidate("Search")
    var sitting = Sitting { shop, tab: shop.open(shop.mia), devices }
    for move in moves + Device.all.map(it => Move.pass(it, true, none)) {
      match move {
        :hear(news) => _ = sitting.hear(news)
        :edit_here(change) => sitting.edit_here(change)
        :switch_screen => sitting.switch_screen()
        :reload => sitting.tab.reload()
        :switch_to(candidate) => {
          sitting.testing = Int(candidate) + 1
          sitting.tab.type("You're testing", "RC{sitting.testing}")
        }
        :pass(device, is_confirmed, meanwhile) => sitting.pass(device, is_confirmed, meanwhile)
      }
    }
  })
}

test "a pass vouches for just what its tester was asked about" (
  platform_count: PlatformCount,
  moves: Moves,
) {
  set_time_limit(5m)
  sit(platform_count, moves)
}

// Generated moves seldom make two edits cross like this.
test "an edit in the tab never excuses one from elsewhere, whichever comes first" {
  set_time_limit(5m)
  changes = [Change.steps, :wording, :add_or_remove(:android)]
  moves = [Move.hear(:edited(changes[each(0..3)])), :edit_here(changes[each(0..3)])]
  sit(1, (if each(true, false) { moves } else { moves.reversed() }) + [Move.reload])
}
