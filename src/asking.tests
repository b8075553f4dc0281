// Pass asks first, if it would vouch for something that its tester may not have seen.
import test_tabs { BrowserTab, css }
import server/scenarios { TestClient, wait }
import ./checklist
import ./main { play }
import ./results { Shown }
import ./shop { Shop, checkout, untested_shop }

with scenarios, test_tabs

fn is_asking(tab: BrowserTab) -> Bool { tab.count(css("dialog")) > 0 }

// Fails Checkout, and waits until every tab has heard.
fn fail_as(tester: TestClient, shop: Shop, note: Str, on: Str = "", candidate: Int = 1) {
  platform = shop.platform_ids(on).first()
  _ = tester.send(
    Server.results.record(shop.id, checkout, candidate, :failure, note, Shown {}, platform)
  )
  wait(5s)
}

test "a pass that would clear Una's failure shows it first, and cancelling keeps the note" {
  play(() => {
    (shop, una) = untested_shop()
    shop.set_platforms(checkout, "iOS Android")
    tab = shop.open(shop.tom, "/checks/1")
    tab.type("Note for iOS", "Fine")
    fail_as(una, shop, "Charged twice", on: "iOS")
    tab.click("Pass on RC1 for Android")
    expect not is_asking(tab) and shop.statuses(checkout) == [:failed, :passed]

    tab.click("Pass on RC1 for iOS")
    expect shop.statuses(checkout) == [:failed, :passed]
    expect tab.texts(css("dialog li p")) == ["Una failed it on RC1.", "Charged twice"]
    if each(true, false) { tab.click("Cancel") } else { tab.press("escape") }
    expect shop.entry(checkout).result_count == 2 and tab.value("Note for iOS") == "Fine"

    tab.click("Pass on RC1 for iOS")
    tab.click("Confirm pass")
    verdict = copy shop.entry(checkout).verdicts[0]
    expect (verdict.status, verdict.note) == (:passed, "Fine") and tab.value("Note for iOS") == ""
  })
}

test "one press clears a tester's own failure" {
  play(() => {
    (shop, _) = untested_shop()
    (screen, button) = each(("", "Pass on RC1: Checkout"), ("/checks/1", "Pass on RC1"))
    tab = shop.open(shop.tom, screen)
    fail_as(shop.tom, shop, "Charged twice")
    tab.click(button)
    expect not is_asking(tab) and shop.status(checkout) == :passed
  })
}

test "his answer doesn't cover a failure that arrives while he's being asked" {
  play(() => {
    (shop, una) = untested_shop()
    fail_as(una, shop, "Charged twice")
    (screen, button) = each(("", "Pass on RC1: Checkout"), ("/checks/1", "Pass on RC1"))
    tab = shop.open(shop.tom, screen)
    tab.click(button)
    fail_as(shop.mia, shop, "No receipt")
    expect tab.texts(css("dialog .note")) == ["Charged twice"]
    tab.click("Confirm pass")
    expect tab.has_text(css(".toasts"), "You passed “Checkout” on RC1, but Mia's failure stands")
    expect shop.entry(checkout).result_count == 3 and shop.status(checkout) == :failed

    tab.click(button)
    expect tab.texts(css("dialog li p")) == ["Mia failed it on RC1.", "No receipt"]
  })
}

test "he's asked about each failure that his pass would clear, and no other" {
  play(() => {
    (shop, una) = untested_shop()
    shop.enter_candidate("Search")
    fail_as(una, shop, "Charged twice")
    fail_as(shop.tom, shop, "His own")
    fail_as(shop.mia, shop, "No receipt", candidate: 2)
    tab = shop.open(shop.tom, "/checks/1")
    tab.click("Pass on RC2")
    expect tab.texts(css("dialog li p")) == [
      "Mia failed it on RC2.",
      "No receipt",
      "Una failed it on RC1, and its areas haven't changed since.",
      "Charged twice",
    ]
    tab.click("Cancel")
    tab.type("You're testing", "RC1")
    tab.click("Pass on RC1")
    expect tab.texts(css("dialog .note")) == ["Charged twice"]
  })
}

test "leaving the screen cancels the question" {
  play(() => {
    (shop, una) = untested_shop()
    fail_as(una, shop, "Charged twice")
    tab = shop.open(shop.tom)
    tab.click("Checkout")
    tab.click("Pass on RC1")
    tab.back()
    expect not is_asking(tab) and shop.entry(checkout).result_count == 1
    tab.click("Pass on RC1: Checkout")
    tab.click("Confirm pass")
    expect shop.entry(checkout).result_count == 2 and shop.status(checkout) == :passed
  })
}

// Changes Checkout's steps from outside any tab, and waits until they've all heard.
fn rewrite(shop: Shop, steps: Str, is_wording_only: Bool = false) {
  shop.edit_check(checkout, is_wording_only: is_wording_only, it => { it.steps = steps })
  wait(5s)
}

test "a pass shows steps that were rewritten since the tab showed the check" {
  play(() => {
    (shop, _) = untested_shop()
    tab = shop.open(shop.tom, "/checks/1")
    tab.click("Checklist")
    rewrite(shop, "Pay by gift card.")
    if each(false, true) { tab.reload() }
    tab.click("Pass on RC1: Checkout")
    expect shop.entry(checkout).result_count == 0
    expect tab.has_text(css("dialog"), "Pay by gift card.")
    tab.click("Cancel")
    expect shop.entry(checkout).result_count == 0 and shop.is_refused_shipping(1)

    tab.click("Pass on RC1: Checkout")
    tab.click("Confirm pass")
    expect shop.status(checkout) == :passed

    tab.reload()
    tab.click("Checkout")
    tab.click("Pass on RC1")
    expect not is_asking(tab) and shop.entry(checkout).result_count == 2
  })
}

test "new wording or a new tester leaves a pass at one press" {
  play(() => {
    (shop, _) = untested_shop()
    tab = shop.open(shop.tom)
    shop.edit_check(checkout, it => { it.tester_id = shop.tom_id })
    rewrite(shop, "Pay by gift card.", is_wording_only: true)
    tab.click("Pass on RC1: Checkout")
    expect not is_asking(tab) and shop.status(checkout) == :passed
  })
}

test "an edit and a failure make one question" {
  play(() => {
    (shop, una) = untested_shop()
    tab = shop.open(shop.tom, "/checks/1")
    rewrite(shop, "Pay by gift card.")
    fail_as(una, shop, "Charged twice")
    tab.click("Pass on RC1")
    expect tab.texts(css("dialog .typed")) == ["Charged twice", "Pay by gift card."]
    tab.click("Confirm pass")
    expect not is_asking(tab) and shop.status(checkout) == :passed
  })
}

test "his answer doesn't cover an edit that arrives while he's being asked" {
  play(() => {
    (shop, una) = untested_shop()
    tab = shop.open(shop.tom)
    if each(true, false) { fail_as(una, shop, "Charged twice") } else { rewrite(shop, "Pay cash.") }
    tab.click("Pass on RC1: Checkout")
    rewrite(shop, "Pay by gift card.")
    tab.click("Confirm pass")
    expect tab.has_text(css(".toasts"), "but that doesn't count, since Mia has edited the check.")
    expect shop.status(checkout) == :reopened

    tab.click("Pass on RC1: Checkout")
    expect tab.texts(css("dialog .typed")) == ["Pay by gift card."]
  })
}

// ## Any sitting at one tab

// The tab is Mia's.
type Finder = mia | tom

table Device | title: Str {
  ios        | "iOS"
  android    | "Android"
}

type Candidate = rc1 | rc2

// What reaches the tab from elsewhere.
type News = failure(Finder, Device?, Candidate)

type Move =
  | hear(News)
  | switch_screen
  | reload
  | switch_to(Candidate)
  | pass(Device, is_confirmed: Bool, meanwhile: News?)

type Moves = List<Move> where it.size <= 8

data Sitting {
  shop: Shop,
  tab: BrowserTab,
  has_platforms: Bool,
  is_on_checklist: Bool = true,
  testing: Int = 2,
  news_count: Int = 0,
}

fn Sitting.hear(edit self, news: News) {
  @news_count += 1
  match news {
    :failure(finder, device, candidate) => fail_as(
      if finder is :mia { @shop.mia } else { @shop.tom },
      @shop,
      "Fault {@news_count}, found by {finder.name}",
      on: device?.title else "",
      candidate: Int(candidate) + 1,
    )
  }
}

// Returns the notes of the open failures on a line that aren't Mia's own.
fn Sitting.toms_failures(self, device: Device) -> List<Text> {
  entry = copy @shop.mia.send(Server.checklist.list(@shop.id))[0]
  told = (entry.verdicts + entry.other_failures).filter(it => {
    it.status is :failed and (it.platform is none or it.platform?.name == device.title)
  })

  told.map(it => it.note).filter(note => note.ends_with("tom"))
}

fn Sitting.pass(edit self, device: Device, is_confirmed: Bool, meanwhile: News?) {
  there = if @has_platforms { " for {device.title}" } else { "" }
  button = "Pass on RC{@testing}{there}{if @is_on_checklist { ": Checkout" } else { "" }}"
  if not @tab.is_visible(button) { return }

  var open = @toms_failures(device), result_count = @shop.entry(checkout).result_count
  @tab.click(button)
  shown = @tab.texts(css("dialog .note"))
  expect is_asking(@tab) == not shown.is_empty()
  if is_asking(@tab) {
    expect @shop.entry(checkout).result_count == result_count
    if meanwhile is some(news) { @hear(news) }
    (open, result_count) = (@toms_failures(device), @shop.entry(checkout).result_count)
    @tab.click(if is_confirmed { "Confirm pass" } else { "Cancel" })
    if not is_confirmed {
      expect @shop.entry(checkout).result_count == result_count
      return
    }
  }

  expect @shop.entry(checkout).result_count == result_count + 1
  still_open = @toms_failures(device)
  expect open.filter(note => not still_open.has(note)) == open.filter(note => shown.has(note))
  expect meanwhile is not none or shown.all(note => open.has(note))
}

fn sit(has_platforms: Bool, moves: [Move]) {
  play(() => {
    (shop, _) = untested_shop()
    if has_platforms { shop.set_platforms(checkout, "iOS Android") }
    shop.enter_candidate("Search")
    var sitting = Sitting { shop, tab: shop.open(shop.mia), has_platforms }
    for move in moves + Device.all.map(it => Move.pass(it, true, none)) {
      match move {
        :hear(news) => sitting.hear(news)
        :switch_screen => {
          sitting.tab.click(if sitting.is_on_checklist { "Checkout" } else { "Checklist" })
          sitting.is_on_checklist = not sitting.is_on_checklist
        }
        :reload => sitting.tab.reload()
        :switch_to(candidate) => {
          sitting.testing = Int(candidate) + 1
          sitting.tab.type("You're testing", "RC{sitting.testing}")
        }
        :pass(device, is_confirmed, meanwhile) => sitting.pass(device, is_confirmed, meanwhile)
      }
    }
  })
}

test "a pass vouches for just what its tester was asked about" (has_platforms: Bool, moves: Moves) {
  set_time_limit(5m)
  sit(has_platforms, moves)
}
