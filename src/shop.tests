// The releases that most scenes begin with. Mia manages Shop 4.2, and Tom tests it.
import calls { Edit, Seen }
import test_tabs { BrowserTab, css }
import server/scenarios { TestClient }
import ../share/statuses { Status }
import ../share/ticks { NarrowedTick }
import ./areas
import ./candidates
import ./checklist { Entry, Glance }
import ./checks { CheckDetails }
import ./people { invited }
import ./platforms
import ./releases { Details }
import ./results { Shown }
import ./rows { Outcome }
import ./shipping
import ./team

pub data Shop { id: Text, mia: TestClient, tom: TestClient, tom_id: Text }

pub fn empty_shop() -> Shop {
  ((mia, _), (tom, tom_id)) = (invited("Mia", :manager), invited("Tom"))
  id = mia.send(Server.releases.start(Details { name: "Shop 4.2" }))
  mia.send(Server.team.add(id, [tom_id]))
  Shop { id, mia, tom, tom_id }
}

// Its areas are Cart, Payments and Search. It has no checks yet.
pub fn shop_with_areas() -> Shop {
  shop = empty_shop()
  shop.add_areas("Cart Payments Search")
  shop
}

// The numbers of the checks in `shop_with_three_checks`.
pub const checkout = 1
pub const refunds = 2
pub const filters = 3

// There's no candidate yet, and only Checkout is assigned, to Tom.
pub fn shop_with_three_checks() -> Shop {
  shop = shop_with_areas()
  shop.add_check("Checkout", "Cart Payments", tester_id: shop.tom_id)
  shop.add_check("Refunds", "Payments")
  shop.add_check("Filters", "Search")
  shop
}

// At RC3, Checkout needs repeating, Refunds is failing, Filters is passed and Sorting is untested.
pub fn shop_with_three_candidates() -> Shop {
  shop = shop_with_three_checks()
  shop.add_check("Sorting", "Search")
  shop.enter_candidate("")
  shop.pass([checkout, refunds], 1)
  shop.fail_check(filters, 1)
  shop.enter_candidate("Cart")
  shop.enter_candidate("Payments Search")
  shop.pass([filters], 3)
  shop.fail_check(refunds, 3)
  shop
}

// Its one check is Checkout, which Tom has passed on RC1.
pub fn shop_with_passed_checkout() -> Shop {
  shop = shop_with_areas()
  shop.add_check("Checkout", "Cart Payments")
  shop.enter_candidate("")
  shop.pass([checkout], 1)
  shop
}

// Its one check is Checkout, which is untested on RC1. It has none of the release's platforms, iOS
// and Android. This also returns Una, who is on the team too.
pub fn shop_with_untested_checkout() -> (Shop, TestClient) {
  shop = shop_with_areas()
  (una, _) = shop.add_tester("Una")
  shop.add_platforms("iOS Android")
  shop.add_check("Checkout", "Cart Payments", steps: "Pay by card.")
  shop.enter_candidate("")
  (shop, una)
}

// The second check in `mobile_shop`.
pub const receipt = 2

// Checkout has to pass on iOS and Android, and Receipt has no platforms. Tom has passed all of that
// on RC1.
pub fn mobile_shop() -> Shop {
  shop = empty_shop()
  shop.add_areas("Cart Payments")
  shop.add_platforms("iOS Android Web")
  shop.add_check("Checkout", "Cart Payments", on: "iOS Android")
  shop.add_check("Receipt", "Payments")
  shop.enter_candidate("")
  shop.pass([receipt], 1)
  shop.pass([checkout], 1, on: "iOS Android")
  shop
}

// Invites someone and puts them on the team. Returns their client and their id.
pub fn Shop.add_tester(self, name: Str) -> (TestClient, Text) {
  (tester, user_id) = invited(name)
  @mia.send(Server.team.add(@id, [user_id]))
  (tester, user_id)
}

// Here and below, names are separated by spaces.
pub fn Shop.add_areas(self, names: Str) {
  for name in names.words() { _ = @mia.send(Server.areas.add(@id, name)) }
}

pub fn Shop.area_ids(self, names: Str) -> List<Text> {
  @mia.send(Server.areas.list(@id)).filter(it => names.contains(it.name)).map(it => it.id)
}

pub fn Shop.add_platforms(self, names: Str) {
  for name in names.words() { _ = @mia.send(Server.platforms.add(@id, name)) }
}

pub fn Shop.platform_ids(self, names: Str) -> List<Text> {
  all = @mia.send(Server.releases.one(@id)).platforms
  all.filter(it => names.contains(it.name)).map(it => it.id)
}

pub fn Shop.add_check(
  self,
  title: Str,
  covered: Str,
  tester_id: Text? = none,
  on: Str = "",
  steps: Str = "",
) {
  _ = @mia.send(Server.checks.add(@id, CheckDetails {
    title,
    steps,
    areas: @area_ids(covered),
    tester_id,
    platforms: @platform_ids(on),
  }))
}

pub fn Shop.edit_check<E>(
  self,
  number: Int,
  is_wording_only: Bool = false,
  change: fn(edit CheckDetails) fails E,
) {
  was = @entry(number).details
  var now = copy was
  change(edit now)
  _ = @mia.send(Server.checks.update(@id, number, Edit.of(was, now), is_wording_only))
}

pub fn Shop.set_platforms(self, number: Int, names: Str) {
  @edit_check(number, it => { it.platforms = @platform_ids(names) })
}

pub fn Shop.seen(self, number: Int) -> Seen<Glance> {
  Seen.of(@mia.send(Server.checklist.one(@id, number)).glance)
}

pub fn Shop.set_dropped(self, number: Int, is_dropped: Bool) {
  @mia.send(Server.checks.set_dropped(@id, number, @seen(number), is_dropped))
}

// Enters RC1, then RC2, and so on. Each of `narrowed` is an area and its platforms, as in "Cart
// iOS".
pub fn Shop.enter_candidate(self, changed: Str, narrowed: [Str] = []) {
  count = @mia.send(Server.candidates.list(@id)).size
  sent =
    narrowed.map(it => NarrowedTick { area_id: @area_ids(it)[0], platforms: @platform_ids(it) })
  _ = @mia.send(Server.candidates.enter(@id, count, @area_ids(changed), "RC{count + 1}", "", sent))
}

// Returns what a screen that's up to date has of a check.
pub fn Shop.shown(self, number: Int) -> Shown {
  entry = @entry(number)
  Shown { revision: entry.revision, result_count: entry.result_count }
}

// Passes each of these checks, from a screen that's up to date. The tester is Tom, unless `by`
// says otherwise. `on` names the platforms, and without it the result names none.
pub fn Shop.pass(self, numbers: [Int], candidate: Int, on: Str = "", by: TestClient? = none) {
  for number in numbers { @record(number, candidate, :pass, "", on, by) }
}

// This is from a screen that has had no news of the check, which a failure doesn't need.
pub fn Shop.fail_check(
  self,
  number: Int,
  candidate: Int,
  note: Str = "It broke.",
  on: Str = "",
  by: TestClient? = none,
) {
  @record(number, candidate, :failure, note, on, by)
}

fn Shop.record(
  self,
  number: Int,
  candidate: Int,
  outcome: Outcome,
  note: Str,
  on: Str,
  by: TestClient?,
) {
  tester = by else @tom
  platforms: List<Text?> = if on.is_empty() {
    [none]
  } else {
    @platform_ids(on).map(id => some(id))
  }

  expect not platforms.is_empty()
  for platform in platforms {
    shown = if outcome is :pass { @shown(number) } else { Shown {} }
    _ = tester.send(Server.results.record(@id, number, candidate, outcome, note, shown, platform))
  }
}

pub fn Shop.reasons(self) -> List<Text> {
  @mia.send(Server.checklist.list(@id))
    .flat_map(entry => entry.verdicts.map(it => it.reasons[0].text))
}

pub fn Shop.entry(self, number: Int) -> Entry { @mia.send(Server.checklist.one(@id, number)).entry }

pub fn Shop.status(self, number: Int) -> Status { @entry(number).status }

// Opens one of the release's screens, such as "/setup".
pub fn Shop.open(self, person: TestClient, screen: Str = "") -> BrowserTab {
  person.open_tab("/releases/{@id}{screen}")
}

// Returns how a check stands on each of its platforms.
pub fn Shop.statuses(self, number: Int) -> List<Status> {
  @entry(number).verdicts.map(it => it.status)
}

// Returns what History says in each of its cells.
pub fn Shop.history(self) -> List<Text> { @open(@tom, "/history").texts(css("td .sr-only")) }

pub fn Shop.is_refused_shipping(self, candidate: Int) -> Bool {
  @mia.post_call(Server.shipping.ship(@id, candidate)).status() == 400
}

// Returns the titles on a checklist, or in one of its groups.
pub fn titles(tab: BrowserTab, group: Str = "") -> List<Text> {
  tab.texts(css(if group.is_empty() { ".checks a" } else { ".checks[aria-label='{group}'] a" }))
}
