// The emails that a new candidate sends.
import calls { Edit }
import test_tabs { css }
import server/scenarios {
  Checkpoint, TestClient, checkpoint, kill, last_as_reply, power_loss, set_disk_fault, set_peer,
  start, wait,
}
import ../share/ticks { NarrowedTick }
import ./candidates
import ./main { play, race }
import ./people
import ./platforms
import ./releases { Details }
import ./rows { CandidateName, CheckTitle, Note, ReleaseName }
import ./shop {
  Shop, checkout, empty_shop, filters, refunds, shop_with_areas, titles,
  shop_with_untested_checkout,
}
import ./team
import ./areas

with scenarios

// `since` is from just before RC1.
data Team { shop: Shop, una: TestClient, una_id: Text, since: Checkpoint }

// Checkout is on iOS and Android, and only Refunds is assigned, to Tom. On RC1 he has passed
// Checkout on iOS, and Una has passed the rest.
fn team_with_shared_passes() -> Team {
  shop = shop_with_areas()
  (una, una_id) = shop.add_tester("Una")
  shop.add_platforms("iOS Android")
  shop.add_check("Checkout", "Cart Payments", on: "iOS Android")
  shop.add_check("Refunds", "Payments", tester_id: shop.tom_id)
  shop.add_check("Filters", "Search")

  since = checkpoint()
  shop.enter_candidate("")
  shop.pass([checkout], 1, on: "iOS")
  shop.pass([checkout], 1, on: "Android", by: una)
  shop.pass([refunds, filters], 1, by: una)
  Team { shop, una, una_id, since }
}

// Returns whom each email so far went to and the checks that it lists, as in "tom: Cart; Refunds".
pub fn mailed(since: Checkpoint) -> List<Text> {
  wait(5s)
  var found = List<Text>()
  for sent in since.outgoing_calls("MAIL") {
    listed = sent.body.lines().filter_map(line => line.strip_prefix("- "))
    found.push("{sent.header("to").trim().replace("<", "").cut('@').0}: {listed.join("; ")}")
  }

  found.sorted()
}

fn Team.mailed(self) -> List<Text> { mailed(@since) }

// Returns the subject and the text of the one email that someone has had.
fn Team.only_email(self, name: Str) -> (Text, Text) {
  all = @since.outgoing_calls("MAIL {name}@example.com")
  expect all.size == 1
  (all[0].header("subject"), all[0].body.lines().join("\n"))
}

test "each tester is emailed what the candidate reopened of theirs, and only once" with test_tabs {
  play(() => {
    team = team_with_shared_passes()
    shop = team.shop
    expect team.mailed() == []
    tab = shop.open(shop.mia)
    tab.click("New candidate")
    tab.click(test_tabs.role(:checkbox, "Payments"))
    tab.type("Notes for testers (optional)", "Build 812")
    expect tab.texts(css(".preview li")) == ["Checkout on iOS and Android", "Refunds"]
    tab.click("Enter candidate")
    expect team.mailed() == ["tom: Checkout on iOS; Refunds", "una: Checkout on Android"]

    (subject, text) = team.only_email("tom")
    expect subject == "Shop 4.2: RC2 reopens 2 of your checks"
    expect text == """
      RC2 changed Payments. Please repeat:

      - Checkout on iOS
      - Refunds

      Notes for testers:
      Build 812

      Open the checklist:
      https://app.example/releases/{shop.id}
      """

    (her_subject, her_text) = team.only_email("una")
    expect her_subject == "Shop 4.2: RC2 reopens 1 of your checks"
    expect her_text == text.replace("iOS\n- Refunds", "Android")
    (_, some(path)) = her_text.cut_text("https://app.example") else panic("there's no link")
    expect titles(team.una.open_tab(path), "Needs repeating") == ["Checkout", "Refunds"]

    shop.enter_candidate("Payments")
    expect team.mailed().size == 2
  })
}

test "a narrowed tick is mailed to its platform's tester, and later changes send nothing" {
  play(() => {
    team = team_with_shared_passes()
    shop = team.shop
    shop.enter_candidate("", narrowed: ["Cart Android"])
    expect team.mailed() == ["una: Checkout on Android"]
    expect team.only_email("una").1 == """
      RC2 changed Cart (Android). Please repeat:

      - Checkout on Android

      Open the checklist:
      https://app.example/releases/{shop.id}
      """

    ios = some(shop.platform_ids("iOS"))
    shop.mia.send(Server.candidates.add_missed_area(shop.id, 2, shop.area_ids("Cart")[0], ios))
    shop.mia.send(Server.candidates.add_missed_area(shop.id, 2, shop.area_ids("Search")[0]))
    shop.edit_check(refunds, it => { it.steps = "Refund twice." })
    expect shop.mia.send(Server.releases.one(shop.id)).progress.reopened == 3
    expect team.mailed() == ["una: Checkout on Android"]
  })
}

test "an assigned check goes whole to its tester, and counts once" {
  play(() => {
    team = team_with_shared_passes()
    team.shop.edit_check(checkout, it => { it.tester_id = team.una_id })
    team.shop.enter_candidate("Cart Search")
    expect team.mailed() == ["una: Checkout on iOS and Android; Filters"]
    (subject, text) = team.only_email("una")
    expect subject == "Shop 4.2: RC2 reopens 2 of your checks"
    expect text.starts_with("RC2 changed Cart and Search.")
  })
}

test "a failure goes to whoever found it, and the manager and a dropped check send nothing" {
  play(() => {
    team = team_with_shared_passes()
    shop = team.shop
    shop.fail_check(filters, 1)
    shop.pass([checkout], 1, on: "iOS", by: shop.mia)
    shop.set_dropped(refunds, true)
    shop.enter_candidate("Payments Search")
    expect team.mailed() == ["tom: Filters", "una: Checkout on Android"]
  })
}

test "a check that's still failing is mailed for the platform that was reopened" with test_tabs {
  play(() => {
    team = team_with_shared_passes()
    shop = team.shop
    shop.edit_check(checkout, it => { it.tester_id = shop.tom_id })
    shop.fail_check(checkout, 1, on: "Android", by: team.una)
    shop.enter_candidate("", narrowed: ["Cart iOS"])
    expect shop.status(checkout) is :failed
    expect team.mailed() == ["tom: Checkout on iOS"]
    expect shop.tom.open_tab("/").is_visible("1 for you")
    shop.pass([checkout], 2, on: "iOS")
    expect shop.tom.send(Server.releases.one(shop.id)).progress.mine == 0
  })
}

// Once it's reopened, the row tells of Una's pass, since that's on the newest candidate.
test "a check goes by the failure that it was showing, and not by its newest result" {
  play(() => {
    team = team_with_shared_passes()
    shop = team.shop
    shop.enter_candidate("")
    shop.pass([filters], 2, by: team.una)
    shop.fail_check(filters, 1)
    shop.enter_candidate("Search")
    expect team.mailed() == ["tom: Filters"]
  })
}

test "a check that only an edit had reopened is mailed, and an untested one isn't" {
  play(() => {
    team = team_with_shared_passes()
    team.shop.edit_check(filters, it => { it.steps = "Sort by price." })
    team.shop.add_check("Typos", "Search", tester_id: team.shop.tom_id)
    team.shop.enter_candidate("Search")
    expect team.mailed() == ["una: Filters"]
  })
}

test "an email waits for the relay, through a restart, and tells of the candidate as it was" {
  play(() => {
    team = team_with_shared_passes()
    shop = team.shop
    set_peer("smtp", each(:down, :status(451), :status(550)))
    entering = Server.candidates.enter(shop.id, 1, shop.area_ids("Search"), "RC2")
    began = Clock.monotonic()
    expect shop.mia.send(entering) == 2 and Clock.monotonic() - began < 1s

    shop.pass([filters], 2, by: team.una)
    shop.edit_check(filters, it => { (it.title, it.tester_id) = ("Sorting", shop.tom_id) })
    if each(true, false) { kill() } else { power_loss() }
    start([])
    wait(each(1m, 120h))
    set_peer("smtp", :ok)
    wait(1h)
    expect team.mailed() == ["una: Filters"]
  })
}

// The server can't tell whether the relay kept it, and mailboxes hide a copy with the same id.
test "a relay that never confirms holds up no candidate, and gets the same email again" {
  play(() => {
    team = team_with_shared_passes()
    set_peer("smtp", :stall)
    began = Clock.monotonic()
    for changed in ["Search", ""] { team.shop.enter_candidate(changed) }
    expect Clock.monotonic() - began < 1s and team.mailed() == ["una: Filters"]

    set_peer("smtp", :ok)
    wait(1h)
    [first, second] = team.since.outgoing_calls("MAIL") else panic("it isn't sent just twice")
    expect first.header("message-id").contains("@")
    expect first.header("message-id") == second.header("message-id") and first.body == second.body
  })
}

test "a refused candidate sends nothing, and one that's sent again is mailed once" with test_tabs {
  play(() => {
    team = team_with_shared_passes()
    tab = team.shop.open(team.shop.mia)
    tab.click("New candidate")
    tab.click(test_tabs.role(:checkbox, "Search"))
    tab.type("Name", "rc1")
    tab.click("Enter candidate")
    expect tab.is_visible("Another candidate has that name.") and team.mailed() == []

    tab.type("Name", "RC2")
    tab.set_network(:lost_reply(1))
    tab.click("Enter candidate")
    wait(1m)
    expect tab.count(css("dialog")) == 0
    expect team.shop.mia.send(Server.candidates.list(team.shop.id)).map(it => it.name)
      == ["RC2", "RC1"]
    expect team.mailed() == ["una: Filters"]
  })
}

test "a candidate that couldn't be saved sends nothing" {
  play(() => {
    team = team_with_shared_passes()
    entering = Server.candidates.enter(team.shop.id, 1, team.shop.area_ids("Search"), "RC2")
    set_disk_fault(:full)
    expect team.shop.mia.send(entering) fails _
    set_disk_fault(:ok)
    start([])
    expect team.mailed() == []
  })
}

test "of two candidates that arrive together, just the one that's entered is mailed" {
  play(() => {
    team = team_with_shared_passes()
    (id, mia) = (copy team.shop.id, copy team.shop.mia)
    changed = ["Search", "Cart"].map(it => team.shop.area_ids(it))
    statuses = race(2, each(0, 1), each(0ms, 5ms), i => {
      mia.post_call(Server.candidates.enter(id, 1, changed[i], "Build {i}")).status()
    })

    expect statuses.sorted() == [200, 400]
    if statuses[0] == 200 {
      expect team.mailed() == ["una: Filters"]
    } else {
      expect team.mailed() == ["tom: Checkout on iOS", "una: Checkout on Android"]
    }
  })
}

fn restore_settings() {
  start(["MAIL_FROM=app@example.com", "SITE_URL=https://app.example"])
}

test "a site that can't send mail enters a candidate, and never mails it" {
  play(() => {
    team = team_with_shared_passes()
    start([each("MAIL_FROM=", "SITE_URL=")])
    team.shop.enter_candidate("Search")
    expect team.shop.status(filters) is :reopened and team.mailed() == []

    restore_settings()
    team.shop.enter_candidate("", narrowed: ["Cart iOS"])
    wait(1h)
    expect team.mailed() == ["tom: Checkout on iOS"]
  })
}

test "an email that's waiting outlasts a start with bad settings" {
  play(() => {
    team = team_with_shared_passes()
    set_peer("smtp", :down)
    team.shop.enter_candidate("Search")
    start(["MAIL_FROM="])
    set_peer("smtp", :ok)
    wait(1h)
    expect team.mailed() == []
    restore_settings()
    wait(1h)
    expect team.mailed() == ["una: Filters"]
  })
}

test "a leaver's assigned check goes to whoever passed it, and his own passes go to nobody" {
  play(() => {
    team = team_with_shared_passes()
    team.shop.mia.send(Server.team.remove(team.shop.id, team.shop.tom_id))
    team.shop.enter_candidate("Payments")
    expect team.mailed() == ["una: Checkout on Android; Refunds"]
  })
}

test "someone who is disabled isn't mailed" {
  play(() => {
    team = team_with_shared_passes()
    team.shop.mia.send(Server.people.set_disabled(team.shop.tom_id, true))
    team.shop.enter_candidate("Payments")
    expect team.mailed() == ["una: Checkout on Android"]
  })
}

test "an email that's waiting isn't sent to someone who has since lost the release" {
  play(() => {
    team = team_with_shared_passes()
    shop = team.shop
    set_peer("smtp", :down)
    shop.enter_candidate("Payments")
    if each(true, false) {
      shop.mia.send(Server.team.remove(shop.id, shop.tom_id))
    } else {
      shop.mia.send(Server.people.set_disabled(shop.tom_id, true))
    }

    set_peer("smtp", :ok)
    wait(1h)
    expect team.mailed() == ["una: Checkout on Android"]
  })
}

// Reopens Filters, which Una passed, and returns her email's subject.
fn subject_given(
  release: ReleaseName,
  candidate: CandidateName,
  title: CheckTitle,
  note: Note,
) -> Text {
  team = team_with_shared_passes()
  shop = team.shop
  renaming = Edit.of(Details { name: "Shop 4.2" }, Details { name: release })
  _ = shop.mia.send(Server.releases.update(shop.id, renaming))
  shop.edit_check(filters, it => { it.title = title })
  _ = shop.mia.send(Server.candidates.enter(shop.id, 1, shop.area_ids("Search"), candidate, note))
  expect team.mailed().size == 1
  (subject, text) = team.only_email("una")
  expect text.ends_with("https://app.example/releases/{shop.id}")
  subject
}

test "a line break in a name neither loses the email nor adds a header to it" {
  play(() => {
    subject =
      subject_given("Café\t4.2", "2\r\nBcc: eve@example.com", "A\u{0}\rB", "Hi\r\n.\r\nQUIT")
    expect subject == "Café 4.2: 2  Bcc: eve@example.com reopens 1 of your checks"
  })
}

test "any text can be mailed" (release: ReleaseName, title: CheckTitle, note: Note) {
  play(() => {
    expect subject_given(release, "RC2", title, note).ends_with(": RC2 reopens 1 of your checks")
  })
}

test "a line break in a title doesn't add a line to the list" {
  play(() => {
    (shop, _) = shop_with_untested_checkout()
    shop.add_check("Refunds\n- Filters", "Search")
    shop.pass([2], 1)
    since = checkpoint()
    shop.enter_candidate("Search")
    expect mailed(since) == ["tom: Refunds - Filters"]
  })
}

test "whichever way a line is broken in any title or name, the email reads as with a space" {
  play(() => {
    gap = each(" ", "\n", "\r", "\u{B}", "\u{C}", "\u{1E}", "\u{85}", "\u{2028}", "\u{2029}")
    (shop, since) = (empty_shop(), checkpoint())
    renaming = Edit.of(Details { name: "Shop 4.2" }, Details { name: "Shop{gap}- 5" })
    _ = shop.mia.send(Server.releases.update(shop.id, renaming))
    (area, platform) = ("Cart{gap}- A", "iOS{gap}- B")
    area_id = shop.mia.send(Server.areas.add(shop.id, area))
    platform_id = shop.mia.send(Server.platforms.add(shop.id, platform))
    shop.add_check("Checkout{gap}- C", area, on: platform)
    shop.enter_candidate("")
    shop.pass([checkout], 1, on: platform)
    narrowed = [NarrowedTick { area_id, platforms: [platform_id] }]
    _ = shop.mia.send(Server.candidates.enter(shop.id, 1, [], "RC{gap}- D", "Get\nit", narrowed))

    wait(5s)
    sent = last_as_reply(since.outgoing_calls("MAIL tom@example.com"))
    expect sent.header("subject") == "Shop - 5: RC - D reopens 1 of your checks"
    expect sent.body.lines().join("\n") == """
      RC - D changed Cart - A (iOS - B). Please repeat:

      - Checkout - C on iOS - B

      Notes for testers:
      Get
      it

      Open the checklist:
      https://app.example/releases/{shop.id}
      """
  })
}
