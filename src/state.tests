// These tests break each rule on purpose. The mutations never do, so nothing else would notice if a
// rule were weakened.
import ../share/ticks { NarrowedTick }

// Mia manages the release "r", and Tom tests it.
fn sample_state() -> State {
  var sample = State {}
  platforms = ["ios", "web"].map(id => rows.Platform { id, name: id })
  sample.releases.insert("r", Release {
    name: "4.2",
    manager_id: "mia",
    tester_ids: ["tom"],
    platforms,
  })

  for id in ["cart", "search", "mail"] { sample.areas.insert(("r", id), Area { id, name: id }) }
  sample.checks.insert(("r", 1), covering(1, "cart"))
  sample.candidates.insert(("r", 1), changing(1, []))
  sample.candidates.insert(("r", 2), changing(2, ["search"]))
  sample.results.insert(("r", 1, "a"), pass_by("tom", 1))
  sample
}

fn pass_by(
  tester_id: Str,
  candidate: Int,
  revision: Int = 0,
  seen: Size? = 0,
  platform: Text? = none,
  had: [Text] = [],
) -> Private<TestResult> {
  Private("r", TestResult {
    candidate,
    outcome: :pass,
    tester_id,
    recorded_at: Moment.epoch(),
    revision,
    seen,
    platform,
    check_platforms: had,
  })
}

fn changing(number: Int, changed: [Text]) -> Candidate {
  Candidate { number, name: "RC{number}", changed, entered_at: Moment.epoch() }
}

fn covering(number: Int, area_id: Str) -> Check {
  Check { number, title: "Works", areas: [area_id] }
}

// Max is a manager of other releases, and Sam is a tester of other releases.
table role_of(user_id: Str) -> Role {
  "ada"          => :admin
  "mia" or "max" => :manager
  else           => :tester
}

fn is_allowed(user_id: Str, make_edit: fn(edit State)) -> Bool {
  is_allowed_from(sample_state(), user_id, make_edit)
}

fn is_allowed_from(before: State, user_id: Str, make_edit: fn(edit State)) -> Bool {
  var after = copy before
  var tx = saved_state.fake_tx(user_id, Moment.epoch(), role_of(user_id).rank())
  make_edit(edit after)
  saved_state.run_rules(before, after, edit tx)
  tx.broken_rule is none
}

test "only a manager can set someone else's name" {
  expect is_allowed(each("tom", "mia"), db => db.names.put("tom", "Tom"))
  expect not is_allowed("sam", db => db.names.put("tom", "Tom"))
}

test "a result that was saved without a name keeps the one that its tester had" {
  var db = sample_state()
  db.set_name("tom", "Tom")
  expect not is_allowed_from(db, "tom", it => it.names.put("tom", "Thomas"))
  expect is_allowed_from(db, "tom", it => it.set_name("tom", "Thomas"))

  recorded = db.read_results(private_rows.read_as("r"), 1)[0]
  event = Event { user_id: "tom", deed: "passed “Works” on RC1", at: Moment.epoch() }
  for name in ["Thomas", "Tommy", "T"] {
    expect db.tester_of(recorded) == "Tom" and db.author_of(event) == "Tom"
    db.set_name("tom", name)
  }

  expect not is_allowed_from(db, "tom", it => it.original_names.remove("tom"))
}

test "a new result has its tester's present name" {
  var named = sample_state()
  named.set_name("tom", "Tom")
  expect not is_allowed_from(named, "tom", db => db.results.put(("r", 1, "b"), pass_by("tom", 2)))
}

test "no two teammates come to share a name, but those who already do stay" {
  var db = sample_state()
  for (id, name) in [("mia", "Mia"), ("tom", "Tom"), ("sam", "TOM"), ("una", "Una")] {
    db.names.put(id, name)
    db.original_names.put(id, name)
  }

  expect not is_allowed_from(db, "tom", it => it.names.put("tom", " mia "))
  expect is_allowed_from(db, "sam", it => it.names.put("sam", "Mia"))
  expect not is_allowed_from(db, "mia", it => do_work(edit it, :add_tester))

  do_work(edit db, :add_tester)
  expect is_allowed_from(db, "sam", it => it.set_name("sam", each("Tom", "Sam")))
  expect is_allowed_from(db, "mia", it => edit_release(edit it, r => r.tester_ids.push("una")))
  expect is_allowed_from(db, "mia", it => ship(edit it, 2))
}

test "only a manager starts a release, as her own" {
  expect is_allowed("max", db => db.releases.put("new", Release { name: "5", manager_id: "max" }))
  toms = Release { name: "5", manager_id: "tom" }
  expect not is_allowed(each("max", "tom"), db => db.releases.put("new", toms))
}

fn edit_release(edit db: State, change: fn(edit Release)) { _ = db.releases.update("r", change) }

fn hand_to_max(edit db: State, tester_ids: [Text]) {
  edit_release(edit db, it => { (it.manager_id, it.tester_ids) = ("max", tester_ids) })
}

test "only its manager changes a release, though an admin can hand it over" {
  expect is_allowed("mia", db => edit_release(edit db, it => { it.name = "5" }))
  expect not is_allowed(each("tom", "max", "ada"), db => edit_release(edit db, it => {
    it.name = "5"
  }))

  expect is_allowed("ada", db => hand_to_max(edit db, ["tom", "mia"]))
  expect not is_allowed("max", db => hand_to_max(edit db, ["tom", "mia"]))
  expect not is_allowed(
    each("sam", "ada"),
    db => edit_release(edit db, it => it.tester_ids.push("sam")),
  )
  expect not is_allowed("mia", db => db.releases.remove("r"))
}

test "an admin who hands a release over can't add or remove a tester" {
  expect not is_allowed("ada", db => hand_to_max(edit db, [each("tom", "mia")]))
  expect not is_allowed("ada", db => hand_to_max(edit db, ["tom", "mia", "sam"]))
}

test "only its manager plans a release" {
  user_id = each("mia", "tom", "max", "ada")
  is_hers = user_id == "mia"
  expect is_allowed(user_id, db => db.areas.remove(("r", "mail"))) == is_hers
  expect is_allowed(user_id, db => db.checks.put(("r", 2), covering(2, "cart"))) == is_hers
  expect is_allowed(user_id, db => db.candidates.put(("r", 3), changing(3, []))) == is_hers
}

test "a platform is never renamed" {
  expect is_allowed("mia", db => edit_release(edit db, it => it.platforms.truncate(1)))
  expect not is_allowed("mia", db => edit_release(edit db, it => { it.platforms[0].name = "TV" }))
}

test "a check is never erased" {
  expect not is_allowed("mia", db => db.checks.remove(("r", 1)))
}

fn edited(check: Check, only_on: [Text] = []) -> Check {
  Check { ..check, edits: [CheckEdit { editor_name: "Mia", candidate: 2, only_on }] }
}

fn running_on(platforms: [Text]) -> Check { Check { ..covering(1, "cart"), platforms } }

fn may_replace(was: Check, now: Check) -> Bool {
  var before = sample_state()
  before.checks.put(("r", 1), was)
  is_allowed_from(before, "mia", db => db.checks.put(("r", 1), now))
}

test "new platforms take an edit, which only spares the others if it adds to them" {
  (plain, one, two) = (running_on([]), running_on(["ios"]), running_on(["ios", "web"]))
  expect may_replace(one, edited(two, only_on: ["web"]))
  expect not may_replace(one, two) and not may_replace(one, edited(two, only_on: ["ios"]))
  for (was, now) in [(plain, one), (two, one), (one, plain)] {
    expect may_replace(was, edited(now)) and not may_replace(was, edited(now, only_on: ["ios"]))
  }
}

test "a check only has platforms that exist" {
  expect not may_replace(running_on([]), edited(running_on(["tv"])))
  var before = sample_state()
  before.checks.put(("r", 1), running_on(["web"]))
  expect not is_allowed_from(
    before,
    "mia",
    db => edit_release(edit db, it => it.platforms.truncate(1)),
  )
}

test "a check's edits are never forgotten, and new areas take one" {
  expect is_allowed("mia", db => db.checks.put(("r", 1), edited(covering(1, "mail"))))
  expect not is_allowed("mia", db => db.checks.put(("r", 1), covering(1, "mail")))
  expect not is_allowed("mia", db => db.checks.put(("r", 2), edited(covering(2, "mail"))))

  var before = sample_state()
  before.checks.put(("r", 2), edited(covering(2, "cart")))
  expect not is_allowed_from(before, "mia", db => db.checks.put(("r", 2), covering(2, "cart")))
}

test "no pass is taken for an edit that's still to come, and no edit could cash one in" {
  early = pass_by("tom", 2, revision: 1)
  expect not is_allowed("tom", db => db.results.put(("r", 1, "b"), early))

  var before = sample_state()
  before.candidates.put(("r", 3), changing(3, ["cart"]))
  before.results.put(("r", 1, "b"), early)
  expect not is_allowed_from(
    before,
    "mia",
    db => db.checks.put(("r", 1), edited(covering(1, "mail"))),
  )
}

test "a check only covers areas that exist" {
  expect not is_allowed("mia", db => db.checks.put(("r", 2), covering(2, "nowhere")))
  expect not is_allowed("mia", db => db.areas.remove(("r", "cart")))
}

test "a candidate only changes areas that exist" {
  expect not is_allowed("mia", db => db.candidates.put(("r", 3), changing(3, ["nowhere"])))
  expect not is_allowed("mia", db => db.areas.remove(("r", "search")))
}

test "a candidate only ever gains ticks" {
  expect is_allowed("mia", db => db.candidates.put(("r", 2), changing(2, ["search", "cart"])))
  expect not is_allowed("mia", db => db.candidates.put(("r", 2), changing(2, ["cart"])))
  expect not is_allowed("mia", db => db.candidates.remove(("r", 2)))
  renamed = Candidate { ..changing(2, ["search"]), name: "Final" }
  expect not is_allowed("mia", db => db.candidates.put(("r", 2), renamed))
}

fn narrowing(area_id: Str, platforms: [Text]) -> Candidate {
  Candidate { ..changing(2, []), narrowed: [NarrowedTick { area_id, platforms }] }
}

test "a tick can be widened to platforms that exist, but is never narrowed" {
  expect not is_allowed("mia", db => db.candidates.put(("r", 2), narrowing("search", [
    "ios", "web",
  ])))
  var before = sample_state()
  before.candidates.put(("r", 2), narrowing("search", ["web"]))
  for wider in [narrowing("search", ["ios", "web"]), changing(2, ["search"])] {
    expect is_allowed_from(before, "mia", db => db.candidates.put(("r", 2), wider))
  }

  for other in [
    narrowing("search", ["ios"]),
    narrowing("mail", ["web"]),
    narrowing("search", ["web", "tv"]),
  ] {
    expect not is_allowed_from(before, "mia", db => db.candidates.put(("r", 2), other))
  }

  expect not is_allowed_from(
    before,
    "mia",
    db => edit_release(edit db, it => it.platforms.truncate(1)),
  )
}

test "a result is never changed or removed" {
  expect not is_allowed("tom", db => db.results.put(("r", 1, "a"), pass_by("tom", 2)))
  expect not is_allowed(each("tom", "mia"), db => db.results.remove(("r", 1, "a")))
}

test "a result goes after its check's earlier ones" {
  expect is_allowed("tom", db => db.results.put(("r", 1, "b"), pass_by("tom", 2)))
  expect not is_allowed("tom", db => db.results.put(("r", 1, "A"), pass_by("tom", 2)))
}

test "an id that would sort too early isn't used for a result" {
  expect sample_state().id_after_results("r", 1, "b") == "b"
  expect sample_state().id_after_results("r", 1, each("A", "a")) == "a+"
}

test "the team records results in their own names, for what exists" {
  expect is_allowed("tom", db => db.results.put(("r", 1, "b"), pass_by("tom", each(1, 2))))
  expect not is_allowed("mia", db => db.results.put(("r", 1, "b"), pass_by("tom", 2)))
  expect not is_allowed("sam", db => db.results.put(("r", 1, "b"), pass_by("sam", 2)))
  expect not is_allowed("tom", db => db.results.put(("r", 1, "b"), pass_by("tom", 3)))
  expect not is_allowed("tom", db => db.results.put(("r", 2, "b"), pass_by("tom", 2)))
}

test "a new result says what its screen had, and that's no more than there was" {
  expect not is_allowed("tom", db => db.results.put(("r", 1, "b"), pass_by("tom", 2, seen: none)))
  expect not is_allowed("tom", db => db.results.put(("r", 1, "b"), pass_by("tom", 2, seen: 2)))
}

test "a result's platform is the release's, and it says truly which its check had" {
  for (platform, had, is_fair) in [("web", 0, true), ("tv", 0, false), ("web", 1, false)] {
    recorded = pass_by("tom", 2, platform: platform, had: List.filled(had, Text("web")))
    expect is_allowed("tom", db => db.results.put(("r", 1, "b"), recorded)) == is_fair
  }
}

test "a platform that a result names isn't removed" {
  var before = sample_state()
  before.results.put(("r", 1, "b"), pass_by("tom", 2, platform: "web"))
  expect not is_allowed_from(
    before,
    "mia",
    db => edit_release(edit db, it => it.platforms.truncate(1)),
  )
}

test "a dropped check takes no results" {
  var dropped = sample_state()
  dropped.checks.put(("r", 1), Check { ..covering(1, "cart"), is_dropped: true })
  expect not is_allowed_from(dropped, "tom", db => db.results.put(("r", 1, "b"), pass_by("tom", 2)))
}

fn ship(edit db: State, candidate: Int) {
  edit_release(edit db, it => { it.stage = :shipped(candidate, Moment.epoch()) })
}

test "only the manager ships, and only the newest candidate" {
  expect is_allowed("mia", db => ship(edit db, 2))
  expect not is_allowed(each("tom", "max", "ada"), db => ship(edit db, 2))
  expect not is_allowed("mia", db => ship(edit db, 1))
}

test "nothing ships with a check that's untested or reopened, or with none" {
  expect not is_allowed("mia", db => {
    match each("untested", "reopened", "none") {
      "untested" => db.checks.put(("r", 2), covering(2, "cart"))
      "reopened" => db.candidates.put(("r", 2), changing(2, ["search", "cart"]))
      else => db.checks.put(("r", 1), Check { ..covering(1, "cart"), is_dropped: true })
    }

    ship(edit db, 2)
  })
}

test "nothing ships with a platform that has no pass" {
  var before = sample_state()
  before.checks.put(("r", 1), running_on(["ios", "web"]))
  for platform in ["ios", "web"] {
    expect not is_allowed_from(before, "mia", db => ship(edit db, 2))
    before.results.put(("r", 1, platform), pass_by("tom", 2, platform: platform, had: [
      "ios", "web",
    ]))
  }

  expect is_allowed_from(before, "mia", db => ship(edit db, 2))
}

test "a release that has shipped never changes" {
  var shipped = sample_state()
  ship(edit shipped, 2)
  expect not is_allowed_from(shipped, "mia", db => edit_release(edit db, it => {
    it.stage = :open
  }))

  expect not is_allowed_from(shipped, "mia", db => db.checks.put(("r", 2), covering(2, "cart")))
  expect not is_allowed_from(shipped, "tom", db => db.results.put(("r", 1, "b"), pass_by("tom", 2)))
}

test "a shelved release is only resumed or handed over" {
  var shelved = sample_state()
  edit_release(edit shelved, it => { it.stage = :shelved })
  expect is_allowed_from(shelved, "mia", db => edit_release(edit db, it => { it.stage = :open }))
  expect is_allowed_from(shelved, each("mia", "ada"), db => hand_to_max(edit db, ["tom", "mia"]))

  for work in Work.all {
    expect is_allowed("mia", db => do_work(edit db, work))
    expect not is_allowed_from(shelved, "mia", db => do_work(edit db, work))
  }
}

type Work = rename | add_tester | remove_area | add_check | add_candidate | record | ship

fn do_work(edit db: State, work: Work) {
  match work {
    :rename => edit_release(edit db, it => { it.name = "5" })
    :add_tester => edit_release(edit db, it => it.tester_ids.push("sam"))
    :remove_area => db.areas.remove(("r", "mail"))
    :add_check => db.checks.put(("r", 2), covering(2, "cart"))
    :add_candidate => db.candidates.put(("r", 3), changing(3, []))
    :record => db.results.put(("r", 1, "b"), pass_by("mia", 2))
    :ship => ship(edit db, 2)
  }
}

test "checks and candidates are numbered in order" {
  expect not is_allowed("mia", db => db.checks.put(("r", each(2, 3)), covering(3, "cart")))
  expect not is_allowed("mia", db => db.candidates.put(("r", each(3, 4)), changing(4, [])))
}

test "a release's activity is never rewritten" {
  var logged = sample_state()
  event = Event { user_id: "mia", deed: "dropped “Works”", at: Moment.epoch() }
  logged.events.insert(("r", "a"), Private("r", event))
  expect not is_allowed_from(logged, "mia", db => db.events.remove(("r", "a")))
}
