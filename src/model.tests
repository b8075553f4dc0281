// Plays generated steps on the real server and on a plain model, and compares them after each. This
// covers what the proofs leave out: a panic, a rule that refuses a fair change, and a restart.
import server/scenarios { TestClient, checkpoint, kill, move_clock, start }
import ../share/statuses { Status }
import ../share/cells { unpack }
import ../share/wording
import ./candidates
import ./checklist
import ./history
import ./main { play }
import ./releases
import ./repeat_mail { mailed }
import ./results { Shown }
import ./rows { Outcome }
import ./shipping
import ./shop { Shop, shop_with_three_checks }

table Part | title: Str {
  cart     | "Cart"
  payments | "Payments"
  search   | "Search"
}

table Device | title: Str {
  ios        | "iOS"
  web        | "Web"
}

table Which | title: Str {
  checkout  | "Checkout"
  refunds   | "Refunds"
  filters   | "Filters"
}

// They take turns to record results, at one screen.
type Tester = tom | una

// How many candidates before the newest.
type Age = newest | previous | older

// Whether the screen has caught up since it last recorded a result for the check.
type Screen = fresh | stale

// Each is played with one of the checks, which those about a candidate or the server ignore.
type Step =
  | record(Device?, Age, Outcome, Screen)
  | enter(Part?, Device?)
  | tick(Age, Part, Device?)
  | add_or_remove(Device)
  | cover(Part, is_wording_only: Bool)
  | rewrite(is_wording_only: Bool)
  | reassign
  | drop_or_restore
  | shelve_and_resume
  | restart_earlier

type StepWithDevice = Step
  where it is :record(_, _, _, _) | :enter(some(_), _) | :tick(_, _, _) | :add_or_remove(_)

type Steps = List<(Which, Step)> where it.size <= 16
type StepsWithDevices = List<StepWithDevice> where it.size <= 16

data ModelPass { candidate: Int, tester: Tester }
data ModelFailure { candidate: Int, tester: Tester, is_seen: Bool = false }

// Unlike the server, this forgets a failure once it's cleared, and every result at an edit.
data ModelLine {
  device: Device?,
  passes: List<ModelPass> = [],
  failures: List<ModelFailure> = [],
  last_tested: Int? = none,
  last_tester: Tester = :tom,
  edited_on: Int = 0,
  has_unseen_edit: Bool = false,
}

// Each begins with no platforms, and a pass on RC1. It keeps a line for every device, in use or
// not.
data ModelCheck {
  covered: List<Part>,
  devices: List<Device> = [],
  lines: List<ModelLine> = [
    ModelLine { device: none, passes: [ModelPass { candidate: 1, tester: :tom }], last_tested: 1 },
    ModelLine { device: :ios },
    ModelLine { device: :web },
  ],
  on_screen: Shown = Shown {},
  is_dropped: Bool = false,
  is_toms: Bool = false,
}

fn ModelCheck.present_lines(self) -> List<ModelLine> {
  @lines.filter(line => line.device.map(it => @devices.has(it)) else @devices.is_empty())
}

// A tick with no device is for all of them.
data ModelTick { part: Part, device: Device? = none }

data Model {
  checks: List<ModelCheck>,
  changes: List<List<ModelTick>>,
  una: TestClient,
  next_tester: Tester = :una,
  emails: List<Text> = [],
}

fn Model.candidate(self, age: Age) -> Int { max(1, @changes.size - Int(age)) }

fn Model.next_change(self, check: ModelCheck, line: ModelLine, tested: Int) -> Int? {
  for number in tested + 1..=@changes.size {
    for tick in @changes[number - 1] {
      is_there = tick.device is none or line.device is none or tick.device == line.device
      if is_there and check.covered.has(tick.part) { return number }
    }
  }

  none
}

fn Model.line_status(self, check: ModelCheck, line: ModelLine) -> Status {
  if line.last_tested is none { return :untested }
  if line.failures.any(it => @next_change(check, line, it.candidate) is none) { return :failed }
  if line.passes.any(it => @next_change(check, line, it.candidate) is none) {
    :passed
  } else {
    :reopened
  }
}

fn Model.line_statuses(self, check: ModelCheck) -> List<Status> {
  check.present_lines().map(line => @line_status(check, line))
}

fn Model.status(self, check: ModelCheck) -> Status {
  for status in [Status.failed, :reopened, :untested] {
    if @line_statuses(check).has(status) { return status }
  }

  :passed
}

// Returns whose pass or failure a line shows.
fn Model.shown_tester(self, check: ModelCheck, line: ModelLine) -> Tester {
  open = line.failures.filter(it => @next_change(check, line, it.candidate) is none)
  standing = line.passes.filter(it => @next_change(check, line, it.candidate) is none)
  open.last()?.tester
    else standing.sorted_by(it => it.candidate).last()?.tester
    else line.last_tester
}

fn Model.enter(edit self, ticked: [ModelTick]) {
  before = copy self
  @changes.push(ticked)
  for tester in Tester.all {
    var listed = List<Text>()
    for i, check in before.checks {
      theirs = check.present_lines().filter(line => {
        tested = line.last_tested else return false
        goes_to = if check.is_toms { Tester.tom } else { before.shown_tester(check, line) }
        @next_change(check, line, tested) == @changes.size and goes_to == tester
      })

      if check.is_dropped or theirs.is_empty() { continue }
      devices = theirs.filter_map(line => line.device.map(it => Text(it.title)))
      listed.push("{Which.all[i].title}{wording.on(devices)}")
    }

    if not listed.is_empty() { @emails.push("{tester.name}: {listed.join("; ")}") }
  }
}

fn Model.reopen(edit self, which: Which, only_on: Device? = none) {
  newest = @changes.size
  for edit line in @checks[Int(which)].lines {
    if only_on is not none and line.device != only_on { continue }
    (line.passes, line.failures, line.edited_on) = ([], [], newest)
    line.has_unseen_edit = true
  }
}

fn ModelCheck.take_result(
  edit self,
  tester: Tester,
  device: Device?,
  tested: Int,
  outcome: Outcome,
) {
  is_failure = outcome is :failure
  present = @present_lines().map(line => line.device)
  counts_on = present.filter(it => it == device or (is_failure and (it is none or device is none)))
  for edit line in @lines {
    // A check that loses its last platform needs repeating, if any of them had a result.
    if counts_on.has(line.device) or (line.device is none and not counts_on.is_empty()) {
      if tested >= (line.last_tested else 0) { line.last_tester = tester }
      line.last_tested = max(line.last_tested else 0, tested)
    }

    if not counts_on.has(line.device) { continue }
    if is_failure {
      line.failures.push(ModelFailure { candidate: tested, tester })
    } else if tested >= line.edited_on and not line.has_unseen_edit {
      line.passes.push(ModelPass { candidate: tested, tester })
      line.failures.retain(it => it.candidate > tested or not it.is_seen)
    }
  }
}

fn record(
  shop: Shop,
  edit model: Model,
  which: Which,
  device: Device?,
  age: Age,
  outcome: Outcome,
  screen: Screen,
) {
  (tested, tester) = (model.candidate(age), model.next_tester)
  client = if tester is :tom { copy shop.tom } else { copy model.una }
  model.next_tester = if tester is :tom { :una } else { :tom }
  edit check = model.checks[Int(which)]
  if screen is :fresh {
    check.on_screen = shop.shown(Int(which) + 1)
    for edit line in check.lines {
      line.has_unseen_edit = false
      for edit failure in line.failures { failure.is_seen = true }
    }
  }

  platform = device.map(it => shop.platform_ids(it.title)[0])
  recording = Server.results.record(
    shop.id,
    Int(which) + 1,
    tested,
    outcome,
    "Seen.",
    check.on_screen,
    platform,
  )
  if check.is_dropped {
    expect client.send(recording) fails e and e.kind is :invalid
    return
  }

  _ = client.send(recording)
  check.take_result(tester, device, tested, outcome)
}

fn take_step(shop: Shop, edit model: Model, which: Which, step: Step) {
  match step {
    :record(device, age, outcome, screen) =>
      record(shop, edit model, which, device, age, outcome, screen)
    :enter(changed, device) => {
      if (changed, device) is (some(part), some(only_on)) {
        shop.enter_candidate("", narrowed: ["{part.title} {only_on.title}"])
      } else {
        shop.enter_candidate(changed?.title else "")
      }

      model.enter(Part.all.filter(part => part == changed).map(part => ModelTick { part, device }))
    }
    :tick(age, part, device) => {
      (number, area_id) = (model.candidate(age), shop.area_ids(part.title)[0])
      if number == 1 { return }
      only_on = device.map(it => shop.platform_ids(it.title))
      shop.mia.send(Server.candidates.add_missed_area(shop.id, number, area_id, only_on))
      model.changes[number - 1].push(ModelTick { part, device })
    }
    :add_or_remove(device) => {
      had = copy model.checks[Int(which)].devices
      devices = Device.all.filter(it => had.has(it) != (it == device))
      shop.edit_check(Int(which) + 1, is_wording_only: true, it => {
        it.platforms = devices.flat_map(each_one => shop.platform_ids(each_one.title))
      })

      model.reopen(which, only_on: if had.is_empty() or had.has(device) { none } else { device })
      model.checks[Int(which)].devices = devices
    }
    :cover(part, is_wording_only) => {
      shop.edit_check(Int(which) + 1, is_wording_only: is_wording_only, it => {
        it.areas = shop.area_ids(part.title)
      })

      if model.checks[Int(which)].covered != [part] { model.reopen(which) }
      model.checks[Int(which)].covered = [part]
    }
    :rewrite(is_wording_only) => {
      shop.edit_check(Int(which) + 1, is_wording_only: is_wording_only, it => {
        it.steps = "{it.steps} Again."
      })

      if not is_wording_only { model.reopen(which) }
    }
    :reassign => {
      edit check = model.checks[Int(which)]
      check.is_toms = not check.is_toms
      tester_id: Text? = if check.is_toms { shop.tom_id } else { none }
      shop.edit_check(Int(which) + 1, it => { it.tester_id = tester_id })
    }
    :drop_or_restore => {
      edit check = model.checks[Int(which)]
      check.is_dropped = not check.is_dropped
      shop.set_dropped(Int(which) + 1, check.is_dropped)
    }
    :shelve_and_resume => for is_shelved in [true, false] {
      shop.mia.send(Server.shipping.set_shelved(shop.id, is_shelved))
    }
    :restart_earlier => {
      kill()
      move_clock(-1h)
      start([])
    }
  }
}

fn compare(shop: Shop, model: Model) {
  entries = shop.tom.send(Server.checklist.list(shop.id))
  expect entries.map(it => it.status) == model.checks.map(it => model.status(it))
  for i, check in model.checks {
    expect entries[i].verdicts.map(it => it.status) == model.line_statuses(check)
    for j, line in check.present_lines() {
      reason = entries[i].verdicts[j].reasons[0].text
      if line.last_tested is some(tested)
          and model.next_change(check, line, tested) is some(number) {
        expect reason.starts_with("Reopened by RC{number},")
      } else if model.line_status(check, line) is :reopened {
        expect reason.starts_with("Reopened by Mia's edit.")
      }
    }

    // Some result is listed as counting just while one decides how a platform stands.
    past = shop.tom.send(Server.results.list(shop.id, i + 1))
    expect past.any(it => it.outdated_because is none)
      == model.line_statuses(check).any(it => it is :passed | :failed)
  }

  required = model.required_statuses()
  trails = shop.tom.send(Server.history.trails(shop.id))
  expect trails.map(it => it.lines.map(line => unpack(line.cells[model.changes.size - 1]).status))
    == model.checks.filter(it => not it.is_dropped).map(it => model.line_statuses(it))
  progress = shop.tom.send(Server.releases.one(shop.id)).progress
  expect (progress.passed, progress.total) == (required.count(it => it is :passed), required.size)
  expect progress.mine == model.checks.count(check => {
    is_waiting = model.line_statuses(check).any(it => it is :untested | :reopened)
    check.is_toms and not check.is_dropped and is_waiting
  })
}

fn Model.required_statuses(self) -> List<Status> {
  @checks.filter(it => not it.is_dropped).map(it => @status(it))
}

test "the server agrees with a plain model" (steps: Steps) with scenarios {
  set_time_limit(5m)
  play_steps(steps)
}

test "the server agrees with the model on one check that has platforms" (
  steps: StepsWithDevices,
  is_anyones: Bool,
) with scenarios {
  set_time_limit(5m)
  opening: List<Step> = [
    :add_or_remove(:ios),
    :add_or_remove(:web),
    :record(:ios, :newest, :pass, :fresh),
  ]

  var all = opening + steps
  if is_anyones { all.insert(0, :reassign) }
  play_on_checkout(all)
}

// Generated steps seldom land on one check often enough to cross like this.
test "the server agrees with the model on every way that three results can cross" with scenarios {
  set_time_limit(5m)
  crossing = List.filled_by(
    3,
    _ => each(
      Step.record(none, :previous, :failure, :stale),
      :record(none, :newest, :failure, :fresh),
      :record(none, :newest, :pass, :stale),
      :record(none, :previous, :pass, :fresh),
    ),
  )

  // The last step mails whoever's result the check was left showing.
  play_on_checkout([Step.reassign] + crossing + [Step.enter(:cart, none)])
}

fn play_on_checkout(steps: [Step]) { play_steps(steps.map(step => (Which.checkout, step))) }

fn play_steps(steps: [(Which, Step)]) {
  play(() => {
    shop = shop_with_three_checks()
    (una, _) = shop.add_tester("Una")
    since = checkpoint()
    shop.add_platforms("iOS Web")
    shop.enter_candidate("")
    shop.pass([1, 2, 3], 1)
    for _ in 0..2 { shop.enter_candidate("") }
    var model = Model {
      checks: [
        ModelCheck { covered: [:cart, :payments], is_toms: true },
        ModelCheck { covered: [:payments] },
        ModelCheck { covered: [:search] },
      ],
      changes: [[], [], []],
      una,
    }

    for (which, step) in steps {
      take_step(shop, edit model, which, step)
      compare(shop, model)
      expect mailed(since) == model.emails.sorted()
    }

    required = model.required_statuses()
    shipping_newest = Server.shipping.ship(shop.id, model.changes.size)
    if not required.is_empty() and required.all(it => it is :passed) {
      expect shop.mia.send(shipping_newest) succeeds
    } else {
      expect shop.mia.send(shipping_newest) fails e and e.kind is :invalid
    }
  })
}
