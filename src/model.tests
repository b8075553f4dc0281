// Plays generated steps on the real server and on a plain model, and compares them after each. This
// covers what the proofs leave out: a panic, a rule that refuses a fair change, and a restart.
import server/scenarios { kill, move_clock, start }
import ../share/statuses { Status }
import ../share/steps { unpack }
import ./candidates
import ./checklist
import ./history
import ./main { play }
import ./releases
import ./results { Shown }
import ./rows { Outcome }
import ./shipping
import ./shop { Shop, planned_shop }

table Part | title: Str {
  cart     | "Cart"
  payments | "Payments"
  search   | "Search"
}

type Which = checkout | refunds | filters

// How many candidates before the newest.
type Age = newest | previous | older

// Whether Tom's screen has caught up since he last recorded a result for the check.
type Screen = fresh | stale

type Step =
  | record(Which, Age, Outcome, Screen)
  | enter(Part?)
  | tick(Age, Part)
  | cover(Which, Part, is_wording_only: Bool)
  | rewrite(Which, is_wording_only: Bool)
  | reassign(Which)
  | drop_or_restore(Which)
  | shelve_and_resume
  | restart_earlier

type Steps = List<Step> where it.size <= 16

data ModelFailure { candidate: Int, is_seen: Bool = false }

// Each begins with a pass on RC1. Unlike the server, this forgets a failure once it's cleared,
// and every result at an edit.
data ModelCheck {
  covered: List<Part>,
  passed_on: List<Int> = [1],
  failures: List<ModelFailure> = [],
  last_tested: Int = 1,
  edited_on: Int = 0,
  on_screen: Shown = Shown {},
  has_unseen_edit: Bool = false,
  is_dropped: Bool = false,
}

data Model { checks: List<ModelCheck>, changes: List<List<Part>> }

fn Model.candidate(self, age: Age) -> Int { max(1, @changes.size - Int(age)) }

fn Model.next_change(self, check: ModelCheck, tested: Int) -> Int? {
  for number in tested + 1..=@changes.size {
    if @changes[number - 1].any(part => check.covered.has(part)) { return number }
  }

  none
}

fn Model.status(self, check: ModelCheck) -> Status {
  if check.failures.any(it => @next_change(check, it.candidate) is none) { return :failed }
  if check.passed_on.any(it => @next_change(check, it) is none) { :passed } else { :reopened }
}

fn Model.reopen(edit self, which: Which) {
  newest = @changes.size
  edit check = @checks[Int(which)]
  (check.passed_on, check.failures, check.edited_on) = ([], [], newest)
  check.has_unseen_edit = true
}

fn take_step(shop: Shop, edit model: Model, step: Step) {
  match step {
    :record(which, age, outcome, screen) => {
      tested = model.candidate(age)
      edit check = model.checks[Int(which)]
      if screen is :fresh {
        check.on_screen = shop.shown(Int(which) + 1)
        check.has_unseen_edit = false
        for edit failure in check.failures { failure.is_seen = true }
      }

      recording =
        Server.results.record(shop.id, Int(which) + 1, tested, outcome, "Seen.", check.on_screen)
      if check.is_dropped {
        expect shop.tom.send(recording) fails e and e.kind is :invalid
        return
      }

      _ = shop.tom.send(recording)
      check.last_tested = max(check.last_tested, tested)
      if outcome is :failure {
        return check.failures.push(ModelFailure { candidate: tested })
      }

      if tested < check.edited_on or check.has_unseen_edit { return }
      check.passed_on.push(tested)
      check.failures.retain(it => it.candidate > tested or not it.is_seen)
    }
    :enter(changed) => {
      shop.enter_candidate(changed?.title else "")
      model.changes.push(Part.all.filter(part => part == changed))
    }
    :tick(age, part) => {
      (number, area_id) = (model.candidate(age), shop.area_ids(part.title)[0])
      if number == 1 { return }
      shop.mia.send(Server.candidates.add_missed_area(shop.id, number, area_id))
      model.changes[number - 1].push(part)
    }
    :cover(which, part, is_wording_only) => {
      shop.edit_check(Int(which) + 1, is_wording_only: is_wording_only, it => {
        it.areas = shop.area_ids(part.title)
      })

      if model.checks[Int(which)].covered != [part] { model.reopen(which) }
      model.checks[Int(which)].covered = [part]
    }
    :rewrite(which, is_wording_only) => {
      shop.edit_check(Int(which) + 1, is_wording_only: is_wording_only, it => {
        it.steps = "{it.steps} Again."
      })

      if not is_wording_only { model.reopen(which) }
    }
    :reassign(which) => shop.edit_check(Int(which) + 1, it => { it.tester_id = shop.tom_id })
    :drop_or_restore(which) => {
      edit check = model.checks[Int(which)]
      check.is_dropped = not check.is_dropped
      shop.set_dropped(Int(which) + 1, check.is_dropped)
    }
    :shelve_and_resume => for is_shelved in [true, false] {
      shop.mia.send(Server.shipping.set_shelved(shop.id, is_shelved))
    }
    :restart_earlier => {
      kill()
      move_clock(-1h)
      start([])
    }
  }
}

fn compare(shop: Shop, model: Model) {
  entries = shop.tom.send(Server.checklist.list(shop.id))
  expect entries.map(it => it.status) == model.checks.map(it => model.status(it))
  for i, check in model.checks {
    if model.next_change(check, check.last_tested) is some(number) {
      expect entries[i].verdicts[0].reason.starts_with("Reopened by RC{number},")
    } else if model.status(check) is :reopened {
      expect entries[i].verdicts[0].reason.starts_with("Reopened by Mia's edit.")
    }
  }

  required = model.required_statuses()
  trails = shop.tom.send(Server.history.trails(shop.id))
  expect trails.map(it => unpack(it.lines[0].steps[model.changes.size - 1]).status) == required
  progress = shop.tom.send(Server.releases.one(shop.id)).progress
  expect (progress.passed, progress.total) == (required.count(it => it is :passed), required.size)
}

fn Model.required_statuses(self) -> List<Status> {
  @checks.filter(it => not it.is_dropped).map(it => @status(it))
}

test "the server agrees with a plain model" (steps: Steps) with scenarios {
  set_time_limit(5m)
  play_steps(steps)
}

// Generated steps seldom land on one check often enough to cross like this.
test "the server agrees with the model on every way that three results can cross" with scenarios {
  set_time_limit(5m)
  play_steps(
    List.filled_by(
      3,
      _ => each(
        Step.record(:checkout, :previous, :failure, :stale),
        :record(:checkout, :newest, :failure, :fresh),
        :record(:checkout, :newest, :pass, :stale),
        :record(:checkout, :previous, :pass, :fresh),
      ),
    )
  )
}

fn play_steps(steps: [Step]) {
  play(() => {
    shop = planned_shop()
    shop.enter_candidate("")
    shop.pass([1, 2, 3], 1)
    for _ in 0..2 { shop.enter_candidate("") }
    var model = Model {
      checks: [
        ModelCheck { covered: [:cart, :payments] },
        ModelCheck { covered: [:payments] },
        ModelCheck { covered: [:search] },
      ],
      changes: [[], [], []],
    }

    for step in steps {
      take_step(shop, edit model, step)
      compare(shop, model)
    }

    required = model.required_statuses()
    shipping_newest = Server.shipping.ship(shop.id, model.changes.size)
    if not required.is_empty() and required.all(it => it is :passed) {
      expect shop.mia.send(shipping_newest) succeeds
    } else {
      expect shop.mia.send(shipping_newest) fails e and e.kind is :invalid
    }
  })
}
