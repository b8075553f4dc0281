import ./rows { Outcome }

// Each text lists the areas that one candidate changed, beginning with RC1.
fn builds(changes: [Str]) -> List<Candidate> {
  List.filled_by(changes.size, i => Candidate {
    number: i + 1,
    name: "RC{i + 1}",
    changed: changes[i].words().list().map(area => Text(area)),
    entered_at: Moment.epoch(),
  })
}

// These don't say what their screens had, like the results that earlier builds saved.
fn recorded(outcome: Outcome, candidate: Int) -> TestResult {
  TestResult { candidate, outcome, tester_id: "tom", recorded_at: Moment.epoch() }
}

fn pass_on(candidate: Int) -> TestResult { recorded(:pass, candidate) }
fn failure_on(candidate: Int) -> TestResult { recorded(:failure, candidate) }

const plain = Check { number: 1, title: "Checkout", areas: ["cart", "payments"] }

fn checkout(changes: [Str], results: [TestResult]) -> Standing {
  lines(plain, builds(changes), results)[0].standing()
}

test "a check with no results is untested, whatever has changed" {
  expect checkout([], []) is :untested
  expect checkout(["", "cart"], []) is :untested
}

test "a pass carries past candidates that changed other areas, or nothing" {
  expect checkout(["", "search", ""], [pass_on(1)]) == :passed(pass_on(1))
}

test "a pass isn't reopened by its own candidate's changes, or earlier ones" {
  expect checkout(["", "cart", "payments"], [pass_on(3)]) == :passed(pass_on(3))
}

test "a change to any one area reopens a pass, and a quiet candidate doesn't bring it back" {
  changes: [Str] = ["", each("cart", "search payments"), "search"]
  expect checkout(changes, [pass_on(1)]) == :reopened(pass_on(1), 2)
}

test "the first candidate to change an area is the one that reopened the check" {
  expect checkout(["", "search", "cart", "payments"], [pass_on(1)]) == :reopened(pass_on(1), 3)
}

test "a failure stays until a pass clears it, or a candidate may have fixed it" {
  expect checkout(["", "search"], [pass_on(1), failure_on(1)]) == :failed(failure_on(1))
  expect checkout(["", "search"], [failure_on(1), pass_on(1)]) == :passed(pass_on(1))
  expect checkout(["", "cart"], [failure_on(1)]) == :reopened(failure_on(1), 2)
}

test "a late pass on an old candidate doesn't clear a newer failure" {
  expect checkout(["", ""], [failure_on(2), pass_on(1)]) == :failed(failure_on(2))
  expect checkout(["", ""], [failure_on(2), failure_on(1), pass_on(1)]) == :failed(failure_on(2))
}

test "a late failure on an old candidate counts only if its areas haven't changed since" {
  expect checkout(["", "search"], [pass_on(2), failure_on(1)]) == :failed(failure_on(1))
  expect checkout(["", "cart"], [pass_on(2), failure_on(1)]) == :passed(pass_on(2))
}

fn by_una(toms: TestResult) -> TestResult { TestResult { ..toms, tester_id: "una" } }

test "of several open failures, the last to be recorded is shown" {
  unas = by_una(failure_on(each(1, 2)))
  expect checkout(["", ""], [failure_on(2), unas]) == :failed(unas)
}

test "of several results on the newest tested candidate, the last is shown" {
  unas = by_una(pass_on(2))
  results = [failure_on(2), pass_on(2), unas, pass_on(1)]
  expect checkout(["", ""], results) == :passed(unas)
  expect checkout(["", "", "cart"], results) == :reopened(unas, 3)
}

test "a failure that an earlier build saved is only cleared from a screen that had it" {
  blind = TestResult { ..pass_on(1), position: 1, seen: 0 }
  informed = TestResult { ..blind, seen: 1 }
  expect checkout([""], [failure_on(1), blind]) == :failed(failure_on(1))
  expect checkout([""], [failure_on(1), informed]) == :passed(informed)
}

const mobile = Check { ..plain, platforms: ["ios", "android"] }

fn sent(unsent: TestResult, platform: Text?, check: Check = mobile) -> TestResult {
  TestResult { ..unsent, platform, check_platforms: check.platforms }
}

// RC2 changes the cart.
fn statuses_of(check: Check, results: [TestResult]) -> List<Status> {
  lines(check, builds(["", "cart"]), results).map(line => line.standing().to_status())
}

test "a check stands as the worst of its platforms does" {
  worst_first: [[TestResult]] = [[failure_on(2)], [pass_on(1)], [], [pass_on(2)]]
  (ios, android) = (each(0..4), each(0..4))
  results = worst_first[ios].map(it => sent(it, "ios"))
    + worst_first[android].map(it => sent(it, "android"))
  expect statuses_of(mobile, results) == [Status.all[ios], Status.all[android]]
  expect overall(mobile, builds(["", "cart"]), results) == Status.all[min(ios, android)]
}

test "a failure with no platform counts on each, and a pass with none counts on none" {
  expect statuses_of(mobile, [sent(pass_on(2), none)]) == [:untested, :untested]
  results = [sent(failure_on(2), none), sent(pass_on(2), "ios")]
  expect statuses_of(mobile, results) == [:passed, :failed]
}

test "a check with no platforms counts any failure, but no pass that names one" {
  expect statuses_of(plain, [sent(failure_on(2), "web", check: plain)]) == [:failed]
  expect statuses_of(plain, [sent(pass_on(2), "web", check: plain)]) == [:untested]
}

test "a platform that's added starts untested, and costs the others nothing" {
  adding = CheckEdit { editor_name: "Mia", candidate: 2, only_on: ["web"] }
  wider = Check { ..mobile, platforms: ["ios", "android", "web"], edits: [adding] }
  results = [sent(failure_on(2), none), sent(failure_on(2), "web"), sent(pass_on(2), "ios")]
  expect statuses_of(wider, results) == [:passed, :failed, :untested]
}
