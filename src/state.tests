// These tests break each rule on purpose. The mutations never do, so nothing else would notice if a
// rule were weakened.

// Mia manages the release "r", and Tom tests it.
fn sample_state() -> State {
  var sample = State {}
  sample.releases.insert("r", Release { name: "4.2", manager_id: "mia", tester_ids: ["tom"] })
  sample
}

// Max is a manager of other releases, and Sam is a tester of other releases.
table role_of(user_id: Str) -> Role {
  "ada"          => :admin
  "mia" or "max" => :manager
  else           => :tester
}

fn is_allowed(user_id: Str, make_edit: fn(edit State)) -> Bool {
  before = sample_state()
  var after = copy before
  var tx = saved_state.fake_tx(user_id, Moment.epoch(), role_of(user_id).rank())
  make_edit(edit after)
  saved_state.run_rules(before, after, edit tx)
  tx.broken_rule is none
}

test "only a manager can set someone else's name" {
  expect is_allowed(each("tom", "mia"), db => db.names.put("tom", "Tom"))
  expect not is_allowed("sam", db => db.names.put("tom", "Tom"))
}

test "only a manager starts a release, as her own" {
  expect is_allowed("max", db => db.releases.put("new", Release { name: "5", manager_id: "max" }))
  toms = Release { name: "5", manager_id: "tom" }
  expect not is_allowed(each("max", "tom"), db => db.releases.put("new", toms))
}
