// What a release has saved, written out for the prover. These go through a whole table, so they
// share nothing with the walks that they judge.
part of state

pub spec fn State.saved_release(self, release_id: Str) -> Release? { @releases.row(release_id) }

pub spec fn State.saved_check(self, release_id: Str, number: Int) -> Check? {
  @checks.row((release_id, number))
}

pub spec fn State.saved_candidate(self, release_id: Str, number: Int) -> Candidate? {
  @candidates.row((release_id, number))
}

pub spec fn State.saved_checks(self, release_id: Str) -> [Check] {
  @checks.entries().filter(row => row.0.0 == release_id).map(row => row.1)
}

pub spec fn State.saved_candidates(self, release_id: Str) -> [Candidate] {
  @candidates.entries().filter(row => row.0.0 == release_id).map(row => row.1)
}

pub spec fn State.saved_results(self, release_id: Str, number: Int) -> [TestResult] {
  readable(@result_rows(release_id, number), private_rows.read_as(release_id))
}

// `State.rules` shows that no change alters this, for any result.
pub spec fn State.credited_with(self, recorded: TestResult) -> Text {
  if recorded.tester_name is some(name) { return name }
  if @original_names.row(recorded.tester_id) is some(name) { return name }
  @names.row(recorded.tester_id) else ""
}

pub spec fn State.keeps_other_checks(self, before: State, release_id: Str, number: Int) -> Bool {
  @checks.differs_only_at(before.checks, (release_id, number))
}

pub spec fn State.has_as_newest(self, release_id: Str, number: Int) -> Bool {
  @saved_candidate(release_id, number) is not none
    and every other in @saved_candidates(release_id) { other.number <= number }
}

pub spec fn State.is_fully_passed(self, release_id: Str) -> Bool {
  (checks, candidates) = (@saved_checks(release_id), @saved_candidates(release_id))
  (any check in checks { not check.is_dropped }) and every check in checks {
    check.is_dropped
      or standing.passes_everywhere(check, candidates, @saved_results(release_id, check.number))
  }
}

// This is true of every state that's saved, as the end of `State.invariants` shows.
pub spec fn State.is_numbered(self) -> Bool {
  every key: (Text, Int) {
    if @candidates.row(key) is some(candidate) {
      candidate.number == key.1 and (key.1 == 1 or @candidates.row((key.0, key.1 - 1)) is not none)
    }
  }
}

pub proof fn new_state_is_numbered() { claim State {}.is_numbered() }

// No result is of a revision that its check hasn't had yet. `State.rules` shows that every change
// keeps this true, and results from before there were revisions have 0.
pub spec fn State.revisions_exist(self) -> Bool {
  every key: (Text, Int, Text) {
    if @results.row(key) is some(row) and row.read(private_rows.read_as(key.0)) is some(recorded) {
      recorded.revision <= (@checks.row((key.0, key.1))?.edits.size else 0)
    }
  }
}

pub proof fn new_state_has_no_revisions() { claim State {}.revisions_exist() }

// That check has `added` after its earlier results, and every other check's are as they were.
pub spec fn State.has_added_result(
  self,
  before: State,
  release_id: Str,
  number: Int,
  added: TestResult,
) -> Bool {
  @saved_results(release_id, number) == before.saved_results(release_id, number) + [added]
    and (every key: (Text, Int, Text) {
      identical(@results.row(key), before.results.row(key))
        or (key.0 == release_id
          and key.1 == number
          and @results.row(key) is some(row)
          and row.read(private_rows.read_as(release_id)) == added)
    })
    and every other: (Text, Int) {
      (other.0 == release_id and other.1 == number)
        or @saved_results(other.0, other.1) == before.saved_results(other.0, other.1)
    }
}

type ResultRow = ((Text, Int, Text), Private<TestResult>)

spec fn State.result_rows(self, release_id: Str, number: Int) -> [ResultRow] {
  @results.entries().filter(row => row.0.0 == release_id and row.0.1 == number)
}

spec fn readable(rows: [ResultRow], reader: Reader) -> [TestResult] {
  rows.filter_map(row => row.1.read(reader))
}

// ## Lemmas

// A list that has just the wanted rows, in the order of their keys, is what a filter gives.
proof fn is_filtered<K: Exact + Ordered, V: Exact>(
  rows: [(K, V)],
  entries: [(K, V)],
  is_wanted: fn(K) -> Bool,
) {
  require rows.strictly_sorted((a, b) => a.0 < b.0), entries.strictly_sorted((a, b) => a.0 < b.0)
  require every row in rows { is_wanted(row.0) and entries.has(row) }
  require every row in entries {
    if is_wanted(row.0) { rows.has(row) }
  }

  claim identical(rows, entries.filter(row => is_wanted(row.0)))

  wanted = entries.filter(row => is_wanted(row.0))
  same_members_sorted(rows, wanted, (a, b) => a.0 < b.0)
}

proof fn all_readable(rows: [ResultRow], reader: Reader, results: [TestResult]) {
  require rows.size == results.size
  require every i in 0..rows.size { rows[i].1.read(reader) == results[i] }
  claim readable(rows, reader) == results

  if rows.size > 0 {
    all_readable(rows[..rows.size - 1], reader, results[..rows.size - 1])
  }
}

proof fn last_key_comes_last(
  before: State,
  after: State,
  key: (Text, Int, Text),
  row: Private<TestResult>,
) {
  require after.results.differs_only_at(before.results, key), after.results.row(key) == row
  require every id: Text {
    if before.results.row((key.0, key.1, id)) is not none { id < key.2 }
  }

  claim identical(after.result_rows(key.0, key.1), before.result_rows(key.0, key.1) + [(key, row)])
  claim every other: (Text, Int) {
    if other != (key.0, key.1) {
      identical(after.result_rows(other.0, other.1), before.result_rows(other.0, other.1))
    }
  } by {
    other_rows_stay(before, after, key, other)
  }

  earlier = before.result_rows(key.0, key.1)
  prove earlier.strictly_sorted((a, b) => a.0 < b.0)
  prove every it in earlier { it.0 < key }
  prove every it in earlier { after.results.entries().has(it) }
  prove after.results.entries().has((key, row))
  prove every it in after.results.entries() { it == (key, row) or before.results.entries().has(it) }
  is_filtered(
    earlier + [(key, row)],
    after.results.entries(),
    it => it.0 == key.0 and it.1 == key.1,
  )
}

proof fn other_rows_stay(before: State, after: State, key: (Text, Int, Text), other: (Text, Int)) {
  require after.results.differs_only_at(before.results, key), other != (key.0, key.1)
  claim identical(after.result_rows(other.0, other.1), before.result_rows(other.0, other.1))
}

pub proof fn no_result_is_ahead(db: State, release_id: Text, number: Int) {
  require db.revisions_exist()
  claim every it in db.saved_results(release_id, number) {
    it.revision <= (db.saved_check(release_id, number)?.edits.size else 0)
  }
}

pub proof fn candidates_count_up(db: State, release_id: Text) {
  require db.is_numbered()

  saved = db.saved_candidates(release_id)
  claim every i in 0..saved.size {
    saved[i].number == i + 1 and db.saved_candidate(release_id, i + 1) == saved[i]
  }

  rows = db.candidates.entries().filter(row => row.0.0 == release_id)
  prove db.candidates.entries().strictly_sorted((a, b) => a.0 < b.0)
  prove every row in rows { row.0.0 == release_id and db.candidates.row(row.0) == row.1 }
  prove every row in rows { row.1.number == row.0.1 }
  prove every row in rows {
    row.0.1 == 1
      or (db.candidates.row((release_id, row.0.1 - 1)) is some(previous)
        and rows.has(((release_id, row.0.1 - 1), previous)))
  }

  count_up(rows.map(row => row.0.1))
}

proof fn count_up(numbers: [Int]) {
  require numbers.strictly_sorted((a, b) => a < b)
  require every number in numbers { number == 1 or (number > 1 and numbers.has(number - 1)) }
  claim every i in 0..numbers.size { numbers[i] == i + 1 }

  if numbers.size > 0 { count_up(numbers[..numbers.size - 1]) }
}
