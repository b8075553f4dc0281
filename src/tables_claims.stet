// What a release has saved, written out for the prover. These go through a whole table, so they
// share nothing with the walks that they judge.
part of state

pub spec fn State.saved_checks(self, release_id: Str) -> [Check] {
  @checks.entries().filter(row => row.0.0 == release_id).map(row => row.1)
}

pub spec fn State.saved_candidates(self, release_id: Str) -> [Candidate] {
  @candidates.entries().filter(row => row.0.0 == release_id).map(row => row.1)
}

pub spec fn State.saved_results(self, release_id: Str, number: Int) -> [TestResult] {
  readable(@result_rows(release_id, number), private_rows.read_as(release_id))
}

pub spec fn State.is_fully_passed(self, release_id: Str) -> Bool {
  (checks, candidates) = (@saved_checks(release_id), @saved_candidates(release_id))
  (any check in checks { not check.is_dropped }) and every check in checks {
    check.is_dropped
      or standing.has_standing_pass(
        check.areas,
        candidates,
        @saved_results(release_id, check.number),
      )
  }
}

type ResultRow = ((Text, Int, Text), Private<TestResult>)

spec fn State.result_rows(self, release_id: Str, number: Int) -> [ResultRow] {
  @results.entries().filter(row => row.0.0 == release_id and row.0.1 == number)
}

spec fn readable(rows: [ResultRow], reader: Reader) -> [TestResult] {
  rows.filter_map(row => row.1.read(reader))
}

// ## Lemmas

// A list that has just the wanted rows, in the order of their keys, is what a filter gives.
proof fn is_filtered<K: Exact + Ordered, V: Exact>(
  rows: [(K, V)],
  entries: [(K, V)],
  is_wanted: fn(K) -> Bool,
) {
  require rows.strictly_sorted((a, b) => a.0 < b.0), entries.strictly_sorted((a, b) => a.0 < b.0)
  require every row in rows { is_wanted(row.0) and entries.has(row) }
  require every row in entries {
    if is_wanted(row.0) { rows.has(row) }
  }

  claim identical(rows, entries.filter(row => is_wanted(row.0)))

  wanted = entries.filter(row => is_wanted(row.0))
  prove wanted.strictly_sorted((a, b) => a.0 < b.0)
  prove every row in wanted { rows.has(row) }
  prove every row in rows { wanted.has(row) }
  same_members_sorted(rows, wanted, (a, b) => a.0 < b.0)
}

proof fn all_readable(rows: [ResultRow], reader: Reader, results: [TestResult]) {
  require rows.size == results.size
  require every i in 0..rows.size { rows[i].1.read(reader) == results[i] }
  claim readable(rows, reader) == results

  if rows.size > 0 {
    all_readable(rows[..rows.size - 1], reader, results[..rows.size - 1])
  }
}
