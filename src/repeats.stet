// Who is to repeat the checks that a candidate has reopened.
import ./checks { CheckDetails }
import ./rows { Candidate, Check, Release, TestResult }
import ./standing
import ./state { State, Viewer }

// One person's share of those checks, in the order that they were added.
pub data Share { user_id: Text, repeats: List<Repeat> }

// `platforms` has the ids of those that are this person's, or just none if the check has none.
pub data Repeat { number: Int, title: Text, platforms: List<Text?> }

// `number` is the candidate that the viewer has just entered. She has no share, and nor does
// someone with nothing to repeat, or who has left the team.
pub fn shares(db: State, viewer: Viewer, number: Int) -> List<Share> {
  claim every share in result { share.lists_only_their_own(db, viewer, number) }
  claim every check in db.saved_checks(viewer.release_id) {
    are_told_of(result, check, db, viewer, number)
  }

  candidates = db.candidates_of(viewer)
  reopened = db.checks_of(viewer).map(check => {
    reopening(check, viewer.release, candidates, db.results_of(viewer, check.number), number)
  })

  spec checks = db.saved_checks(viewer.release_id)
  prove reopened.size == checks.size and every i in 0..checks.size {
    results = db.saved_results(viewer.release_id, checks[i].number)
    reopened[i].is_true_of(checks[i], viewer.release, candidates, results, number)
  }

  others = viewer.release.team().filter(id => id != viewer.user_id)
  prove every id: Text {
    others.has(id) == (viewer.release.has_on_team(id) and id != viewer.user_id)
  }

  divided(reopened, others)
}

fn divided(reopened: [Reopening], user_ids: [Text]) -> List<Share> {
  claim every share in result {
    user_ids.has(share.user_id) and not share.repeats.is_empty() and every repeat in share.repeats {
      any i in 0..reopened.size { repeat.is_part_of(reopened[i], share.user_id) }
    }
  }

  claim every i in 0..reopened.size {
    every line in reopened[i].lines {
      if user_ids.has(line.user_id) {
        lists(result, line.user_id, reopened[i].number, line.platform)
      }
    }
  }

  user_ids.filter_map(user_id => {
    repeats = reopened.filter_map(it => it.left_to(user_id))
    if repeats.is_empty() { none } else { some(Share { user_id, repeats }) }
  })
}

// What the candidate reopened of one check, which may be nothing.
data Reopening { number: Int, title: Text, lines: List<ReopenedLine> }
data ReopenedLine { platform: Text?, user_id: Text }

fn reopening(
  check: Check,
  release: Release,
  candidates: [Candidate],
  results: [TestResult],
  number: Int,
) -> Reopening {
  claim result.is_true_of(check, release, candidates, results, number)

  // Judging a check is costly, and one with no results has nothing to lose.
  if check.is_dropped or results.is_empty() {
    return Reopening { number: check.number, title: check.title, lines: [] }
  }

  assigned = CheckDetails(check, release).tester_id
  lines = standing.lines(check, candidates, results).filter_map(line => {
    shown = try line.shown_until(number)
    some(ReopenedLine { platform: line.platform, user_id: assigned else shown.tester_id })
  })

  Reopening { number: check.number, title: check.title, lines }
}

fn Reopening.left_to(self, user_id: Str) -> Repeat? {
  claim (result is none) == every line in @lines { line.user_id != user_id }
  claim if result is some(repeat) { repeat.is_part_of(self, user_id) }

  platforms = @lines.filter_map(it => if it.user_id == user_id { some(it.platform) } else { none })
  if platforms.is_empty() { none } else { Repeat { number: @number, title: @title, platforms } }
}

// ## Who has to be told of what

// The candidate reopened the check on that platform, and it's this person's to repeat.
spec fn falls_to(
  user_id: Text,
  check: Check,
  platform: Text?,
  release: Release,
  candidates: [Candidate],
  results: [TestResult],
  number: Int,
) -> Bool {
  opaque

  not check.is_dropped
    and standing.required_platforms(check).has(platform)
    and standing.is_reopened_by(number, check, platform, candidates, results)
    and if check.tester_id is some(assigned) and release.has_on_team(assigned) {
      user_id == assigned
    } else {
      any shown: TestResult {
        shown.tester_id == user_id
          and standing.was_showing(shown, number, check, platform, candidates, results)
      }
    }
}

spec fn Reopening.is_true_of(
  self,
  check: Check,
  release: Release,
  candidates: [Candidate],
  results: [TestResult],
  number: Int,
) -> Bool {
  @number == check.number
    and @title == check.title
    and (every line in @lines {
      falls_to(line.user_id, check, line.platform, release, candidates, results, number)
    })
    and every platform in standing.required_platforms(check) {
      if not check.is_dropped
          and standing.is_reopened_by(number, check, platform, candidates, results) {
        any line in @lines { line.platform == platform }
      }
    }
}

spec fn Share.lists_only_their_own(self, db: State, viewer: Viewer, number: Int) -> Bool {
  candidates = db.saved_candidates(viewer.release_id)
  viewer.release.has_on_team(@user_id)
    and @user_id != viewer.user_id
    and not @repeats.is_empty()
    and every repeat in @repeats {
      any check in db.saved_checks(viewer.release_id) {
        results = db.saved_results(viewer.release_id, check.number)
        repeat.number == check.number
          and repeat.title == check.title
          and not repeat.platforms.is_empty()
          and every platform in repeat.platforms {
            falls_to(@user_id, check, platform, viewer.release, candidates, results, number)
          }
      }
    }
}

// Each platform that was reopened is in the share of whoever it falls to, if they get one.
spec fn are_told_of(all: [Share], check: Check, db: State, viewer: Viewer, number: Int) -> Bool {
  (candidates, results) =
    (db.saved_candidates(viewer.release_id), db.saved_results(viewer.release_id, check.number))
  every platform in standing.required_platforms(check) {
    if not check.is_dropped
        and standing.is_reopened_by(number, check, platform, candidates, results) {
      any user_id: Text {
        falls_to(user_id, check, platform, viewer.release, candidates, results, number)
          and if viewer.release.has_on_team(user_id) and user_id != viewer.user_id {
            lists(all, user_id, check.number, platform)
          }
      }
    }
  }
}

spec fn lists(all: [Share], user_id: Text, check_number: Int, platform: Text?) -> Bool {
  opaque

  any share in all {
    share.user_id == user_id and any repeat in share.repeats {
      repeat.number == check_number and repeat.platforms.has(platform)
    }
  }
}

spec fn Repeat.is_part_of(self, whole: Reopening, user_id: Str) -> Bool {
  @number == whole.number
    and @title == whole.title
    and not @platforms.is_empty()
    and (every platform in @platforms {
      any line in whole.lines { line.platform == platform and line.user_id == user_id }
    })
    and every line in whole.lines { line.user_id != user_id or @platforms.has(line.platform) }
}
