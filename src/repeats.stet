// Who is to repeat the checks that a candidate has reopened.
import ./checks { CheckDetails }
import ./rows { Candidate, Check, Release, TestResult }
import ./standing
import ./state { State, Viewer }

// One person's share of those checks, in the order that they were added.
pub data Share { user_id: Text, repeats: List<Repeat> }

// `platforms` has the ids of those that are this person's, or just none if the check has none.
pub data Repeat { number: Int, title: Text, platforms: List<Text?> }

// `number` is the candidate that the viewer has just entered. She has no share, and nor does
// someone with nothing to repeat, or who has left the team.
pub fn shares(db: State, viewer: Viewer, number: Int) -> List<Share> {
  candidates = db.candidates_of(viewer)
  reopened = db.checks_of(viewer).map(check => {
    reopening(check, viewer.release, candidates, db.results_of(viewer, check.number), number)
  })

  viewer.release.team().filter_map(user_id => {
    repeats = reopened.filter_map(it => it.left_to(user_id))
    if user_id == viewer.user_id or repeats.is_empty() { return none }
    some(Share { user_id, repeats })
  })
}

// What the candidate reopened of one check, which may be nothing.
data Reopening { number: Int, title: Text, lines: List<ReopenedLine> }
data ReopenedLine { platform: Text?, user_id: Text }

fn reopening(
  check: Check,
  release: Release,
  candidates: [Candidate],
  results: [TestResult],
  number: Int,
) -> Reopening {
  // Judging a check is costly, and one with no results has nothing to lose.
  if check.is_dropped or results.is_empty() {
    return Reopening { number: check.number, title: check.title, lines: [] }
  }

  assigned = CheckDetails(check, release).tester_id
  lines = standing.lines(check, candidates, results).filter_map(line => {
    shown = try line.shown_until(number)
    some(ReopenedLine { platform: line.platform, user_id: assigned else shown.tester_id })
  })

  Reopening { number: check.number, title: check.title, lines }
}

fn Reopening.left_to(self, user_id: Str) -> Repeat? {
  platforms = @lines.filter_map(it => if it.user_id == user_id { some(it.platform) } else { none })
  if platforms.is_empty() { none } else { Repeat { number: @number, title: @title, platforms } }
}
