// The rows that the server saves. A form shows the message that follows each `where`.
import time

pub type UserName = Text
  where not it.is_blank() and it.char_count() <= 100, "Enter a name of up to 100 characters."

pub type ReleaseName = Text
  where not it.is_blank() and it.char_count() <= 60, "Name the release in up to 60 characters."

pub data Release {
  name: ReleaseName,
  target: time.Date? = none,
  manager_id: Text,
  tester_ids: List<Text> = [],
}

pub type CandidateName = Text
  where not it.is_blank() and it.char_count() <= 24, "Name the candidate in up to 24 characters."

pub type Note = Text where it.char_count() <= 2_000, "Keep this to 2,000 characters."

// A release's candidates are numbered in the order that they were entered.
pub type CandidateNumber = Int where it >= 1

// A build that might ship. `changed` has the ids of the areas that differ from the one before.
pub data Candidate {
  number: CandidateNumber,
  name: CandidateName,
  changed: List<Text>,
  note: Note = "",
  entered_at: Moment,
}

pub type Outcome = pass | failure

pub data TestResult {
  candidate: CandidateNumber,
  outcome: Outcome,
  note: Note = "",
  tester_id: Text,
  recorded_at: Moment,
}
