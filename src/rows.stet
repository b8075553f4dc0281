// The rows that the server saves. A form shows the message that follows each `where`.
import json { Json }
import time
import ../share/ticks { NarrowedTick }

pub type UserName = Text
  where not it.is_blank() and it.char_count() <= 100, "Enter a name of up to 100 characters."

pub type Note = Text where it.char_count() <= 2_000, "Keep this to 2,000 characters."

pub type ReleaseName = Text
  where not it.is_blank() and it.char_count() <= 60, "Name the release in up to 60 characters."

pub type Stage = open | shelved | shipped(candidate: Int, at: Moment)

pub type PlatformName = Text
  where not it.is_blank() and it.char_count() <= 30, "Name the platform in up to 30 characters."

// Something that the product runs on, such as iOS.
pub data Platform { key id: Text, name: PlatformName }

pub data Release {
  name: ReleaseName,
  target: time.Date? = none,
  manager_id: Text,
  tester_ids: List<Text> = [],
  stage: Stage = :open,
  platforms: List<Platform> = [],
}

// The manager comes first.
pub fn Release.team(self) -> List<Text> { [@manager_id] + @tester_ids }

pub fn Release.has_on_team(self, user_id: Str) -> Bool {
  @manager_id == user_id or @tester_ids.has(user_id)
}

pub fn Release.has_platform(self, platform_id: Str) -> Bool {
  @platforms.any(it => it.id == platform_id)
}

pub type AreaName = Text
  where not it.is_blank() and it.char_count() <= 30, "Name the area in up to 30 characters."

// A part of the product, such as Payments.
pub data Area { key id: Text, name: AreaName }

// A release's team is sent its areas whole, so don't add a field that they mayn't see.
pub Area is Json

pub type CheckTitle = Text
  where not it.is_blank() and it.char_count() <= 120, "Say what to check, in up to 120 characters."

// No candidate could ever reopen a check that covered nothing.
pub type CoveredAreas = List<Text> where not it.is_empty(), "Tick at least one area."

// An edit that called for a new pass. `candidate` was then the newest, or is 0 if there was none.
// If it only added platforms to a check that had some, it reopened just those, which are `only_on`.
// `mark` is a random number from the tab that made it, which needn't ask its tester about it.
pub data CheckEdit {
  editor_name: Text,
  candidate: Int,
  only_on: List<Text> = [],
  mark: Int? = none,
}

// How many of those edits a check had had.
pub type Revision = Int where it >= 0

// A release's checks are numbered in the order that they were added. One that's dropped no longer
// has to pass, but keeps its results.
pub data Check {
  number: Int,
  title: CheckTitle,
  steps: Note = "",
  areas: CoveredAreas,
  tester_id: Text? = none,
  is_dropped: Bool = false,
  edits: List<CheckEdit> = [],
  platforms: List<Text> = [],  // the ids of those that it must pass on
}

pub type CandidateName = Text
  where not it.is_blank() and it.char_count() <= 24, "Name the candidate in up to 24 characters."

// A release's candidates are numbered in the order that they were entered.
pub type CandidateNumber = Int where it >= 1

// A build that might ship. `changed` has the ids of the areas that differ from the one before on
// every platform, and `narrowed` has the rest of its ticks.
pub data Candidate {
  number: CandidateNumber,
  name: CandidateName,
  changed: List<Text>,
  note: Note = "",
  entered_at: Moment,
  narrowed: List<NarrowedTick> = [],
}

// Returns the ids of the areas that it changed on a platform, or on any if that's none.
pub fn Candidate.areas_on(self, platform: Text?) -> List<Text> {
  ticks.areas_on(@changed, @narrowed, platform)
}

pub type Outcome = pass | failure

pub table Outcome.verb(self) -> Str {
  :pass    => "passed"
  :failure => "failed"
}

pub data TestResult {
  candidate: CandidateNumber,
  outcome: Outcome,
  note: Note = "",
  tester_id: Text,
  recorded_at: Moment,

  // A pass is of the revision that its tester's screen showed. A failure is of the one that the
  // check had when it was saved, since the fault may be there whatever the screen said.
  revision: Revision = 0,

  // How many results its check had before it, and how many of those had reached its tester's
  // screen. A pass from before these were saved has no `seen`, and clears every earlier failure.
  position: Size = 0,
  seen: Size? = none,

  // Older results have none, so read it with `State.tester_of`.
  tester_name: Text? = none,

  // The platform whose button was pressed, and those that its check had when it was saved.
  platform: Text? = none,
  check_platforms: List<Text> = [],
}

// `deed` finishes a sentence that begins with the person's name, as in "shipped RC3". Older
// events have no `user_name`.
pub data Event { user_id: Text, deed: Text, at: Moment, user_name: Text? = none }
