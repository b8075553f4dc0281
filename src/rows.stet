// The rows that the server saves. A form shows the message that follows each `where`.
import time

pub type UserName = Text
  where not it.is_blank() and it.char_count() <= 100, "Enter a name of up to 100 characters."

pub type ReleaseName = Text
  where not it.is_blank() and it.char_count() <= 60, "Name the release in up to 60 characters."

pub data Release {
  name: ReleaseName,
  target: time.Date? = none,
  manager_id: Text,
  tester_ids: List<Text> = [],
}
