// The server's tables. Other modules can't reach a release's rows without a Viewer from
// access.stet, and every change has to pass rules.stet.
part access
part access_claims
part naming
part rules
part tables
part tables_claims

import calls
import server/backend { User }
import server/members
import server/private_rows { Private, Reader }
import server/saved_state { Tx }
import server/store
import ./roles { Role }
import ./rows { Area, Candidate, Check, CheckEdit, Event, Release, TestResult, UserName }
import ./spelling
import ./standing

pub type State {
  // By user id. Testers are shown these, and not email addresses.
  pub names: store.Table<Text, UserName> = store.Table(),

  // What each person was called before their first rename. Results and events that were saved
  // without a name go by this.
  original_names: store.Table<Text, UserName> = store.Table(),
  releases: store.Table<Text, Release> = store.Table(),

  // Each of these keys begins with a release's id.
  areas: store.Table<(Text, Text), Area> = store.Table(),
  checks: store.Table<(Text, Int), Check> = store.Table(),
  candidates: store.Table<(Text, Int), Candidate> = store.Table(),

  // These tell of faults that haven't been fixed, so each row is private to its release, even
  // within this module. A result's key has its check's number.
  results: store.Table<(Text, Int, Text), Private<TestResult>> = store.Table(),
  events: store.Table<(Text, Text), Private<Event>> = store.Table(),
}

pub State is store.Tables

pub const database = saved_state.Database<State>.new()

// Users sign in with an email address that they've shown is theirs. Their session is in a cookie.
pub const store_options: saved_state.Options = saved_state.Options {
  members: members.Options {
    token_transport: :cookie,
    names: :confirmed_emails,
    top_role: Role.admin.rank(),  // This lets one admin remove another who has left.
  },
}
