// The server's tables. Other modules can't reach a release's rows except through access.stet, and
// every change has to pass rules.stet.
part access
part rules

import calls
import server/backend { User }
import server/members
import server/saved_state { Tx }
import server/store
import ./roles { Role }
import ./rows { Release, UserName }

pub type State {
  // By user id. Testers are shown these, and not email addresses.
  pub names: store.Table<Text, UserName> = store.Table(),
  releases: store.Table<Text, Release> = store.Table(),
}

pub State is store.Tables

pub const database = saved_state.Database<State>.new()

// Users sign in with an email address that they've shown is theirs. Their session is in a cookie.
pub const store_options: saved_state.Options = saved_state.Options {
  members: members.Options {
    token_transport: :cookie,
    names: :confirmed_emails,
    top_role: Role.admin.rank(),  // This lets one admin remove another who has left.
  },
}

pub fn State.add_release(edit self, edit tx: Tx, take release: Release) -> Text {
  if tx.role < Role.manager.rank() { fail calls.forbidden("Only a manager can start a release.") }
  id = tx.new_id()
  @releases.insert(id, release)
  id
}
