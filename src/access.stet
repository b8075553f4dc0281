// Who may see and do what. Queries and mutations don't test the caller themselves.
part of state

// Someone who may read one release. Only this module can make one, so a query can't skip the test.
pub check Viewer {
  pub readonly user_id: Text,
  pub readonly release_id: Text,
  pub readonly release: Release,
}

fn is_on_team(release: Release, user_id: Str) -> Bool {
  release.manager_id == user_id or release.tester_ids.has(user_id)
}

fn State.find_viewer(self, user_id: Str, rank: Int, release_id: Str) -> Viewer? {
  release = try @releases.get(release_id)
  if not is_on_team(release, user_id) and rank < Role.admin.rank() { return none }
  Viewer { user_id, release_id, release }
}

// Returns a Viewer for each release that the user may see, newest first.
pub fn State.visible_releases(self, user: User) -> List<Viewer> {
  @releases.all().reversed().keys().filter_map(id => @find_viewer(user.id, user.role, id))
}
