// Who may see and do what. Queries and mutations don't test the caller themselves.
part of state

// ## Seeing

// Someone who may read one release. Only this module can make one, so a query can't skip the test.
pub check Viewer {
  pub readonly user_id: Text,
  pub readonly release_id: Text,
  pub readonly release: Release,
  rank: Int,
  reader: Reader,
} where reader.owner == release_id

fn State.find_viewer(self, user_id: Str, rank: Int, release_id: Str) -> Viewer? {
  claim (result is not none) == @may_see(user_id, rank, release_id)
  claim if result is some(viewer) { viewer.is_for(self, user_id, rank, release_id) }

  release = try @releases.get(release_id)
  if not release.has_on_team(user_id) and rank < Role.admin.rank() { return none }
  Viewer { user_id, release_id, release, rank, reader: private_rows.read_as(release_id) }
}

// Returns a Viewer for each release that the user may see, newest first.
pub fn State.visible_releases(self, user: User) -> List<Viewer> {
  claim every viewer in result {
    @may_see(user.id, user.role, viewer.release_id)
      and viewer.is_for(self, user.id, user.role, viewer.release_id)
  }

  @releases.all().reversed().keys().filter_map(id => @find_viewer(user.id, user.role, id))
}

// A stranger gets the same answer whether or not the release exists.
const no_such_release = "That release doesn't exist, or you aren't on its team."

pub fn State.viewer(self, user: User, release_id: Str) -> Viewer {
  claim succeeds == @may_see(user.id, user.role, release_id)
  claim if succeeds { result.is_for(self, user.id, user.role, release_id) }
  claim if fails refusal { refusal == calls.not_found(no_such_release) }

  @find_viewer(user.id, user.role, release_id) else fail calls.not_found(no_such_release)
}

// Each mutation of a release begins with this.
pub fn State.permit(self, tx: Tx, release_id: Str, action: Action) -> Viewer {
  claim succeeds == @may_do(tx.user_id, tx.role, release_id, action)
  claim if succeeds { result.is_for(self, tx.user_id, tx.role, release_id) }
  claim if not @may_see(tx.user_id, tx.role, release_id) {
    fails refusal and refusal == calls.not_found(no_such_release)
  }

  viewer = @find_viewer(tx.user_id, tx.role, release_id) else fail calls.not_found(no_such_release)
  if viewer.refusal(action) is some(reason) { fail calls.forbidden(reason) }
  viewer
}

// An email can wait for days, so this is asked each time that it's tried.
pub fn State.may_mail(self, member: members.Member, release_id: Str) -> Bool {
  claim result == (not member.disabled and @may_see(member.id, Role.tester.rank(), release_id))

  not member.disabled and @releases.get(release_id)?.has_on_team(member.id) == true
}

// ## Doing

pub type Action = record | manage | shelve | hand_over

pub fn permit_starting(tx: Tx) {
  if tx.role < Role.manager.rank() { fail calls.forbidden("Only a manager can start a release.") }
}

// The page is sent these answers, so it offers only what the server would allow.
pub fn Viewer.may(self, action: Action) -> Bool {
  claim result == allows(@release, @user_id, @rank, action)

  @refusal(action) is none
}

fn Viewer.refusal(self, action: Action) -> Text? {
  claim (result is none) == allows(@release, @user_id, @rank, action)

  // Nothing is done to a release that has shipped, and a tester can only ever record results.
  claim if @release.stage is :shipped(_, _) { result is not none }
  claim if @rank == Role.tester.rank() and action is not :record { result is not none }

  if @release.stage is :shipped(_, _) {
    return "{@release.name} has shipped, so nothing more can be saved to it."
  }

  is_manager = @release.manager_id == @user_id and @rank >= Role.manager.rank()
  match action {
    :record | :manage if @release.stage is :shelved =>
      "{@release.name} has been shelved, so nothing can be saved to it."
    :record if not @release.has_on_team(@user_id) => "Only this release's team can record results."
    :manage | :shelve if not is_manager => "Only this release's manager can do that."
    :hand_over if not is_manager and @rank < Role.admin.rank() =>
      "Only this release's manager or an admin can hand it over."
    else => none
  }
}
