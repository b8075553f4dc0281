// What NOTES.md says about who may see and do what, written out for the prover.
part of state

spec fn works_on(release: Release, user_id: Str) -> Bool {
  release.manager_id == user_id or release.tester_ids.has(user_id)
}

pub spec fn State.may_see(self, user_id: Str, rank: Int, release_id: Str) -> Bool {
  @releases.row(release_id) is some(release)
    and (works_on(release, user_id) or rank >= Role.admin.rank())
}

pub spec fn State.may_do(self, user_id: Str, rank: Int, release_id: Str, action: Action) -> Bool {
  @releases.row(release_id) is some(release) and allows(release, user_id, rank, action)
}

spec fn allows(release: Release, user_id: Str, rank: Int, action: Action) -> Bool {
  is_its_manager = release.manager_id == user_id and rank >= Role.manager.rank()
  match action {
    :record => release.stage is :open and works_on(release, user_id)
    :manage => release.stage is :open and is_its_manager
    :shelve => release.stage is :open | :shelved and is_its_manager
    :hand_over =>
      release.stage is :open | :shelved and (is_its_manager or rank >= Role.admin.rank())
  }
}

pub spec fn Viewer.is_for(self, db: State, user_id: Str, rank: Int, release_id: Str) -> Bool {
  @user_id == user_id
    and @rank == rank
    and @release_id == release_id
    and db.releases.row(release_id) == @release
}
