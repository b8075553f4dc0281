// The rules that every change has to follow, whichever mutation makes it. Each `proved require` has
// `stet prove` show that no mutation can break the rule above it.
part of state

pub State is saved_state.Stored {
  keeps_members = true
  keeps_jobs = true
  staff_role = Role.manager.rank()

  fn rules(before: State, after: State, edit tx: Tx) {
    // A new table won't compile until it's listed here.
    State { names, releases } = after

    only_own_name = names.all_changes(before.names, (user_id, _, _) => user_id == tx.user_id)
    tx.guard_rule(
      "only a manager can set someone else's name",
      only_own_name or tx.role >= Role.manager.rank(),
    )

    started_by_manager = releases.all_changes(before.releases, (_, was, now) => {
      was is not none or (now?.manager_id == tx.user_id and tx.role >= Role.manager.rank())
    })

    kept_starting = tx.keeps_rule("only a manager starts a release, as her own", started_by_manager)
    proved require kept_starting
  }
}
