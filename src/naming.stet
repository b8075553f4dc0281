// People's names, which stay with what they did, and tell them from their teammates.
part of state

pub fn State.set_name(edit self, user_id: Str, name: UserName) {
  if @names.get(user_id) != name { spelling.check_new_name(name) }
  previous = @names.get(user_id) else return @names.put(user_id, name)
  if not @original_names.has(user_id) { @original_names.put(user_id, previous) }
  @names.put(user_id, name)
  if not spelling.is_respelling(name, previous)
      and @release_with_namesake(user_id) is some(release) {
    fail calls.invalid("Someone on the team of {release.name} already has that name.")
  }
}

// `release` already has the newcomers on its team.
pub fn State.check_newcomers(self, release: Release, newcomers: [Text]) {
  if @shared_name(release, newcomers) is some(name) {
    fail calls.invalid(
      "The team would have two people called {name}. One has to change their name first."
    )
  }
}

fn State.original_name(self, user_id: Str) -> UserName? {
  @original_names.get(user_id) else @names.get(user_id)
}

fn State.name_at_the_time(self, user_id: Str, saved: Text?) -> Text {
  if saved is some(name) { return name }
  @original_name(user_id) else panic("every account has a name")
}

pub fn State.tester_of(self, recorded: TestResult) -> Text {
  claim result == @credited_with(recorded)

  @name_at_the_time(recorded.tester_id, recorded.tester_name)
}

pub fn State.author_of(self, event: Event) -> Text {
  @name_at_the_time(event.user_id, event.user_name)
}

// Returns the name of one of these teammates, if another's on the team reads the same.
fn State.shared_name(self, release: Release, user_ids: [Text]) -> Text? {
  if user_ids.is_empty() { return none }

  team = release.team().filter_map(id => @names.get(id)).map(name => spelling.Reading(name))
  for name in user_ids.filter_map(id => @names.get(id)) {
    reading = spelling.Reading(name)
    if team.count(it => it.could_be(reading)) > 1 { return name }
  }

  none
}

// Returns a release on whose team this person has a namesake.
fn State.release_with_namesake(self, user_id: Str) -> Release? {
  @releases.all().values().first_where(release => {
    release.has_on_team(user_id) and @shared_name(release, [user_id]) is not none
  })
}
