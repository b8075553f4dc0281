// People's names, now and when they did something.
part of state

pub fn State.set_name(edit self, user_id: Str, name: UserName) {
  if not @original_names.has(user_id) and @names.get(user_id) is some(original) {
    @original_names.put(user_id, original)
  }

  @names.put(user_id, name)
}

fn State.original_name(self, user_id: Str) -> UserName? {
  @original_names.get(user_id) else @names.get(user_id)
}

fn State.name_at_the_time(self, user_id: Str, saved: Text?) -> Text {
  if saved is some(name) { return name }
  @original_name(user_id) else panic("every account has a name")
}

pub fn State.tester_of(self, recorded: TestResult) -> Text {
  claim result == @credited_with(recorded)

  @name_at_the_time(recorded.tester_id, recorded.tester_name)
}

pub fn State.author_of(self, event: Event) -> Text {
  @name_at_the_time(event.user_id, event.user_name)
}
