// Phrases that both the server and the page use.

// Lists names as a sentence would, as in "Cart, Search and Mail".
pub fn listed(names: [Text]) -> Text? {
  last = try names.last()
  if names.size == 1 { last } else { "{names[..names.size - 1].join(", ")} and {last}" }
}

// This follows what the platforms belong to, as in "Checkout on iOS and Web".
pub fn on(platform_names: [Text]) -> Text { on_one(listed(platform_names)) }

pub fn on_one(platform_name: Text?) -> Text { platform_name.map(it => " on {it}") else "" }
