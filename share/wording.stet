// Phrases that both the server and the page use.

// Lists names as a sentence would, as in "Cart, Search and Mail".
pub fn listed(names: [Text]) -> Text? {
  last = try names.last()
  if names.size == 1 { last } else { "{names[..names.size - 1].join(", ")} and {last}" }
}
