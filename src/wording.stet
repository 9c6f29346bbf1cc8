// Phrases that the messages and the pages share.

// Writes a list as in "milk, water and vinegar".
pub fn listed(items: [Text], conjunction: Str = "and") -> Text {
  if items.size < 2 { return items.join("") }
  last = items.size - 1
  "{items[..last].join(", ")} {conjunction} {items[last]}"
}

expect listed(["a"]) == "a"
expect listed(["a", "b", "c"], "or") == "a, b or c"
