// Phrases that the messages and the pages share.

// For any table with a mark. Each puzzle has its own answer, so another's bottles may be unsafe.
pub const own_bottles_warning =
  "A sheet is safe only with bottles filled for its own puzzle number."

// Writes a list as in "milk, water and vinegar".
pub fn listed(items: [Text], conjunction: Str = "and") -> Text {
  if items.size < 2 { return items.join("") }
  last = items.size - 1
  "{items[..last].join(", ")} {conjunction} {items[last]}"
}

expect listed(["a"]) == "a"
expect listed(["a", "b", "c"], "or") == "a, b or c"

// Bottles are lettered like a spreadsheet's columns.
pub fn letter(bottle: Int) -> Text {
  last = "{Char(u8('A') + u8(bottle % 26))}"
  if bottle < 26 { last } else { letter(bottle / 26 - 1) + last }
}

expect [0, 25, 26, 702].map(bottle => letter(bottle)) == ["A", "Z", "AA", "AAA"]
