// Phrases that the messages and the pages share, and how the teacher's own words are compared.
import unicode

pub fn tidy(typed: Str) -> Text { unicode.words(typed).join(" ") }

// Words that read the same on paper have the same key. Pasted text can hide characters that don't
// print, such as a soft hyphen, and a puzzle mustn't turn on one.
pub fn key_of(typed: Str) -> Text {
  var visible = ""
  for character in tidy(typed).chars {
    if unicode.is_default_ignorable(character) or character.is_unsafe_to_print() { continue }
    visible.push_char(character)
  }

  unicode.name_key(tidy(visible))
}

// Writes a list as in "milk, water and vinegar".
pub fn listed(items: [Text], conjunction: Str = "and") -> Text {
  if items.size < 2 { return items.join("") }
  last = items.size - 1
  "{items[..last].join(", ")} {conjunction} {items[last]}"
}

expect listed(["a"]) == "a"
expect listed(["a", "b", "c"], "or") == "a, b or c"

// Bottles are lettered like a spreadsheet's columns.
pub fn letter(bottle: Int) -> Text {
  last = "{Char(u8('A') + u8(bottle % 26))}"
  if bottle < 26 { last } else { letter(bottle / 26 - 1) + last }
}

expect [0, 25, 26, 702].map(bottle => letter(bottle)) == ["A", "Z", "AA", "AAA"]
