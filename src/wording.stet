// Phrases that the messages and the pages share, and how the teacher's own words are compared.
import unicode

// For any table with a mark. Each puzzle has its own answer, so another's bottles may be unsafe.
pub const bottles_warning = "A sheet is safe only with bottles filled for its own puzzle number."

pub fn tidy(typed: Str) -> Text { unicode.words(typed).join(" ") }

// Words that read the same on paper have the same key, so that a puzzle can't turn on how they were
// typed or where they were pasted from.
pub fn key_of(typed: Str) -> Text { unicode.name_key(plainly(typed).replace(" ", "")) }

// The same words, without their typography or a closing period.
pub fn plainly(typed: Str) -> Text {
  // NFKC spells out signs such as ℃ and ₂. It would spoil some marks, and it brings in others.
  spelled_out = with_plain_marks(unicode.nfkc(with_plain_marks(typed)))
  tidy(spelled_out).trim_suffix(".")
}

// Puts one mark for all those that look like it, and leaves out what doesn't print.
fn with_plain_marks(typed: Str) -> Text {
  var plain = ""
  for character in tidy(typed).chars {
    if unicode.is_default_ignorable(character) or character.is_unsafe_to_print() { continue }
    plain.push_char(match character {
      '`' | '´' | 'ʼ' | '‘' | '’' | '\u{2032}' => '\''
      '“' | '”' | '\u{2033}' => '"'
      'º' | '˚' => '°'
      '\u{2044}' => '/'  // A fraction's slash.
      '\u{2212}' => '-'  // A minus sign.
      else => if unicode.category(character) is :dash_punctuation { '-' } else { character }
    })
  }

  plain
}

// Writes a list as in "milk, water and vinegar".
pub fn listed(items: [Text], conjunction: Str = "and") -> Text {
  if items.size < 2 { return items.join("") }
  last = items.size - 1
  "{items[..last].join(", ")} {conjunction} {items[last]}"
}

expect listed(["a"]) == "a"
expect listed(["a", "b", "c"], "or") == "a, b or c"

// Bottles are lettered like a spreadsheet's columns.
pub fn letter(bottle: Int) -> Text {
  last = "{Char(u8('A') + u8(bottle % 26))}"
  if bottle < 26 { last } else { letter(bottle / 26 - 1) + last }
}

expect [0, 25, 26, 702].map(bottle => letter(bottle)) == ["A", "Z", "AA", "AAA"]
