// Compares the teacher's own words, however they were typed.
import unicode

pub fn tidy(typed: Str) -> Text { unicode.words(typed).join(" ") }

// Words that read the same on paper have the same key, so that a puzzle can't turn on how they were
// typed or where they were pasted from.
pub fn key_of(typed: Str) -> Text { unicode.name_key(plainly(typed).replace(" ", "")) }

// The same words, without their typography or a closing period.
pub fn plainly(typed: Str) -> Text {
  // NFKC spells out signs such as ℃ and ₂. It would spoil some punctuation, and it brings in more.
  spelled_out = with_plain_punctuation(unicode.nfkc(with_plain_punctuation(typed)))
  tidy(spelled_out).trim_suffix(".")
}

// Puts one character for all those that look like it, and leaves out what doesn't print.
fn with_plain_punctuation(typed: Str) -> Text {
  var plain = ""
  for character in tidy(typed).chars {
    if unicode.is_default_ignorable(character) or character.is_unsafe_to_print() { continue }
    plain.push_char(match character {
      '`' | '´' | 'ʼ' | '‘' | '’' | '\u{2032}' => '\''
      '“' | '”' | '\u{2033}' => '"'
      'º' | '˚' => '°'
      '\u{2044}' => '/'  // A fraction's slash.
      '\u{2212}' => '-'  // A minus sign.
      else => if unicode.category(character) is :dash_punctuation { '-' } else { character }
    })
  }

  plain
}
