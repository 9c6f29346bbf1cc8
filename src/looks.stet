// What is seen in a test tube. A tube's picture and its caption are both made from one Look, so
// they can't disagree.
import unicode
import ./typed_words { key_of, plainly, tidy }

pub table Hue | rgb: (u8, u8, u8) {
  red         | (222, 52, 52)
  pink        | (247, 140, 186)
  orange      | (247, 148, 40)
  yellow      | (250, 220, 60)
  green       | (72, 176, 88)
  turquoise   | (56, 200, 196)
  blue        | (62, 124, 226)
  purple      | (146, 84, 196)
  brown       | (146, 98, 56)
  black       | (44, 44, 48)
  gray        | (156, 156, 160)
  white       | (245, 243, 234)  // A little darker than the paper.
}

pub type Shade = pale | plain | dark
pub data Color { hue: Hue, shade: Shade = :plain }

pub table Effect | synonyms: Str {
  colorless      | "colourless"
  cloudy         | "milky"
  bubbles        | "bubbly fizz fizzes fizzy gas"
  foam           | "foams foamy froth"
  clumps         | "curdles curds lumps"
  sediment       | "precipitate"
  crystals       | ""
  layers         | "separates"
  gel            | "slime thickens"
  glows          | "glow"
  warm           | "warms"
  cold           | "cools"
}

// The effects are in the order of Effect.all. The note is the teacher's own words, and isn't drawn.
pub data Look { color: Color? = none, effects: List<Effect> = [], note: Text = "" }

pub type Problem = empty | unknown_word(Text) | two_colors | shade_alone | bad_quotes

const no_change = Look {}
const no_change_phrases = ["no change", "no reaction", "nothing"]
const filler_words = ["and", "with", "turns"]

pub fn Color.words(self) -> Text {
  if @shade is :plain { @hue.name } else { "{@shade.name} {@hue.name}" }
}

// Says all that the Look holds, in a form that `parse` reads back.
pub fn Look.caption(self) -> Text {
  var parts = List<Text>()
  if @color is some(color) { parts.push(color.words()) }
  for effect in @effects { parts.push(effect.name) }
  if not @note.is_empty() { parts.push("\"{@note}\"") }
  if parts.is_empty() { "no change" } else { parts.join(", ") }
}

// A puzzle mustn't turn on whether a note was typed with a capital.
pub spec fn are_alike(one: Look, other: Look) -> Bool {
  Look { ..one, note: other.note } == other and key_of(one.note) == key_of(other.note)
}

pub fn Look.is_same_as(self, other: Look) -> Bool {
  claim result == are_alike(self, other)

  @color == other.color and @effects == other.effects and key_of(@note) == key_of(other.note)
}

// The teacher may think that such a note keeps the mix out of the tubes.
pub fn Look.says_not_to_mix(self) -> Bool {
  key = key_of(@note)
  key.contains(key_of("do not mix")) or key.contains(key_of("unsafe"))
}

// Reads a description such as `pale pink with bubbles "smells sour"`.
pub fn parse(description: Str) -> Look {
  (before, note, after) = split_note(description)
  unquoted = words_in("{before} {after}")
  if note.is_empty() { return no_change.with_words(unquoted) }
  drawn = no_change.with_words(unquoted) catch :empty { no_change }

  // Quotes alone mustn't make a different result, so the words in them are drawn too if they all
  // can be. Otherwise none of them is, and they're kept as the note.
  quoted = words_in(plainly(note))
  drawn.with_words(quoted, following: words_in(after)) catch _ { Look { ..drawn, note } }
}

// Adds what the words describe, or fails if that can't be drawn. A shade needs a color straight
// after it, which for the last word is the first of those `following`.
fn Look.with_words(self, words: [Text], following: [Text] = []) -> Look {
  if self == no_change {
    if words.is_empty() { fail Problem.empty }
    if no_change_phrases.has(words.join(" ")) { return no_change }
  }

  var hue = @color?.hue, shade = @color?.shade else Shade.plain, effects = copy @effects
  for at, word in words {
    if hue_named(word) is some(named) {
      if hue is not none { fail Problem.two_colors }
      hue = named
    } else if shade_named(word) is some(named) {
      next = words.get(at + 1) else following.first() else fail Problem.shade_alone
      if hue_named(next) is none { fail Problem.shade_alone }
      if shade is not :plain { fail Problem.two_colors }
      shade = named
    } else {
      effects.push(effect_named(word) else fail Problem.unknown_word(word))
    }
  }

  if hue is not none and effects.has(:colorless) { fail Problem.two_colors }
  Look {
    color: hue.map(known => Color { hue: known, shade }),
    effects: Effect.all.filter(effect => effects.has(effect)),
  }
}

// In lower case, without commas or filler words.
fn words_in(description: Str) -> List<Text> {
  lowered = unicode.lower(description).replace(",", " ")
  unicode.words(lowered).filter(word => not filler_words.has(word)).map(word => Text(word))
}

// Returns the text before the quotes, inside them and after them.
fn split_note(description: Str) -> (Text, Text, Text) {
  straight = description.replace("“", "\"").replace("”", "\"")
  match straight.split('"').list() {
    [all] => (all, "", "")
    [before, note, after] => (before, tidy(note), after)
    else => fail Problem.bad_quotes
  }
}

fn hue_named(word: Str) -> Hue? {
  if word == "grey" { :gray } else { Hue.from_name(word) }
}

table shade_named(word: Str) -> Shade? {
  "pale" or "light" => :pale
  "dark" or "deep"  => :dark
  else              => none
}

fn effect_named(word: Str) -> Effect? {
  Effect.all.first_where(effect => effect.name == word or effect.synonyms.words().has(word))
}

pub fn Problem.message(self) -> Text {
  match self {
    :empty => "say what is seen, or write \"no change\""
    :two_colors => "a result can have only one color"
    :shade_alone => "a shade such as pale or dark needs a color after it"
    :bad_quotes => "a result can have one note, between a pair of double quotes"
    :unknown_word(word) => {
      hues = Hue.all.map(hue => hue.name).join(", ")
      effects = Effect.all.map(effect => effect.name).join(", ")
      "can't draw \"{word}\". Put your own words in double quotes, or use these: {hues}, {effects}"
    }
  }
}
