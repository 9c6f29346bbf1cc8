import random

expect parse("no change") == Look {}
expect parse("Nothing").caption() == "no change"
expect parse("turns light grey and fizzes").caption() == "pale gray, bubbles"
expect parse("“Smells  sour” pink").caption() == "pink, \"Smells sour\""

test "two ways to say the same thing are one result" {
  expect parse("foam, fizz, PINK").is_same_as(parse("pink with bubbles and foam"))
  expect parse("\"Smells\"").is_same_as(parse("no change \"smells\""))
  expect not parse("pink").is_same_as(parse("pale pink"))
  expect not parse("pink").is_same_as(parse("pink \"slowly\""))
}

test "each other word for an effect or a shade means that one" {
  (typed, caption) = each(
    ("colourless", "colorless"),
    ("milky", "cloudy"),
    ("bubbly fizz fizzes fizzy gas", "bubbles"),
    ("foams foamy froth", "foam"),
    ("curdles curds lumps", "clumps"),
    ("precipitate", "sediment"),
    ("separates", "layers"),
    ("slime thickens", "gel"),
    ("glow", "glows"),
    ("warms", "warm"),
    ("cools", "cold"),
    ("light red", "pale red"),
    ("deep red", "dark red"),
  )
  expect parse(typed).caption() == caption
}

test "quoted words that can't be drawn with the rest are kept as they were typed" {
  caption = each(
    `"lots of bubbles"`,
    `"and"`,
    `blue, "white precipitate"`,
    `colorless, "yellow sediment"`,
    `purple, "no change"`,
    `foam, "dark"`,
  )
  expect parse(caption).caption() == caption
}

expect parse(`no change "warm"`) == parse("warm")
expect parse(`red "pale"`).caption() == `red, "pale"`
expect parse(`blue glows "light"`).caption() == `blue, glows, "light"`
expect not parse(`blue "light"`).is_same_as(parse("pale blue"))
expect parse(`"light" blue`) == parse("pale blue")

test "the words outside quotes are read by themselves, and the quoted ones are added to them" {
  expect parse(`pale "fizzes" red`).caption() == "pale red, bubbles"
  expect parse(`pale "dark" red`).caption() == `pale red, "dark"`
  expect parse(`red "and"`).caption() == "red"
  expect parse(`pale "red"`) fails :shade_alone
}

test "a quoted shade is read as it would be without quotes, or else stays a note" (seed: u32) {
  var rng = random.new(seed)
  shade = each("pale", "Light", "dark", "deep")
  others = rng.sample(["glows", "fizzes", "and", "turns", ",", "slowly"], rng.below(4))
  var words: List<Str> = [shade, ["blue", "RED", "grey"][rng.below(3)]] + others
  rng.shuffle(edit words)
  for from in 0..words.size {
    for to in from + 1..=words.size {
      (before, after) = (words[..from].join(" "), words[to..].join(" "))
      note = words[from..to].join(" ")
      if not note.contains(shade) or "{before} {after}".contains("slowly") { continue }

      outside = parse("{before} {after}") catch :empty { Look {} }
      expected = parse(words.join(" ")) catch _ { Look { ..outside, note } }
      expect parse("{before} \"{note}\" {after}") == expected
    }
  }
}

test "what can't be drawn faithfully is refused" {
  expect parse(" ") fails :empty
  expect parse("no bubbles") fails :unknown_word("no")
  expect parse("hot pink") fails :unknown_word("hot")
  expect parse("solid blue") fails :unknown_word("solid")
  expect parse("#ff0000") fails :unknown_word("#ff0000")
  expect parse(each("blue green", "colorless red")) fails :two_colors
  expect parse(each("dark", "pale foam red")) fails :shade_alone
  expect parse("red \"oops") fails :bad_quotes
}

test "every color is named in its caption" (effects: List<Effect>, note: Text) {
  color = Color { hue: each(Hue.all), shade: each(Shade.all) }
  expect Look { color, effects, note }.caption().contains(color.hue.name)
}

test "a caption alone tells a result from every other" (
  color: Color?,
  chosen: List<Effect>,
  has_note: Bool,
) {
  effects = Effect.all.filter(effect => chosen.has(effect))
  look = Look { color, effects, note: if has_note { "red, foam, slowly" } else { "" } }
  if color is not none and effects.has(:colorless) {
    expect parse(look.caption()) fails :two_colors
  } else {
    expect parse(look.caption()) == look
  }
}
