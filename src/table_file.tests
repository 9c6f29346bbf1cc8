import random
import ./model

fn captions(table: Table) -> Text {
  reactions.pairs(table.size())
    .map(((first, second)) => {
      if table.mix(first, second) is some(look) { table.looks[look].caption() } else { "?" }
    })
    .join("; ")
}

fn mistakes_in(text: Str) -> Text {
  _ = parse(text) catch e { return e.messages.join("; ") }
  "none"
}

test "names are matched in either order, and in any case and spacing" {
  table = parse(
    "\u{feff}# Mine\r\nLiquids: Lemon  juice, Cu2+, thé\r\n\r\nTHÉ+lemon juice = red\r\n"
      + "Cu2+ + thé = untested\r\notherwise = fizz\r\n"
  )
  expect table.liquids == ["Lemon juice", "Cu2+", "thé"]
  expect captions(table) == "bubbles; red; ?"
  expect table.mix(2, 0) == table.mix(0, 2)
}

test "results that look the same count as one" {
  table = parse("liquids: a, b, c\na + b = fizz\nb + c = bubbles\na + c = red")
  expect table.mix(0, 1) == table.mix(1, 2)
  expect table.mix(0, 1) != table.mix(0, 2)
}

test "a character that doesn't print makes no difference to a name or a result" {
  hidden = each("\u{ad}", "\u{200b}", " \u{200b} ", "\u{7}")
  table = parse("liquids: a, b, c\na{hidden} + b = \"it{hidden} pops\"\notherwise = \"it pops\"")
  expect table.mix(0, 1) == table.mix(0, 2)
  expect mistakes_in("liquids: milk{hidden}, milk") == "line 1: milk is listed twice"
  expect mistakes_in("liquids: milk, {hidden}") == "line 1: a liquid's name is blank"
}

// A reader takes all the typings in a row for one thing, and each row for a different thing.
const typings: List<List<Text>> = [
  ["-", " - ", "\u{2010}", "\u{2011}", "\u{2013}", "\u{2014}", "\u{2212}", "\u{207b}"],
  ["'", "`", "\u{b4}", "\u{2bc}", "\u{2018}", "\u{2019}", "\u{2032}"],
  ["°C", " °c", "℃", "\u{ba}C", "\u{2da}C"],
  ["2", "₂", "²", "\u{ff12}"],
  ["+", "⁺"],
  ["1/4", "¼"],
  ["é", "É", "e\u{301}", "e\u{ad}\u{301}"],
  ["e"],
  ["."],
]

fn type_out(rows: [Int], edit rng: random.Rng) -> Text {
  middle = rows.map(row => typings[row][rng.below(typings[row].size)])
  "x{middle.join("")}x{["", "."][rng.below(2)]}"
}

test "two names or two notes match exactly when they read the same" (seed: u32) {
  var rng = random.new(seed)
  rows = List.filled_by(1 + rng.below(4), _ => Int(rng.below(typings.size)))
  var other_rows = copy rows
  if rng.below(3) == 0 { other_rows[0] = rng.below(typings.size) }
  if rng.below(3) == 0 { _ = other_rows.pop() }
  one = type_out(rows, edit rng)
  other = type_out(other_rows, edit rng)

  table = parse("liquids: a, b, c\na + b = \"{one}\"\notherwise = \"{other}\"")
  expect (table.mix(0, 1) == table.mix(0, 2)) == (rows == other_rows)
  expect mistakes_in("liquids: {one}, {other}\notherwise = red").ends_with(" is listed twice")
    == (rows == other_rows)
}

// Ways to type a result, each with the caption that it should get.
const spellings: List<(Text, Text)> = [
  ("red", "red"),
  ("turns RED", "red"),
  ("deep red", "dark red"),
  ("froth, red", "red, foam"),
  ("red with foam", "red, foam"),
  ("red \"slowly\"", "red, \"slowly\""),
  ("nothing", "no change"),
  ("untested", "?"),
]

test "each pair gives what was typed for it, and only equal results share a number" (seed: u32) {
  var rng = random.new(seed), lines = List<Text>(), expected = List<Text>()
  count = 2 + rng.below(8)
  pairs = reactions.pairs(count)
  fallback = spellings[rng.below(spellings.size)]
  lines.push("otherwise = {fallback.0}")
  for (first, second) in pairs {
    (typed, caption) = spellings[rng.below(spellings.size)]
    form = rng.below(3)
    if form == 0 { lines.push("L{first} + L{second} = {typed}") }
    if form == 1 { lines.push("l{second}+l{first}={typed}") }
    expected.push(if form == 2 { fallback.1 } else { caption })
  }

  rng.shuffle(edit lines)
  table = parse("liquids: {List.filled_by(count, n => "L{n}").join(", ")}\n{lines.join("\n")}")
  expect captions(table) == expected.join("; ")
  for at, one in pairs {
    for other_at, other in pairs {
      expect (table.mix(one.0, one.1) == table.mix(other.1, other.0))
        == (expected[at] == expected[other_at])
    }
  }
}

test "quotes around words that the program knows make no difference" (
  color: looks.Color?,
  effects: List<looks.Effect>,
  seed: u32,
) {
  var rng = random.new(seed), parts = List<Text>()
  if color is some(known) { parts.push(known.words()) }
  for effect in effects.first_items(3) {
    if effect is not :colorless or color is none { parts.push(effect.name) }
  }

  if parts.is_empty() {
    parts.push(["No change", "nothing", "untested"][rng.below(3)])
  }

  rng.shuffle(edit parts)
  from = rng.below(parts.size)
  to = from + 1 + rng.below(parts.size - from)
  inside = "{parts[from..to].join(" and ")}{["", "."][rng.below(2)]}"
  quoted = "{parts[..from].join(" ")} \"{inside}\" {parts[to..].join(" ")}"

  start = "liquids: a, b\na + b ="
  expect parse("{start} {quoted}") == parse("{start} {parts.join(" ")}")
}

test "mistakes in the list of liquids" {
  expect mistakes_in("") == start_hint
  expect mistakes_in("a + b = red") == "line 1: {start_hint}"
  expect mistakes_in("liquids: a") == "line 1: list several liquids, with commas between"
  expect mistakes_in("liquids: a,,b") == "line 1: a liquid's name is blank"
  expect mistakes_in("liquids: a, b, A") == "line 1: A is listed twice"
  expect mistakes_in("liquids: a, {each("#1", "\u{200b}#1", "\u{ff03}1", "pH=2")}")
    == "line 1: a liquid's name can't contain = or begin with #"
}

test "mistakes in the results" {
  (lines, message) = each(
    ("a + b", "line 2: expected a line such as \"vinegar + milk = white clumps\""),
    ("a + x = red", "line 2: \"a + x\" isn't two of the listed liquids with a + between"),
    ("a + a = red", "line 2: a mix needs two different liquids"),
    ("a + b = red blue", "line 2: a result can have only one color"),
    ("a + b = red\nb + a = blue", "line 3: b + a is given twice"),
    ("otherwise = red\notherwise = red", "line 3: \"otherwise\" is given twice"),
    ("a + b = red", "no result is given for a + c; no result is given for b + c"),
  )
  expect mistakes_in("liquids: a, b, c\n{lines}") == message
}

test "a line that could be about either of two pairs is refused" {
  start = "liquids: salt, salt + water, water + oil, oil\notherwise = nothing"
  expect mistakes_in("{start}\nsalt + water + oil = red")
    == "line 3: \"salt + water + oil\" could be more than one pair, so rename a liquid that has a +"
  expect captions(parse("{start}\noil + salt + water = red"))
    == "no change; no change; no change; no change; red; no change"
}

const spaces: List<Text> = [" ", "  ", "\t", "\u{a0}", " \u{200b}"]

// Remarks that would otherwise be read as part of a name, as more names, or as another mistake.
const remarks: List<Text> = ["", "from the tap", "cold, not warm", "pH = 7", "a,,a", "see #2"]

test "a comment is refused wherever it's put among the names, however it's typed" (seed: u32) {
  var rng = random.new(seed)
  [before, after] = [0, 1].map(_ => spaces[rng.below(spaces.size)]) else panic("there are two")
  comment = "{before}{["#", "\u{ff03}"][rng.below(2)]}{after}{remarks[rng.below(remarks.size)]}"
  lines_above = rng.below(3)
  words: List<Text> = ["liquids:", "soda,", "indicator", "#2,", "C#", "dye"]
  for at in 1..=words.size {
    line = "{words[..at].join(" ")}{comment} {words[at..].join(" ")}"
    expect mistakes_in("{"# Mine\n".repeat(lines_above)}{line}\notherwise = red")
      == "line {lines_above + 1}: a comment needs a line of its own"
  }

  start = "{words.join(" ")}\notherwise = red"
  expect parse(start).liquids == ["soda", "indicator #2", "C# dye"]
  expect mistakes_in("{start}\nsoda + C# dye{comment.cut('=').0} = blue")
    == "line 3: a comment needs a line of its own"

  // After a result, it's refused as words that can't be drawn.
  expect mistakes_in("{start}\nsoda + C# dye = blue{comment}").starts_with("line 3: can't draw ")
}

test "a damaged file is read or refused, and never crashes" (position: u8, inserted: Text) {
  text = "liquids: a, b, c\na + b = pale red \"note\"\notherwise = untested\n"
  at = Int(position) % text.size
  expect not mistakes_in("{text[..at]}{inserted}{text[at + 1..]}").is_empty()
}

test "a table that's written out reads back the same" (sample: model.Sample) {
  expect parse(format(sample.table())) == sample.table()
}

fn marked_in(table: Table) -> List<Pair> {
  reactions.pairs(table.size()).filter(pair => table.is_unsafe(pair.0, pair.1))
}

test "unsafe lines mark just their pairs, wherever and however often they're typed" (seed: u32) {
  var rng = random.new(seed), marked = List<Pair>()
  var lines: List<Text> = ["L0 + L1 = red", "L2 + L1 = untested", "otherwise = foam"]
  for (first, second) in reactions.pairs(4) {
    forms: List<Text> = [
      "unsafe: L{first} + L{second}",
      "UNSAFE:l{second}+l{first}",
      " Unsafe : L{second} + L{first}.",
    ]
    typed = rng.sample(forms, rng.below(3))
    if not typed.is_empty() { marked.push((first, second)) }
    lines += typed
  }

  rng.shuffle(edit lines)
  table = parse("liquids: L0, L1, L2, L3\n{lines.join("\n")}")
  expect marked_in(table) == marked
  expect captions(table) == "red; foam; foam; ?; foam; foam"
  expect parse(format(table)) == table
}

test "mistakes in an unsafe line" {
  not_a_pair = "isn't two of the listed liquids with a + between"
  (names, message) = each(
    ("", "\"\" {not_a_pair}"),
    ("a", "\"a\" {not_a_pair}"),
    ("a + x", "\"a + x\" {not_a_pair}"),
    ("a + b + c", "\"a + b + c\" {not_a_pair}"),
    ("a + b, a + c", "\"a + b, a + c\" {not_a_pair}"),
    ("a + b = red", "\"unsafe: a + b\" {not_a_pair}"),
    ("a + A", "a mix needs two different liquids"),
    ("a + b # fumes", "a comment needs a line of its own"),
  )
  expect mistakes_in("liquids: a, b, c\notherwise = red\nunsafe: {names}") == "line 3: {message}"
}

test "an unsafe line comes after the liquids, and doesn't stand in for a result" {
  expect mistakes_in("unsafe: a + b\nliquids: a, b\na + b = red") == "line 1: {start_hint}"
  expect mistakes_in("liquids: a, b\nunsafe: a + b") == "no result is given for a + b"
}

test "a marked liquid's name may have a plus, or look like an unsafe line itself" {
  start = "liquids: a, unsafe: a, Cu2+\nunsafe: a + Cu2+ = red\notherwise = foam"
  expect captions(parse(start)) == "foam; foam; red"
  expect marked_in(parse(start)).is_empty()
  expect marked_in(parse("{start}\nunsafe: Cu2+ + a")) == [(0, 2)]
  expect marked_in(parse("{start}\nunsafe: unsafe: a + Cu2+")) == [(1, 2)]
  expect mistakes_in("liquids: a, a + b, b + c, c\nunsafe: a + b + c")
    == "line 2: \"a + b + c\" could be more than one pair, so rename a liquid that has a +"
}

const warnings: List<Text> = [
  `"do not mix"`,
  `red "Fumes. DO  NOT MIX!" foam`,
  `"donot mix these"`,
  "“Do\u{a0}not\tmix.”",
  `"unsafe"`,
  `no change "very Un safe"`,
  "\"un\u{ad}sa\u{200b}fe\"",
  "\"\u{ff35}nsafely\"",
]

const other_results: List<Text> = [
  "red",
  "untested",
  `"safe"`,
  `"don't mix"`,
  `"does not mix"`,
  `"poisonous fumes"`,
]

test "just the unmarked pairs that are given a warning are refused, in order" (seed: u32) {
  var rng = random.new(seed), lines = List<Text>(), missing = List<Text>()
  results = warnings + other_results
  fallback = results[rng.below(results.size)]
  lines.push("otherwise = {fallback}")
  names = rng.sample(["a", "b", "Cu2+", "unsafe"], 2 + rng.below(3))
  for (first, second) in reactions.pairs(names.size) {
    typed = if rng.below(2) == 0 { fallback } else { results[rng.below(results.size)] }
    if typed != fallback { lines.push("{names[second]} + {names[first]} = {typed}") }
    mark = "unsafe: {names[first]} + {names[second]}"
    if rng.below(2) == 0 { lines.push(mark) } else if warnings.has(typed) { missing.push(mark) }
  }

  rng.shuffle(edit lines)
  text = "liquids: {names.join(", ")}\n{lines.join("\n")}"
  advice = missing.map(mark => "to keep this mix out of the tubes, add the line {mark}")
  expect mistakes_in(text) == if missing.is_empty() { "none" } else { advice.join("; ") }
  expect mistakes_in("{text}\n{missing.join("\n")}") == "none"
}

test "a missing result doesn't hide a missing mark" {
  expect mistakes_in("liquids: a, b, c\na + b = red\nb + c = \"unsafe\"")
    == "no result is given for a + c; to keep this mix out of the tubes, add the line unsafe: b + c"
}

const line_breaks: List<Text> = [
  "\n",
  "\r",
  "\r\n",
  "\u{b}",
  "\u{c}",
  "\u{85}",
  "\u{2028}",
  "\u{2029}",
]

test "every line is read and counted, however each one ends" (seed: u32) {
  var rng = random.new(seed)
  var lines: List<Text> = [
    "# careful",
    "#",
    "",
    "",
    " ",
    "unsafe: a + b",
    "unsafe: c + b",
    `a + b = red "thé…"`,
    "c + a = untested",
    "otherwise = foam",
  ]
  rng.shuffle(edit lines)
  var text = ""
  for line in ["# Mine", "liquids: a, b, c"] + lines {
    text += line

    // After an empty line, these two would make a single break.
    endings = line_breaks.filter(ending => not (text.ends_with("\r") and ending == "\n"))
    text += endings[rng.below(endings.size)]
  }

  expect mistakes_in(text) == "none"
  expect marked_in(parse(text)) == [(0, 1), (1, 2)]
  expect captions(parse(text)) == `red, "thé…"; ?; foam`
  expect mistakes_in("{text}a + a = red") == "line 13: a mix needs two different liquids"
}
