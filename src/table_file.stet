// The text file in which a teacher writes her table. README.md describes it.
import unicode
import ./looks { Look }
import ./reactions { Pair, Table }
import ./typed_words { key_of, plainly, tidy }

// Each message is one thing for the teacher to mend.
pub data Mistakes { messages: List<Text> }

type BadLine { message: Text }

// What the file says about a pair.
type Entry = seen(Look) | untested

// What has been read so far.
type Draft {
  liquids: List<Text> = [],
  entries: Map<Pair, Entry> = Map(),
  otherwise: Entry? = none,
  unsafe_pairs: Set<Pair> = Set(),
}

const start_hint = "begin with a line such as \"liquids: vinegar, milk, water\""
const comment_hint = "a comment needs a line of its own"

pub fn parse(text: Str) -> Table {
  // A result only says not to mix a pair that's marked, and so can never be pictured.
  claim every pair: Pair {
    if succeeds
        and result.mix(pair.0, pair.1) is some(look)
        and result.looks[look].says_not_to_mix() {
      result.is_unsafe(pair.0, pair.1)
    }
  }

  var draft = Draft {}
  for index, line in lines_of(text.trim_prefix("\u{feff}")) {
    draft.read_line(unicode.trim(line)) catch e {
      fail Mistakes { messages: ["line {index + 1}: {e.message}"] }
    }
  }

  draft.finish()
}

// Pasted text may have any of Unicode's line breaks, and `Str.lines` only knows two.
fn lines_of(text: Str) -> List<Str> {
  text.split_text("\r\n").list().flat_map(part => unicode.split_where(part, is_line_break))
}

fn is_line_break(character: Char) -> Bool {
  character is '\n' | '\u{b}' | '\u{c}' | '\r' | '\u{85}' | '\u{2028}' | '\u{2029}'
}

pub fn format(table: Table) -> Text {
  var text = "liquids: {table.liquids.join(", ")}\n\n"
  for pair in reactions.pairs(table.size()) {
    seen = table.mix(pair.0, pair.1).map(look => table.looks[look].caption())
    text.add("{table.pair_name(pair)} = {seen else "untested"}\n")
    if table.is_unsafe(pair.0, pair.1) { text.add("unsafe: {table.pair_name(pair)}\n") }
  }

  text
}

fn Draft.read_line(edit self, line: Str) {
  if line.is_empty() or line.starts_with("#") { return }
  if @liquids.is_empty() { return @read_liquids(line) }

  // A line with = gives a result, even for a liquid whose name begins with "unsafe:".
  if not line.has('=') and line.cut(':') is (heading, some(names)) and key_of(heading) == "unsafe" {
    @unsafe_pairs.add(@pair_named(names))
    return
  }

  (mixed, some(description)) = line.cut('=')
    else fail BadLine { message: "expected a line such as \"vinegar + milk = white clumps\"" }

  entry = parse_entry(description)
  if key_of(mixed) == "otherwise" {
    if @otherwise is not none { fail BadLine { message: "\"otherwise\" is given twice" } }
    @otherwise = entry
  } else {
    pair = @pair_named(mixed)
    if @entries.has(pair) { fail BadLine { message: "{tidy(mixed)} is given twice" } }
    @entries[pair] = entry
  }
}

fn Draft.read_liquids(edit self, line: Str) {
  (heading, some(names)) = line.cut(':') else fail BadLine { message: start_hint }
  if key_of(heading) != "liquids" { fail BadLine { message: start_hint } }

  for typed in names.split(',') {
    name = tidy(typed)
    if has_comment(name) { fail BadLine { message: comment_hint } }
    if key_of(name).is_empty() { fail BadLine { message: "a liquid's name is blank" } }
    if name.has('=') or key_of(name).starts_with("#") {
      fail BadLine { message: "a liquid's name can't contain = or begin with #" }
    }

    if @liquid_named(name) is not none { fail BadLine { message: "{name} is listed twice" } }
    @liquids.push(name)
  }

  if @liquids.size < 2 {
    fail BadLine { message: "list several liquids, with commas between" }
  }
}

// A # that's part of a word, as in "indicator #2", doesn't begin one.
fn has_comment(names: Str) -> Bool { plainly(names).words().has("#") }

fn parse_entry(description: Str) -> Entry {
  if key_of(description) == "untested" { return :untested }
  look = looks.parse(description) catch problem { fail BadLine { message: problem.message() } }
  if look.is_same_as(Look { note: "untested" }) { :untested } else { :seen(look) }
}

// A name may have a plus of its own, as "Cu2+" does, so each plus is tried as the divider.
fn Draft.pair_named(self, mixed: Str) -> Pair {
  var readings = List<Pair>()
  for at, byte in mixed.bytes {
    if byte != '+' { continue }
    first = @liquid_named(mixed[..at]) else continue
    second = @liquid_named(mixed[at + 1..]) else continue
    readings.push_unique((min(first, second), max(first, second)))
  }

  message = match readings {
    [pair] if pair.0 != pair.1 => return pair
    [_] => "a mix needs two different liquids"
    [] if has_comment(mixed) => comment_hint
    [] => "\"{tidy(mixed)}\" isn't two of the listed liquids with a + between"
    else => "\"{tidy(mixed)}\" could be more than one pair, so rename a liquid that has a +"
  }

  fail BadLine { message }
}

fn Draft.liquid_named(self, name: Str) -> Int? {
  key = key_of(name)
  @liquids.find_where(liquid => key_of(liquid) == key)
}

spec fn Draft.covers(self, pair: Pair) -> Bool { @entries.has(pair) or @otherwise is not none }

// The result on the pair's own line, or if it has none, on the "otherwise" line.
spec fn Draft.given(self, pair: Pair) -> Look? {
  entry = if @entries.has(pair) { @entries.get(pair) } else { @otherwise }
  if entry is some(:seen(look)) { look } else { none }
}

// Fails with every pair that has no result, since a guess at one could contradict the real lesson,
// and then with every pair whose result says not to mix it but that has no mark.
fn Draft.finish(self) -> Table {
  claim if succeeds {
    result.liquids == @liquids and result.marks_just(@unsafe_pairs)
  }

  claim every second in 0..@liquids.size {
    every first in 0..second {
      if succeeds {
        @covers((first, second)) and result.lists(first, second, @given((first, second)))
      }
    }
  }

  if @liquids.is_empty() { fail Mistakes { messages: [start_hint] } }

  var seen = Map<Pair, Look>(), messages = List<Text>()
  pairs = reactions.pairs(@liquids.size)
  for at, pair in pairs {
    invariant every done in pairs[..at] {
      seen.get(done) == @given(done) and (@covers(done) or messages.size > 0)
    }

    invariant every done, look in seen { @given(done) == look }

    match @entries.get(pair) else @otherwise {
      some(:seen(look)) => seen[pair] = look
      some(:untested) => {}
      none => messages.push("no result is given for {@liquids[pair.0]} + {@liquids[pair.1]}")
    }
  }

  table = Table(@liquids, seen, @unsafe_pairs)
  messages += missing_marks(table)
  if not messages.is_empty() { fail Mistakes { messages } }
  table
}

// A message for each pair whose result says not to mix it, though it could be pictured.
fn missing_marks(table: Table) -> List<Text> {
  reactions.pairs(table.size())
    .filter(pair => table.mix(pair.0, pair.1) is some(look) and table.looks[look].says_not_to_mix())
    .filter(pair => not table.is_unsafe(pair.0, pair.1))
    .map(pair => "to keep this mix out of the tubes, add the line unsafe: {table.pair_name(pair)}")
}
