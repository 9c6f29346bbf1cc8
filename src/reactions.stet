// The reaction table. Everywhere else, a liquid and a look are positions in its lists.
import ./looks { Look }

pub type Table {
  pub readonly liquids: List<Text>,
  pub readonly looks: List<Look>,  // Each different result, once.
  // Only the lower triangle is kept, so the order of mixing can't matter.
  rows: List<List<Int?>>,
  unsafe_pairs: Set<Pair>,
}
  claim @rows.size == @liquids.size
  claim every liquid, row in @rows { row.size == liquid }
  claim every row in @rows { points_into(row, @looks) }
  claim are_different(@looks)

spec fn points_into(row: [Int?], known: [Look]) -> Bool {
  every entry in row {
    if entry is some(position) { 0 <= position < known.size }
  }
}

spec fn are_different(known: [Look]) -> Bool {
  every later, look in known {
    every earlier in 0..later { not looks.are_alike(known[earlier], look) }
  }
}

// Two liquids or two bottles.
pub type Pair = (Int, Int)

// Every pair of different numbers below `count`, with the smaller one first.
pub fn pairs(count: Int) -> List<Pair> {
  claim every pair: Pair { result.has(pair) == (0 <= pair.0 < pair.1 < count) }

  var all = List<Pair>()
  for first in 0..count {
    for second in first + 1..count {
      invariant every pair: Pair {
        all.has(pair) == (0 <= pair.0 < pair.1 < count and pair < (first, second))
      }

      all.push((first, second))
    }
  }

  all
}

// Each pair has the smaller liquid first. One that `seen` leaves out is untested.
pub fn Table.new(liquids: [Text], seen: Map<Pair, Look>, unsafe_pairs: Set<Pair>) -> Table {
  claim result.liquids == liquids and result.marks_just(unsafe_pairs)
  claim every second in 0..liquids.size {
    every first in 0..second { result.lists(first, second, seen.get((first, second))) }
  }

  var different = List<Look>(), rows = List<List<Int?>>()
  for second in 0..liquids.size {
    invariant rows.size == second and are_different(different)
    invariant every liquid, done in rows {
      done.size == liquid and is_row_for(liquid, done, different, seen)
    }

    var row = List<Int?>()
    for first in 0..second {
      invariant row.size == first and is_row_for(second, row, different, seen)

      row.push(
        if seen.get((first, second)) is some(look) {
          position_of(look, edit different)
        } else {
          none
        }
      )
    }

    rows.push(row)
  }

  Table { liquids, looks: different, rows, unsafe_pairs }
}

// These pairs are unsafe in either order of mixing, and no others are.
pub spec fn Table.marks_just(self, marked: Set<Pair>) -> Bool {
  every second in 0..@size() {
    every first in 0..second {
      @is_unsafe(first, second) == marked.has((first, second))
        and @is_unsafe(second, first) == marked.has((first, second))
    }
  }
}

// Mixing the two liquids gives this result. With none, the pair is untested.
pub spec fn Table.lists(self, first: Int, second: Int, given: Look?) -> Bool {
  stands_for(@mix(first, second), @looks, given)
}

spec fn stands_for(entry: Int?, known: [Look], given: Look?) -> Bool {
  look = given else return entry is none
  entry is some(position) and 0 <= position < known.size and looks.are_alike(known[position], look)
}

spec fn is_row_for(second: Int, row: [Int?], known: [Look], seen: Map<Pair, Look>) -> Bool {
  every first, entry in row { stands_for(entry, known, seen.get((first, second))) }
}

// Adds the look if it's new.
fn position_of(look: Look, edit known: List<Look>) -> Int {
  claim 0 <= result < known.size and looks.are_alike(known[result], look)
  claim (old known).is_prefix_of(known)
  claim if are_different(old known) { are_different(known) }

  if known.find_where(other => other.is_same_as(look)) is some(position) { return position }
  known.push(look)
  known.size - 1
}

pub fn Table.size(self) -> Int { @liquids.size }

// The look of two liquids mixed, or none if the table doesn't give one.
pub fn Table.mix(self, first: Int, second: Int) -> Int? {
  row = try @rows.get(max(first, second))
  try row.get(min(first, second))
}

// Whether the teacher marked the pair. That has no bearing on what `mix` gives for it.
pub fn Table.is_unsafe(self, first: Int, second: Int) -> Bool {
  @unsafe_pairs.has((min(first, second), max(first, second)))
}

pub fn Table.has_unsafe_pairs(self) -> Bool { not @unsafe_pairs.is_empty() }

pub proof fn order_of_mixing_is_ignored(table: Table, first: Int, second: Int) {
  claim table.mix(first, second) == table.mix(second, first)
  claim table.mix(first, first) is none
}

// The solver compares numbers where a pupil compares results, and that comes to the same thing.
pub proof fn numbers_match_when_results_do(table: Table, one: Pair, other: Pair, a: Look, b: Look) {
  require table.lists(one.0, one.1, a), table.lists(other.0, other.1, b)
  claim (table.mix(one.0, one.1) == table.mix(other.0, other.1)) == looks.are_alike(a, b)
}

// Whether two different liquids might give this look. An untested pair might give any.
pub fn Table.could_show(self, first: Int, second: Int, look: Int) -> Bool {
  claim if @lists(first, second, none) { result == (first != second) }
  claim every given: Look {
    if @lists(first, second, given) and 0 <= look < @looks.size {
      result == looks.are_alike(given, @looks[look])
    }
  }

  listed = @mix(first, second)
  first != second and (listed is none or listed == look)
}

pub fn Table.pair_name(self, pair: Pair) -> Text { "{@liquids[pair.0]} + {@liquids[pair.1]}" }
