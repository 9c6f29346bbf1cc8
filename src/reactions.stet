// The reaction table. Everywhere else, a liquid and a look are positions in its lists.
import ./looks { Look }

pub type Table {
  pub readonly liquids: List<Text>,
  pub readonly looks: List<Look>,  // Each different result, once.
  // Only the lower triangle is kept, so the order of mixing can't matter.
  rows: List<List<Int?>>,
}
  claim @rows.size == @liquids.size
  claim every liquid, row in @rows { row.size == liquid }

// Two liquids or two bottles.
pub type Pair = (Int, Int)

// Every pair of different numbers below `count`, with the smaller one first.
pub fn pairs(count: Int) -> List<Pair> {
  var all = List<Pair>()
  for first in 0..count {
    for second in first + 1..count { all.push((first, second)) }
  }

  all
}

// The keys of `seen` have the smaller liquid first. A pair that it leaves out is untested.
pub fn Table.new(liquids: [Text], seen: Map<Pair, Look>) -> Table {
  var different = List<Look>(), rows = List<List<Int?>>()
  for second in 0..liquids.size {
    var row = List<Int?>()
    for first in 0..second {
      row.push(
        if seen.get((first, second)) is some(look) {
          position_of(look, edit different)
        } else {
          none
        }
      )
    }

    rows.push(row)
  }

  Table { liquids, looks: different, rows }
}

// Adds the look if it's new.
fn position_of(look: Look, edit known: List<Look>) -> Int {
  if known.find_where(other => other.is_same_as(look)) is some(position) { return position }
  known.push(look)
  known.size - 1
}

pub fn Table.size(self) -> Int { @liquids.size }

// The look of two liquids mixed, or none if the table doesn't give one.
pub fn Table.mix(self, first: Int, second: Int) -> Int? {
  row = try @rows.get(max(first, second))
  try row.get(min(first, second))
}

// Whether two different liquids might give this look. An untested pair might give any.
pub fn Table.could_show(self, first: Int, second: Int, look: Int) -> Bool {
  listed = @mix(first, second)
  first != second and (listed is none or listed == look)
}

pub fn Table.pair_name(self, pair: Pair) -> Text { "{@liquids[pair.0]} + {@liquids[pair.1]}" }
