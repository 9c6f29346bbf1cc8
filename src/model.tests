// Small tables for tests, and a slow, obvious solver that tries every labeling.
import random
import ./labelings { Tube }
import ./puzzles { Puzzle }
import ./reactions { Pair, Table }
import ./table_file

type Count = Int where 2 <= it <= 10
type Variety = Int where 1 <= it <= 4

pub data Sample { seed: u32, count: Count, variety: Variety, has_untested: Bool, has_unsafe: Bool }

// The pairs that the table marks, with the smaller liquid first.
fn Sample.unsafe_pairs(self) -> List<Pair> {
  var rng = random.stream(@seed, 2)
  reactions.pairs(@count).filter(_ => @has_unsafe and rng.below(3) == 0)
}

pub fn Sample.marks(self, one: Int, other: Int) -> Bool {
  @unsafe_pairs().any(pair => pair == (one, other) or pair == (other, one))
}

pub fn Sample.table(self) -> Table {
  var rng = random.new(@seed)
  var text = "liquids: {List.filled_by(@count, n => "L{n}").join(", ")}\n"
  for first in 0..@count {
    for second in 0..first {
      seen = ["red", "foam", "nothing", "blue"][rng.below(@variety)]
      is_untested = @has_untested and rng.below(6) == 0
      text.add("L{first} + L{second} = {if is_untested { "untested" } else { seen }}\n")
    }
  }

  for (first, second) in @unsafe_pairs() { text.add("unsafe: L{first} + L{second}\n") }
  table_file.parse(text)
}

// Every tube that could be pictured, for bottles that are filled in this way.
pub fn Sample.safe_tubes(self, labeling: [Int]) -> List<Tube> {
  table = @table()
  reactions.pairs(@count)
    .filter(((first, second)) => not @marks(labeling[first], labeling[second]))
    .filter_map(((first, second)) => {
      table.mix(labeling[first], labeling[second]).map(look => Tube { first, second, look })
    })
}

pub fn Sample.shuffled(self) -> List<Int> {
  var rng = random.stream(@seed, 1), labeling = List.filled_by(@count, n => Int(n))
  rng.shuffle(edit labeling)
  labeling
}

// Runs the test on tables of every variety, with few enough liquids for `solutions`.
pub fn for_each_sample<E>(check_one: fn(Sample) fails E) {
  for seed in 0..600 {
    check_one(Sample {
      seed: u32(seed),
      count: 2 + seed % 5,
      variety: 1 + seed % 4,
      has_untested: seed % 3 == 0,
      has_unsafe: seed >= 400,
    })
  }
}

// Runs the test on each of those samples that gives a puzzle, and skips the ones with lookalikes.
pub fn for_each_small_puzzle<E>(check_one: fn(Sample, Puzzle) fails E) {
  for_each_sample(sample => {
    puzzle = puzzles.make(sample.table(), sample.seed) catch _ { return }
    check_one(sample, puzzle)
  })
}

// Runs the test on those puzzles, and on some with 7 to 10 liquids.
pub fn for_each_puzzle<E>(check_one: fn(Puzzle) fails E) {
  for_each_small_puzzle((_, puzzle) => check_one(puzzle))
  for seed in 0..10 {
    sample = Sample {
      seed: u32(seed),
      count: 7 + seed % 4,
      variety: 4,
      has_untested: seed < 2,
      has_unsafe: seed >= 8,
    }

    check_one(puzzles.make(sample.table(), seed))
  }
}

pub fn orders(count: Int) -> List<List<Int>> {
  if count == 0 { return [[]] }
  var all = List<List<Int>>()
  for shorter in orders(count - 1) {
    for at in 0..count {
      var order = copy shorter
      order.insert(at, count - 1)
      all.push(order)
    }
  }

  all
}

pub fn solutions(table: Table, tubes: [Tube]) -> List<List<Int>> {
  orders(table.liquids.size).filter(order => tubes.all(tube => {
    match table.mix(order[tube.first], order[tube.second]) {
      some(look) => look == tube.look
      none => true
    }
  }))
}

// The text of the example in README.md, which has six liquids.
pub const kitchen: Str = embed "../examples/kitchen.txt"

// A table that's small enough to solve by hand.
pub fn four_liquids() -> Table {
  table_file.parse("""
    liquids: vinegar, soda, cabbage, water
    vinegar + soda = bubbles
    vinegar + cabbage = pink
    soda + cabbage = blue
    otherwise = no change
    """)
}

// The tube that two bottles give if they hold these two liquids.
pub fn tube(table: Table, bottles: (Int, Int), liquids: (Int, Int)) -> Tube {
  look = table.mix(liquids.0, liquids.1) else panic("the pair is tested")
  Tube { first: bottles.0, second: bottles.1, look }
}

// A bottle's letter, worked out apart from the program's own.
pub fn letter(bottle: Int) -> Text { "ABCDEFGHIJKLMNOPQRSTUVWXYZ"[bottle..bottle + 1] }
