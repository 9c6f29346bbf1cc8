// A finished puzzle. Only `make` can create one, so whatever is drawn keeps the claims below.
import random
import ./labelings { Tube, fits, is_faithful }
import ./lookalikes
import ./reactions { Table }
import ./search
import ./selection

pub type Seed = Int where it >= 0

pub type Puzzle {
  pub readonly seed: Seed,
  pub readonly table: Table,
  pub readonly answer: List<Int>,  // The liquid in each bottle.
  pub readonly tubes: List<Tube>,
}
  // Each tube shows what the table lists for the liquids that are really in its bottles.
  claim every tube in @tubes { is_faithful(@table, @answer, tube) }
  // No tube mixes two bottles that hold a pair that's marked unsafe.
  claim every tube in @tubes {
    not @table.is_unsafe(@answer[tube.first], @answer[tube.second])
  }
  // The answer fits, and nothing else does.
  claim fits(@table, @tubes, @answer)
  claim every labeling: List<Int> {
    if fits(@table, @tubes, labeling) { labeling == @answer }
  }

pub fn make(table: Table, seed: Seed) -> Puzzle {
  claim fails == lookalikes.has_any(table)
  claim if succeeds { identical(result.table, table) and result.seed == seed }
  claim if succeeds { result.answer == answer_for(table.size(), seed) }

  lookalikes.refuse_any(table)
  var rng = random.new(seed)
  answer = shuffled(table.size(), edit rng)
  tubes = selection.choose(table, answer, edit rng)

  available = labelings.all_tubes(table, answer)
  is_sound = tubes.all(tube => available.has(tube))
    and labelings.is_fit(table, tubes, answer)
    and search.has_no_rival(table, tubes, answer)
  if not is_sound { panic("the chosen tubes identify every bottle") }
  Puzzle { seed, table, answer, tubes }
}

// The answer to the puzzle with this number, without the work of choosing its tubes.
pub fn answer_for(liquid_count: Int, seed: Seed) -> List<Int> {
  var rng = random.new(seed)
  shuffled(liquid_count, edit rng)
}

fn shuffled(liquid_count: Int, edit rng: random.Rng) -> List<Int> {
  var liquids = List.filled_by(liquid_count, liquid => Int(liquid))
  rng.shuffle(edit liquids)
  liquids
}
