// Chooses which tubes a puzzle shows. This only proposes: the puzzles module checks the choice.
import random
import ./deduction { Grid }
import ./labelings { Tube }
import ./reactions { Table }
import ./search

// What a pupil has to use to finish a puzzle, and how many sets of tubes are tried for one. Judging
// a set by trial and error takes far longer.
pub table Method | attempts: Int {
  deduction      | 40
  trial          | 5
}

pub fn method_for(table: Table, tubes: [Tube]) -> Method {
  // If deduction is enough, then wherever it comes to rest, only the answer is left.
  claim every answer: List<Int> {
    if result is :deduction and labelings.fits(table, tubes, answer) {
      is_deducible(table, tubes, answer)
    }
  }

  var grid = Grid(table.size())
  _ = grid.deduce(table, tubes)
  if grid.open.size != table.size() { return :trial }
  prove every answer: List<Int> {
    if labelings.fits(table, tubes, answer) { grid.has_only(answer) }
  } by {
    deduction.one_cell_each(grid, answer)
  }

  :deduction
}

pub spec fn is_deducible(table: Table, tubes: [Tube], answer: [Int]) -> Bool {
  every grid: Grid {
    if grid.is_for(table.size()) and grid.is_stable(table, tubes) { grid.has_only(answer) }
  }
}

fn cells_left(start: Grid, table: Table, tubes: [Tube]) -> Int {
  var grid = copy start
  _ = grid.deduce(table, tubes)
  grid.open.size
}

// Returns a few tubes that identify every bottle. They need trial and error only if every set does.
pub fn choose(table: Table, answer: [Int], edit rng: random.Rng) -> List<Tube> {
  available = labelings.all_tubes(table, answer)
  method = method_for(table, available)
  var best = copy available
  for _ in 0..method.attempts {
    chosen = without_spares(rare_first(available, edit rng), tubes => match method {
      :deduction => method_for(table, tubes) is :deduction
      :trial => search.has_no_rival(table, tubes, answer)
    })

    if chosen.size < best.size { best = chosen }
  }

  in_solving_order(table, best)
}

// A shuffle that favors rare results, since those say the most.
fn rare_first(tubes: [Tube], edit rng: random.Rng) -> List<Tube> {
  ranked =
    tubes.map(tube => (rng.below(1000 * tubes.count(other => other.look == tube.look)), tube))
  ranked.sorted_by(entry => entry.0).map(entry => entry.1)
}

// Takes tubes until there are enough, and then drops each that the others can do without.
fn without_spares(tubes: [Tube], is_enough: fn([Tube]) -> Bool) -> List<Tube> {
  var kept = List<Tube>()
  for tube in tubes {
    kept.push(tube)
    if is_enough(kept) { break }
  }

  for at in reverse 0..kept.size {
    dropped = kept.remove(at)
    if not is_enough(kept) { kept.insert(at, dropped) }
  }

  kept
}

// Puts next whichever tube crosses out the most, so that a pupil can work from the first to the
// last.
fn in_solving_order(table: Table, take unused: List<Tube>) -> List<Tube> {
  var ordered = List<Tube>(), grid = Grid(table.size())
  while unused.find_min_by(tube => cells_left(grid, table, copy ordered + [tube])) is some(at) {
    ordered.push(unused.remove(at))
    _ = grid.deduce(table, ordered)
  }

  ordered
}
