// Trial and error, for what deduction alone can't settle.
//
// A grid is stuck if it plainly has no room for a labeling. A cell is a dead end if assuming it
// leaves no labeling that fits the tubes.
import ./deduction { Cell, Grid, is_true }
import ./labelings { Tube, fits, is_labeling }
import ./reactions { Table }
import ./symmetry { without_twins }

// Returns a labeling that fits the tubes and that the grid allows, or none only if there isn't one.
pub fn find(table: Table, tubes: [Tube], start: Grid) -> List<Int>? {
  claim if result is some(found) { fits(table, tubes, found) and start.allows(found) }
  claim every labeling: List<Int> {
    if fits(table, tubes, labeling) and start.allows(labeling) { result is not none }
  }

  var grid = copy start
  _ = grid.deduce(table, tubes)
  if is_stuck(grid, table.size()) { return none }
  if next_guess(grid, table.size()) is some(guess) {
    return find(table, tubes, assuming(grid, guess))
      else find(table, tubes, without_twins(table, tubes, grid, guess))
  }

  settled = List.filled_by(table.size(), bottle => grid.of_bottle(bottle)[0].liquid)
  if not labelings.is_fit(table, tubes, settled) { panic("a settled grid fits the tubes") }
  settled
}

// Whether the tubes rule out every labeling other than `answer`.
pub fn has_no_rival(table: Table, tubes: [Tube], answer: [Int]) -> Bool {
  require answer.size == table.size()
  claim every labeling: List<Int> {
    if result and fits(table, tubes, labeling) { labeling == answer }
  }

  var grid = Grid(table.size())
  _ = grid.deduce(table, tubes)
  for bottle, liquid in answer {
    invariant every labeling: List<Int> {
      if fits(table, tubes, labeling) { grid.allows(labeling) }
    }

    invariant every labeling: List<Int> {
      every earlier in 0..bottle {
        if fits(table, tubes, labeling) { labeling[earlier] == answer[earlier] }
      }
    }

    if find(table, tubes, without(grid, Cell { bottle, liquid })) is not none { return false }
    grid = assuming(grid, Cell { bottle, liquid })  // This shortens the searches that follow.
  }

  true
}

// Crosses out each cell that leaves the grid stuck as soon as it's assumed, with no further guess.
pub fn without_obvious_dead_ends(table: Table, tubes: [Tube], start: Grid) -> Grid {
  claim every labeling: List<Int> {
    if fits(table, tubes, labeling) and start.allows(labeling) { result.allows(labeling) }
  }

  var grid = copy start
  for cell in start.open {
    var tried = assuming(grid, cell)
    _ = tried.deduce(table, tubes)
    if is_stuck(tried, table.size()) { grid = without_twins(table, tubes, grid, cell) }
  }

  grid
}

fn is_stuck(grid: Grid, count: Int) -> Bool {
  claim every labeling: List<Int> {
    if is_labeling(labeling, count) and grid.allows(labeling) { not result }
  }

  has_empty_line(grid, count) or is_overbooked(grid, count)
}

// Whether a bottle has no liquid left, or a liquid has no bottle.
fn has_empty_line(grid: Grid, count: Int) -> Bool {
  claim every labeling: List<Int> {
    if is_labeling(labeling, count) and grid.allows(labeling) { not result }
  }

  for number in 0..count {
    prove every labeling: List<Int> {
      if is_labeling(labeling, count) { labeling.has(number) }
    } by {
      labelings.uses_every_liquid(labeling, number)
    }

    if grid.of_bottle(number).is_empty() or grid.of_liquid(number).is_empty() { return true }
  }

  false
}

// Whether some bottles have fewer liquids left between them than there are bottles. Guessing would
// only find that out by trying every way to share those liquids out.
fn is_overbooked(grid: Grid, count: Int) -> Bool {
  claim every labeling: List<Int> {
    if is_labeling(labeling, count) and grid.allows(labeling) { not result }
  }

  bottles = List.filled_by(count, bottle => Int(bottle))
  choices = bottles.map(bottle => liquids_left(grid, bottle))
  for liquids in choices {
    confined = bottles.filter(bottle => choices[bottle].all(liquid => liquids.has(liquid)))
    prove every labeling: List<Int> {
      if is_labeling(labeling, count) and grid.allows(labeling) { confined.size <= liquids.size }
    } by {
      pigeonhole(confined, bottle => labeling.get(bottle) else 0, liquids)
    }

    if confined.size > liquids.size { return true }
  }

  false
}

fn liquids_left(grid: Grid, bottle: Int) -> List<Int> {
  claim every liquid: Int { result.has(liquid) == grid.open.has(Cell { bottle, liquid }) }

  grid.of_bottle(bottle).map(cell => cell.liquid)
}

// A cell of the undecided bottle that has the fewest liquids left.
fn next_guess(grid: Grid, count: Int) -> Cell? {
  undecided =
    List.filled_by(count, bottle => grid.of_bottle(bottle)).filter(cells => cells.size > 1)
  fewest = try undecided.min_by(cells => cells.size)
  fewest[0]
}

pub fn assuming(grid: Grid, guess: Cell) -> Grid {
  claim every labeling: List<Int> {
    if is_labeling(labeling, labeling.size) and grid.allows(labeling) and is_true(guess, labeling) {
      result.allows(labeling)
    }
  }

  grid.only(cell => not cell.clashes_with(guess.bottle, guess.liquid))
}

fn without(grid: Grid, wrong: Cell) -> Grid {
  claim every labeling: List<Int> {
    if grid.allows(labeling) and not is_true(wrong, labeling) { result.allows(labeling) }
  }

  grid.only(cell => cell != wrong)
}
