// Solves a puzzle one tube at a time, for the key.
import ./deduction { Cell, Grid, Step, is_true }
import ./labelings { Tube, fits }
import ./puzzles { Puzzle }
import ./reactions { Table }
import ./search
import ./selection

// What one more tube shows.
pub data Stage {
  steps: List<Step>,
  dead_ends: List<Cell>,  // Crossed out by trial and error, after the steps.
  grid: Grid,             // What's left at the end of the stage.
}

pub fn stages(puzzle: Puzzle) -> List<Stage> {
  claim result.size == puzzle.tubes.size

  // What a bottle really holds is never crossed out.
  claim every stage in result { stage.grid.allows(puzzle.answer) }

  // Nor is anything that only a later tube rules out.
  claim is_fair(puzzle, result)

  // What the key goes on to put into words is true of the real bottles.
  claim every stage in result { stage.is_true_of(puzzle.answer) }

  // In the end, each bottle has just its own liquid left.
  claim if puzzle.table.size() > 1 { result.size > 0 }
  claim every bottle, liquid in puzzle.answer {
    if result.last() is some(last) { last.grid.of_bottle(bottle) == [Cell { bottle, liquid }] }
  }

  needs_trials = selection.method_for(puzzle.table, puzzle.tubes) is :trial
  var grid = Grid(puzzle.table.size()), done = List<Stage>()
  for index in 0..puzzle.tubes.size {
    invariant done.size == index and is_fair(puzzle, done)
    invariant keeps_all_fits(grid, puzzle.table, puzzle.tubes[..index])
    invariant grid.is_for(puzzle.table.size())
    invariant if done.last() is some(last) { last.grid == grid }
    invariant if 0 < index == puzzle.tubes.size { grid.has_only(puzzle.answer) }

    seen = puzzle.tubes[..index + 1]
    steps = grid.deduce(puzzle.table, seen)
    prove grid.allows(puzzle.answer)

    // After the last tube, the grid is stable for all of them.
    prove if index + 1 == puzzle.tubes.size and not needs_trials { grid.has_only(puzzle.answer) }
    dead_ends = if needs_trials { cross_out_dead_ends(edit grid, puzzle.table, seen) } else { [] }
    done.push(Stage { steps, dead_ends, grid: copy grid })
  }

  prove every bottle, liquid in puzzle.answer {
    if done.size > 0 { grid.of_bottle(bottle) == [Cell { bottle, liquid }] }
  } by {
    deduction.one_liquid_left(grid, puzzle.answer, bottle)
  }

  proof needs_a_tube(puzzle)
  done
}

// With no tubes, two of the labels could be swapped.
proof fn needs_a_tube(puzzle: Puzzle) {
  claim if puzzle.table.size() > 1 { puzzle.tubes.size > 0 }

  if puzzle.table.size() > 1 and puzzle.tubes.size == 0 {
    swapped = puzzle.answer.with_item_at(0, puzzle.answer[1]).with_item_at(1, puzzle.answer[0])
    prove fits(puzzle.table, puzzle.tubes, swapped)
  }
}

fn cross_out_dead_ends(edit grid: Grid, table: Table, tubes: [Tube]) -> List<Cell> {
  claim every labeling: List<Int> {
    if fits(table, tubes, labeling) and (old grid).allows(labeling) { grid.allows(labeling) }
  }

  claim grid.is_within(old grid) and every cell in result { not grid.open.has(cell) }
  claim every cell in grid.open {
    if (old grid).is_for(table.size()) {
      any labeling: List<Int> { fits(table, tubes, labeling) and is_true(cell, labeling) }
    }
  }

  dead_ends =
    grid.open.filter(cell => search.find(table, tubes, search.assuming(grid, cell)) is none)
  prove every cell in grid.open {
    if search.find(table, tubes, search.assuming(grid, cell)) is some(found)
        and grid.is_for(table.size()) {
      is_true(cell, found)
    }
  }

  grid = grid.only(cell => not dead_ends.has(cell))
  dead_ends
}

pub spec fn Stage.is_true_of(self, labeling: [Int]) -> Bool {
  deduction.are_true(@steps, labeling) and every cell in @dead_ends { not is_true(cell, labeling) }
}

pub spec fn keeps_all_fits(grid: Grid, table: Table, tubes: [Tube]) -> Bool {
  every labeling: List<Int> {
    if fits(table, tubes, labeling) { grid.allows(labeling) }
  }
}

pub spec fn is_fair(puzzle: Puzzle, done: [Stage]) -> Bool {
  done.size <= puzzle.tubes.size and every index, stage in done {
    keeps_all_fits(stage.grid, puzzle.table, puzzle.tubes[..index + 1])
  }
}
