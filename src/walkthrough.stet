// Solves a puzzle one tube at a time, for the key.
import ./deduction { Cell, Grid, Step }
import ./labelings { Tube, fits }
import ./puzzles { Puzzle }
import ./reactions { Table }
import ./search
import ./selection

// What one more tube shows.
pub data Stage {
  steps: List<Step>,
  dead_ends: List<Cell>,  // Crossed out by trial and error, after the steps.
  grid: Grid,             // What's left at the end of the stage.
}

pub fn stages(puzzle: Puzzle) -> List<Stage> {
  claim result.size == puzzle.tubes.size

  // What a bottle really holds is never crossed out.
  claim every stage in result { stage.grid.allows(puzzle.answer) }

  // Nor is anything that only a later tube rules out.
  claim is_fair(puzzle, result)

  needs_trials = selection.method_for(puzzle.table, puzzle.tubes) is :trial
  var grid = Grid(puzzle.table.size()), done = List<Stage>()
  for index in 0..puzzle.tubes.size {
    invariant done.size == index and is_fair(puzzle, done)
    invariant keeps_all_fits(grid, puzzle.table, puzzle.tubes[..index])

    seen = puzzle.tubes[..index + 1]
    steps = grid.deduce(puzzle.table, seen)
    dead_ends = if needs_trials { cross_out_dead_ends(edit grid, puzzle.table, seen) } else { [] }
    done.push(Stage { steps, dead_ends, grid: copy grid })
  }

  done
}

fn cross_out_dead_ends(edit grid: Grid, table: Table, tubes: [Tube]) -> List<Cell> {
  claim every labeling: List<Int> {
    if fits(table, tubes, labeling) and (old grid).allows(labeling) { grid.allows(labeling) }
  }

  dead_ends =
    grid.open.filter(cell => search.find(table, tubes, search.assuming(grid, cell)) is none)
  grid = grid.only(cell => not dead_ends.has(cell))
  dead_ends
}

pub spec fn keeps_all_fits(grid: Grid, table: Table, tubes: [Tube]) -> Bool {
  every labeling: List<Int> {
    if fits(table, tubes, labeling) { grid.allows(labeling) }
  }
}

pub spec fn is_fair(puzzle: Puzzle, done: [Stage]) -> Bool {
  done.size <= puzzle.tubes.size and every index, stage in done {
    keeps_all_fits(stage.grid, puzzle.table, puzzle.tubes[..index + 1])
  }
}
