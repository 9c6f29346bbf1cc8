// Saves a search from trying every order of liquids or bottles that are all alike.
//
// Two liquids are twins if swapping them changes neither the table's results nor the grid. Two
// bottles are twins if swapping them changes neither the tubes nor the grid.
import ./deduction { Cell, Grid, is_true }
import ./labelings { Tube, fits }
import ./reactions { Pair, Table }

// Crosses out a guess, and each cell that differs from it only by a twin bottle or liquid, or both.
pub fn without_twins(table: Table, tubes: [Tube], grid: Grid, guess: Cell) -> Grid {
  require 0 <= guess.bottle < table.size(), 0 <= guess.liquid < table.size()
  claim result.is_within(grid)

  // If the guess is wrong, no solution is lost.
  claim every labeling: List<Int> {
    if is_wrong(table, tubes, grid, guess) and solves(table, tubes, grid, labeling) {
      result.allows(labeling)
    }
  }

  numbers = List.filled_by(table.size(), number => Int(number))
  bottles = numbers.filter(bottle => are_twin_bottles(tubes, grid, (guess.bottle, bottle)))
  liquids = numbers.filter(liquid => are_twin_liquids(table, grid, (guess.liquid, liquid)))
  prove every bottle in bottles {
    every labeling: List<Int> {
      if is_wrong(table, tubes, grid, guess) and solves(table, tubes, grid, labeling) {
        not is_true(Cell { ..guess, bottle }, labeling)
      }
    }
  } by {
    twin_bottle_is_wrong(table, tubes, grid, guess, bottle, labeling)
  }

  prove every bottle in bottles {
    every liquid in liquids {
      every labeling: List<Int> {
        if is_wrong(table, tubes, grid, guess) and solves(table, tubes, grid, labeling) {
          not is_true(Cell { bottle, liquid }, labeling)
        }
      }
    }
  } by {
    twin_liquid_is_wrong(table, tubes, grid, Cell { ..guess, bottle }, liquid, labeling)
  }

  grid.only(cell => not (bottles.has(cell.bottle) and liquids.has(cell.liquid)))
}

spec fn solves(table: Table, tubes: [Tube], grid: Grid, labeling: [Int]) -> Bool {
  fits(table, tubes, labeling) and grid.allows(labeling)
}

spec fn is_wrong(table: Table, tubes: [Tube], grid: Grid, cell: Cell) -> Bool {
  every labeling: List<Int> {
    if solves(table, tubes, grid, labeling) { not is_true(cell, labeling) }
  }
}

fn swapped(number: Int, pair: Pair) -> Int {
  if number == pair.0 { pair.1 } else if number == pair.1 { pair.0 } else { number }
}

fn are_twin_bottles(tubes: [Tube], grid: Grid, pair: Pair) -> Bool {
  for tube in tubes {
    moved = Tube { ..tube, first: swapped(tube.first, pair), second: swapped(tube.second, pair) }
    reversed = Tube { ..moved, first: moved.second, second: moved.first }
    if moved != tube and not tubes.has(moved) and not tubes.has(reversed) { return false }
  }

  grid.open.all(cell => {
    moved = Cell { ..cell, bottle: swapped(cell.bottle, pair) }
    moved == cell or grid.open.has(moved)
  })
}

fn are_twin_liquids(table: Table, grid: Grid, pair: Pair) -> Bool {
  for other in 0..table.size() {
    if other == pair.0 or other == pair.1 { continue }
    if table.mix(pair.0, other) != table.mix(pair.1, other) { return false }
  }

  grid.open.all(cell => {
    moved = Cell { ..cell, liquid: swapped(cell.liquid, pair) }
    moved == cell or grid.open.has(moved)
  })
}

// A solution with the liquid in the twin bottle would still be one with the two bottles swapped.
proof fn twin_bottle_is_wrong(
  table: Table,
  tubes: [Tube],
  grid: Grid,
  wrong: Cell,
  twin: Int,
  labeling: [Int],
) {
  require 0 <= wrong.bottle < table.size(), 0 <= twin < table.size()
  require are_twin_bottles(tubes, grid, (wrong.bottle, twin))
  require is_wrong(table, tubes, grid, wrong), solves(table, tubes, grid, labeling)
  claim labeling[twin] != wrong.liquid

  other =
    labeling.with_item_at(twin, labeling[wrong.bottle]).with_item_at(wrong.bottle, labeling[twin])
  prove every tube in tubes { labelings.explains(table, other, tube) }
}

// A solution with the twin liquid in the bottle would still be one with the two liquids swapped.
proof fn twin_liquid_is_wrong(
  table: Table,
  tubes: [Tube],
  grid: Grid,
  wrong: Cell,
  twin: Int,
  labeling: [Int],
) {
  require 0 <= wrong.liquid < table.size(), 0 <= twin < table.size()
  require are_twin_liquids(table, grid, (wrong.liquid, twin))
  require is_wrong(table, tubes, grid, wrong), solves(table, tubes, grid, labeling)
  claim not is_true(Cell { ..wrong, liquid: twin }, labeling)

  pair = (wrong.liquid, twin)
  other = labeling.map(liquid => swapped(liquid, pair))
  prove every first in 0..table.size() {
    every second in 0..table.size() {
      table.mix(swapped(first, pair), swapped(second, pair)) == table.mix(first, second)
    }
  }

  prove solves(table, tubes, grid, other)
}
