import ./model

test "a conclusion names what's left or what's lost, whichever is shorter" {
  var grid = Grid(4)
  crossed = [(0, 0), (0, 1), (0, 3), (1, 2), (1, 3), (2, 2), (3, 2)]
  expect conclude(model.kitchen(), edit grid, crossed.map(((bottle, liquid)) => Cell {
    bottle,
    liquid,
  })) == "So A is cabbage; B can only be vinegar or soda; C and D can't be cabbage."
}

test "each kind of reason" {
  puzzle = puzzles.make(model.kitchen(), 1)
  cell = Cell { bottle: 1, liquid: 0 }
  expect state_reason(puzzle, :last_liquid(cell)) == "We know that B is vinegar."
  expect state_reason(puzzle, :last_bottle(cell)) == "Only B is left for vinegar."

  mixes = state_reason(puzzle, :mix(puzzle.tubes[1], [(0, 3), (3, 0), (3, 1)]))
  expect mixes.starts_with("Tube 2 (")
  expect mixes.contains(") shows {puzzle.table.looks[puzzle.tubes[1].look].caption()}. ")
  expect mixes.ends_with("Of the choices left, only vinegar + water or water + soda could do that.")
}

test "the words identify each bottle, and never as the wrong liquid" {
  model.for_each_sample(sample => {
    puzzle = puzzles.make(sample.table(), sample.seed) catch _ { return }
    var before = Grid(sample.count), said = ""
    for stage in walkthrough.stages(puzzle) {
      said.add(explain(puzzle, before, stage).join(" "))
      before = stage.grid
    }

    for cell in Grid(sample.count).open {
      expect said.contains("{letter(cell.bottle)} is L{cell.liquid}")
        == (puzzle.answer[cell.bottle] == cell.liquid)
    }
  })
}
