import ./model

test "each stage accounts for all that it crosses out, and the last leaves only the answer" {
  model.for_each_puzzle(puzzle => {
    var open = Grid(puzzle.table.size()).open
    for stage in stages(puzzle) {
      for cell in stage.steps.flat_map(step => copy step.crossed) + copy stage.dead_ends {
        expect open.has(cell)
        open.retain(other => other != cell)
      }

      expect open == stage.grid.open
    }

    expect open.map(cell => cell.liquid) == puzzle.answer
  })
}

test "without trial and error, every tube crosses something out" {
  model.for_each_puzzle(puzzle => {
    if selection.method_for(puzzle.table, puzzle.tubes) is :trial { return }
    expect stages(puzzle).all(stage => stage.steps.size > 0 and stage.dead_ends.is_empty())
  })
}
