import ./model

fn Grid.left(self) -> Text {
  "{List.filled_by(4, bottle => @of_bottle(bottle).map(cell => cell.liquid))}"
}

test "a result that only one pair gives keeps that pair out of the other bottles" {
  table = model.four_liquids()
  var grid = Grid(4)
  steps = grid.deduce(table, [model.tube(table, (2, 3), (0, 1))])
  expect grid.left() == "[[2, 3], [2, 3], [0, 1], [0, 1]]"
  expect steps.size == 1 and steps[0].crossed.size == 8
}

test "two tubes that share a bottle identify all four" {
  table = model.four_liquids()
  var grid = Grid(4)
  _ = grid.deduce(table, [model.tube(table, (2, 3), (0, 1)), model.tube(table, (0, 3), (2, 1))])
  expect grid.left() == "[[2], [3], [0], [1]]"
}

test "no labeling that fits is crossed out, and the steps list all that is" {
  model.for_each_sample(sample => {
    table = sample.table()
    tubes = copy labelings.all_tubes(table, sample.shuffled()).first_items(4)
    var grid = Grid(table.size())
    steps = grid.deduce(table, tubes)
    expect grid.open.size + steps.sum(step => step.crossed.size) == table.size() * table.size()
    for solution in model.solutions(table, tubes) {
      for bottle, liquid in solution { expect grid.open.has(Cell { bottle, liquid }) }
    }
  })
}
