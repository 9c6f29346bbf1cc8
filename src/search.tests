import ./model

test "a guess leads to a labeling exactly when trying every labeling finds one" {
  model.for_each_sample(sample => {
    table = sample.table()
    tubes = copy labelings.all_tubes(table, sample.shuffled()).last_items(8)
    solutions = model.solutions(table, tubes).filter(solution => solution[0] == 1)
    match find(table, tubes, assuming(Grid(table.size()), Cell { bottle: 0, liquid: 1 })) {
      some(found) => expect solutions.has(found)
      none => expect solutions.is_empty()
    }
  })
}
