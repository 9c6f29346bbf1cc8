import ./model

test "a table is refused if all its tests leave doubt, and otherwise gives one answer" {
  model.for_each_sample(sample => {
    table = sample.table()
    if model.solutions(table, sample.safe_tubes(sample.shuffled())).size > 1 {
      expect make(table, sample.seed) fails lookalikes.Found { .. }
      return
    }

    puzzle = make(table, sample.seed)
    expect model.solutions(table, puzzle.tubes) == [puzzle.answer]
    for tube in puzzle.tubes {
      expect table.mix(puzzle.answer[tube.first], puzzle.answer[tube.second]) == tube.look
      expect not sample.marks(puzzle.answer[tube.first], puzzle.answer[tube.second])
    }
  })
}

test "no tube is spare, and trial and error is a last resort" {
  var methods = Set<selection.Method>()
  model.for_each_small_puzzle((sample, puzzle) => {
    table = sample.table()
    method = selection.method_for(table, puzzle.tubes)
    methods.add(method)
    expect method == selection.method_for(table, labelings.all_tubes(table, puzzle.answer))
    for dropped in puzzle.tubes {
      rest = puzzle.tubes.filter(tube => tube != dropped)
      match method {
        :deduction => expect selection.method_for(table, rest) is :trial
        :trial => expect model.solutions(table, rest).size > 1
      }
    }
  })

  expect methods.size == 2
}

test "a seed repeats its puzzle, and the seeds reach every shuffle" {
  table = model.four_liquids()
  var answers = Set<List<Int>>()
  for seed in 0..150 {
    puzzle = make(table, seed)
    expect puzzle.tubes.size == 2
    answers.add(puzzle.answer)
  }

  expect answers.size == 24
  expect make(table, 7) == make(table, 7)
}

test "marks don't change the answer, and aren't needed to find it" {
  model.for_each_small_puzzle((sample, puzzle) => {
    if not sample.has_unsafe { return }
    unmarked = model.Sample { ..sample, has_unsafe: false }.table()
    expect make(unmarked, sample.seed).answer == puzzle.answer
    expect model.solutions(unmarked, puzzle.tubes) == [puzzle.answer]
  })
}
