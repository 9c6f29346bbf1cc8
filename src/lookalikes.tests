import ./model
import ./table_file

fn groups_in(liquids: Str, lines: Str) -> Text {
  "{groups(table_file.parse("liquids: {liquids}\n{lines}\notherwise = no change"))}"
}

expect groups(model.kitchen()).is_empty()

test "liquids that react alike" {
  expect groups_in("a, b", "a + b = red") == "[[0, 1]]"
  expect groups_in("a, b, c, d, e, f, g", "a + b = red\na + c = blue") == "[[3, 4, 5, 6]]"
}

test "liquids that can only be swapped along with others" {
  expect groups_in("a, b, c, d", "a + b = red\nb + c = blue\nc + d = red") == "[[0, 3], [1, 2]]"
}

test "an untested pair can't tell two liquids apart" {
  expect groups_in("a, b, c", "a + b = red\na + c = untested") != "[]"
}

test "the liquids reported are those that trying every labeling can get wrong" {
  model.for_each_sample(sample => {
    table = sample.table()
    truth = sample.shuffled()
    solutions = model.solutions(table, labelings.all_tubes(table, truth))
    reported = groups(table)
    for bottle, liquid in truth {
      group = reported.first_where(members => members.has(liquid))
      expect (group is not none) == solutions.any(solution => solution[bottle] != liquid)
      if group is some(members) and not sample.has_untested {
        expect Set.of(members) == Set.of(solutions.map(solution => solution[bottle]))
      }
    }
  })
}
