import ./lookalikes
import ./puzzles
import ./table_file
import ./walkthrough

test "an invented table of any size can be used, and reads back from its file" {
  count = each(3..=16)
  table = invent(count, each(0..3))
  expect table.size() == count
  expect lookalikes.groups(table).is_empty()
  expect table_file.parse(table_file.format(table)) == table
}

test "an invented table's puzzle needs no trial and error" {
  seed = each(0..12)
  puzzle = puzzles.make(invent(each(3..=7), seed), seed)
  expect walkthrough.stages(puzzle).all(stage => stage.dead_ends.is_empty())
}

test "the seed decides the table" {
  expect invent(5, 1) == invent(5, 1)
  expect invent(5, 1) != invent(5, 2)
}
