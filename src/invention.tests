import ./lookalikes
import ./table_file

test "an invented table of any size can be used, and reads back from its file" {
  count = each(3..=16)
  table = invent(count, each(0..3))
  expect table.size() == count
  expect lookalikes.groups(table).is_empty()
  expect table_file.parse(table_file.format(table)) == table
}

test "the seed decides the table" {
  expect invent(5, 1) == invent(5, 1)
  expect invent(5, 1) != invent(5, 2)
}
