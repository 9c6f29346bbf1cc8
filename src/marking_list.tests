import ./class_set
import ./invention { invent }
import ./model
import ./reading { size_of }
import ./table_file

const kitchen: Str = embed "../examples/kitchen.txt"

test "every page has the headings, and each sheet has one whole row with its answer" {
  (table, size) = each(
    (invent(3, 1), 2),
    (invent(3, 1), 100),
    (table_file.parse(kitchen), 30),
    (invent(10, 1), 3),
  )
  set = class_set.make(table, 1, size)
  files = draw(table.liquids, set).map(page => page.xml())
  letters = List.filled_by(table.size(), bottle => model.letter(bottle))
  var listed = List<List<Text>>()
  for index, file in files {
    page = reading.read(file)
    rows = page.ruled("Puzzle").map(row => row.map(cell => cell.words()))
    expect rows.size > 1 and rows[0] == ["Puzzle", "Name"] + letters
    listed.extend(rows[1..])

    (width, height) = size_of(file)
    expect height == width * 1123 / 794
    expect page.frames().all(frame => frame.right <= width - 40 and frame.bottom <= height - 40)
    expect page.lines().has("Page {index + 1} of {files.size}") == (files.size > 1)
  }

  expect listed.size == size
  for index, puzzle in set {
    expect listed[index][..2] == ["{puzzle.seed}", ""]
    expect listed[index][2..] == puzzle.answer.map(liquid => table.liquids[liquid])
  }
}

test "the kitchen's list prints at 9 points or more, however long its numbers are" {
  table = table_file.parse(kitchen)
  set = class_set.make(table, each(1, 999_999, Int.max_value() - 50), 30)
  for page in draw(table.liquids, set) {
    expect size_of(page.xml()) == (794, 1123)
    for rest in page.text().split_text("font-size='").list()[1..] {
      // A4 is 595 points wide.
      expect reading.number(rest.cut('\'').0) * 595 >= 9 * 794
    }
  }
}

test "a list that's too wide is shrunk, and no further than it has to be" {
  table = table_file.parse(kitchen.replace("vinegar", "phenolphthalein"))
  file = draw(table.liquids, class_set.make(table, 1, 2))[0].xml()
  (width, _) = size_of(file)
  expect width > 794
  expect reading.read(file).frames().map(frame => frame.right).max() == width - 40
}
