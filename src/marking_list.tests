import ./class_set
import ./invention { invent }
import ./model { kitchen }
import ./reading { own_bottles, size_of }
import ./table_file

const marked_kitchen = "{kitchen}unsafe: vinegar + milk"

test "every page has the headings, and each sheet has one whole row with its answer" {
  (table, size) = each(
    (invent(3, 1), 2),
    (invent(3, 1), 100),
    (table_file.parse(kitchen), 30),
    (table_file.parse(marked_kitchen), 30),
    (invent(10, 1), 3),
  )
  set = class_set.make(table, 1, size)
  files = draw(table, set).map(page => page.xml())
  letters = List.filled_by(table.size(), bottle => model.letter(bottle))
  var listed = List<List<Text>>()
  for index, file in files {
    page = reading.read(file)
    list = page.marking_list()
    expect list.rows.size > 0 and list.headings == ["Puzzle", "Name"] + letters
    listed.extend(list.rows)

    (width, height) = size_of(file)
    expect height == width * 1123 / 794
    expect page.frames().all(frame => frame.right <= width - 40 and frame.bottom <= height - 40)
    expect page.lines().has("Page {index + 1} of {files.size}") == (files.size > 1)
  }

  expect listed.size == size
  for index, puzzle in set {
    expect listed[index][..2] == ["{puzzle.seed}", ""]
    expect listed[index][2..] == puzzle.answer.map(liquid => table.liquids[liquid])
  }
}

test "every page warns against sharing bottles exactly if the table has a mark" {
  (text, has_mark) = each((kitchen, false), (marked_kitchen, true))
  table = table_file.parse(text)
  size = each(2, 60)
  pages = draw(table, class_set.make(table, 1, size)).map(svg => reading.read(svg.xml()))
  expect (pages.size > 1) == (size == 60)
  for page in pages {
    expect page.words().count(own_bottles) == if has_mark { 1 } else { 0 }
    expect page.has_bold_above(own_bottles, "Puzzle") == has_mark
  }
}

test "the kitchen's list prints at 9 points or more, however long its numbers are" {
  table = table_file.parse(each(kitchen, marked_kitchen))
  set = class_set.make(table, each(1, 999_999, Int.max_value() - 50), 30)
  for page in draw(table, set) {
    expect size_of(page.xml()) == (794, 1123)
    for rest in page.text().split_text("font-size='").list()[1..] {
      // A4 is 595 points wide.
      expect reading.number(rest.cut('\'').0) * 595 >= 9 * 794
    }
  }
}

test "a list that's too wide is shrunk, and no further than it has to be" {
  table = table_file.parse(kitchen.replace("vinegar", "phenolphthalein"))
  file = draw(table, class_set.make(table, 1, 2))[0].xml()
  (width, _) = size_of(file)
  expect width > 794
  expect reading.read(file).frames().map(frame => frame.right).max() == width - 40
}
