import ./model
import ./puzzles
import ./reading { Area, own_bottles }
import ./table_file

// The reference table, the tubes and the space to work in.
fn Area.sections(self) -> List<Area> {
  @strips(element => ["1. ", "2. ", "3. "].any(number => element.words.starts_with(number)))
}

fn Area.tube_figures(self) -> List<Area> {
  @sections()[1].figures(element => element.words.starts_with("Tube "))
}

// Types the printed reference table in again.
fn table_on(page: Area) -> Table {
  rows = page.ruled("+").map(cells => cells.map(cell => cell.words()))
  names = rows[0][1..]
  var text = "liquids: {names.join(", ")}\n"
  for (first, second) in reactions.pairs(names.size) {
    expect rows[first + 1][second + 1] == rows[second + 1][first + 1]
    pair = "{rows[first + 1][0]} + {names[second]}"
    words = rows[first + 1][second + 1]
    text.add("{pair} = {words.trim_suffix(" do not mix")}\n")
    if words.ends_with(" do not mix") { text.add("unsafe: {pair}\n") }
  }

  expect rows[1..].map(cells => cells[0]) == names
  table_file.parse(text)
}

fn tubes_on(page: Area, table: Table) -> List<Tube> {
  var tubes = List<Tube>()
  for figure in page.tube_figures() {
    lines = figure.lines()
    expect lines[0] == "Tube {tubes.size + 1}"
    look = table.looks.find_where(known => known.caption() == lines[2..].join(" "))
      else panic("it's in the table")
    tubes.push(Tube { first: lines[1][0] - 'A', second: lines[1][4] - 'A', look })
  }

  tubes
}

fn sheet_of(puzzle: puzzles.Puzzle) -> Area {
  reading.read(draw(puzzle.table, puzzle.tubes, puzzle.seed).xml())
}

fn for_each_sheet<E>(check_one: fn(puzzles.Puzzle, Area) fails E) {
  model.for_each_small_puzzle((_, puzzle) => check_one(puzzle, sheet_of(puzzle)))
}

test "the printed words alone lead to the answer, and to no other" {
  for_each_sheet((puzzle, page) => {
    table = table_on(page)
    tubes = tubes_on(page, table)
    expect table == puzzle.table
    expect model.solutions(table, tubes) == [puzzle.answer]
    expect tubes == puzzle.tubes  // So they're numbered as they are in the key.
    lines = page.lines()
    expect lines.has("untested") == lines.has("An untested pair might look like anything.")
  })
}

test "every picture is the one for its caption" {
  for_each_sheet((_, page) => {
    for figure in page.tube_figures() { expect figure.pictures(figure.lines()[2..].join(" ")) }
    for cells in page.ruled("+")[1..] {
      for cell in cells[1..] {
        caption = Text(cell.words().trim_suffix(" do not mix"))
        if caption is "—" | "untested" {
          expect cell.shapes().is_empty()
        } else {
          expect cell.pictures(caption)
        }
      }
    }
  })
}

test "both cells of each marked pair end with a bold warning, and there's no other" {
  model.for_each_small_puzzle((sample, puzzle) => {
    page = sheet_of(puzzle)
    var warning_count = 0
    for first, cells in page.ruled("+")[1..] {
      for second, cell in cells[1..] {
        if not sample.marks(first, second) { continue }
        lowest = cell.elements[cell.elements.size - 1]
        expect lowest.words == "do not mix" and lowest.tag.contains("font-weight='700'")
        warning_count += 1
      }
    }

    expect page.words().count("do not mix") == warning_count
  })
}

test "a sheet warns against other bottles, above its tubes, exactly if its table has a mark" {
  for_each_sheet((_, page) => {
    has_mark = page.lines().has("do not mix")
    expect page.words().count(own_bottles) == if has_mark { 1 } else { 0 }
    expect page.has_bold_above(own_bottles, "Tube 1") == has_mark
  })
}

test "the grid and the labels are blank, and the bottles differ only by their letters" {
  for_each_sheet((puzzle, page) => {
    work = page.sections()[2]
    cells = work.identity_grid()
    letters = List.filled_by(puzzle.table.size(), bottle => model.letter(bottle))
    for letter in letters {
      for name in puzzle.table.liquids { expect cells[(letter, name)].elements.is_empty() }
    }

    headings: List<Text> = ["Bottle"] + letters + puzzle.table.liquids
    expect work.lines()[1..].sorted() == (headings + letters).sorted()
    one_bottle = reading.read(glassware.bottle("A").svg.text()).shapes()
    expect work.shapes() == letters.flat_map(_ => copy one_bottle)
  })
}

test "the shuffle changes nothing on the sheet but its tubes" {
  [one, other] = [0, each(1..20)].map(seed => {
    puzzle = puzzles.make(model.four_liquids(), seed)
    page = reading.read(draw(puzzle.table, puzzle.tubes, 0).xml())
    rack = page.sections()[1]
    page.only(element => not rack.elements.has(element))
  }) else panic("there are two")

  expect one == other
}
