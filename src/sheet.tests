import ./model
import ./puzzles
import ./reading
import ./table_file

// Types the printed reference table in again. The samples' names and captions take one line each.
fn table_on(lines: [Text], count: Int) -> Table {
  corner = lines.find("+") else panic("the table has a corner")
  rows = lines[corner..].chunks(count + 1).list()
  names = rows[0][1..]
  var text = "liquids: {names.join(", ")}\n"
  for (first, second) in reactions.pairs(count) {
    expect rows[first + 1][second + 1] == rows[second + 1][first + 1]
    text.add("{rows[first + 1][0]} + {names[second]} = {rows[first + 1][second + 1]}\n")
  }

  table_file.parse(text)
}

fn tubes_on(lines: [Text], table: Table) -> List<Tube> {
  var tubes = List<Tube>()
  while lines.find("Tube {tubes.size + 1}") is some(at) {
    look = table.looks.find_where(known => known.caption() == lines[at + 2])
      else panic("it's in the table")
    tubes.push(Tube { first: lines[at + 1][0] - 'A', second: lines[at + 1][4] - 'A', look })
  }

  tubes
}

test "the printed words alone lead to the answer, and to no other" {
  model.for_each_sample(sample => {
    puzzle = puzzles.make(sample.table(), sample.seed) catch _ { return }
    lines = reading.lines_of(draw(puzzle.table, puzzle.tubes, puzzle.seed))
    table = table_on(lines, sample.count)
    expect table == puzzle.table
    expect model.solutions(table, tubes_on(lines, table)) == [puzzle.answer]
    expect lines.has("untested") == lines.has("An untested pair might look like anything.")
  })
}
