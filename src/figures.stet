// The figures that are on both the pupils' sheet and the key.
import ./deduction { Cell }
import ./glassware
import ./labelings { Tube }
import ./layout { Block, line }
import ./reactions { Table }
import ./wording { letter }

// The seed is on every page of a puzzle, so that a sheet can be matched with its key.
pub fn masthead(title: Str, seed: Int?, page_number: Text? = none) -> Block {
  var details = List<Block>()
  if seed is some(number) { details.push(line("Puzzle {number}", :body)) }
  if page_number is some(words) { details.push(line(words, :body)) }

  left = line(title, :title, :start)
  if details.is_empty() { return left }
  right = layout.row(details, 16)
  layout.row([left, right], layout.page_width - left.width - right.width, :center)
}

// Puts the warning against sharing bottles above the content, if the table has a mark.
pub fn with_own_bottles_warning(table: Table, take content: Block) -> Block {
  if not table.has_unsafe_pairs() { return content }
  layout.column([line(wording.own_bottles_warning, :heading, :start), content], 8)
}

pub fn observation(table: Table, tube: Tube, number: Int) -> Block {
  layout.column(
    [
      line("Tube {number}", :small),
      line("{letter(tube.first)} + {letter(tube.second)}", :heading),
      glassware.large_tube(table.looks[tube.look]),
    ],
    2,
    :center,
  )
}

// A row for each liquid and a column for each bottle.
pub fn identity_grid(table: Table, draw_cell: fn(Cell) -> Block) -> Block {
  var header: List<Block> = [line("Bottle", :small)]
  for bottle in 0..table.size() { header.push(line(letter(bottle), :label)) }

  var rows: List<List<Block>> = [header]
  for liquid, name in table.liquids {
    var cells: List<Block> = [layout.paragraph(name, :small, 150, :center)]
    for bottle in 0..table.size() { cells.push(draw_cell(Cell { bottle, liquid })) }
    rows.push(cells)
  }

  layout.ruled(rows, 2)
}

// The lettered bottles, each above its label.
pub fn bottle_shelf(labels: [Block], width: Int) -> Block {
  bottles = List.filled_by(labels.size, bottle => {
    layout.column([glassware.bottle(letter(bottle)), labels[bottle]], 4, :center)
  })

  layout.shelves(bottles, width, 10)
}
