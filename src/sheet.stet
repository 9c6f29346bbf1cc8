// The pupils' page.
import markup
import ./figures
import ./glassware
import ./labelings { Tube }
import ./layout { Block, column, line, page_width, paragraph }
import ./reactions { Table }

pub const title = "The Unlabeled Bottles"

// This takes the parts of a puzzle other than its answer, so that it can't give that away.
pub fn draw(table: Table, tubes: [Tube], seed: Int) -> Html {
  story = "The labels have fallen off {table.size()} bottles. Each holds a different liquid from the table. Which is which?"
  sections = [
    column([figures.masthead(title, seed), paragraph(story, :body, page_width)], 4),
    line("Name: {"_".repeat(40)}", :body, :start),
    section("1. What happens when two liquids are mixed", reference_table(table)),
    section("2. What we saw when we mixed drops from two bottles", tube_rack(table, tubes)),
    section("3. Cross out what each bottle can't be, then write its label", work_area(table)),
  ]
  layout.page(title, column(sections, 22))
}

fn section(heading: Str, content: Block) -> Block {
  column([line(heading, :heading, :start), content], 8)
}

fn reference_table(table: Table) -> Block {
  names = table.liquids.map(name => paragraph(name, :label, 84, :center))
  var rows: List<List<Block>> = [[line("+", :heading)] + names]
  for first, name in names {
    var cells: List<Block> = [copy name]
    for second in 0..names.size { cells.push(reference_cell(table, first, second)) }
    rows.push(cells)
  }

  chart = layout.ruled(rows, 4, min_width: page_width)
  if reactions.pairs(table.size()).all(pair => table.mix(pair.0, pair.1) is not none) {
    return chart
  }

  column([chart, line("An untested pair might look like anything.", :small, :start)], 4)
}

fn reference_cell(table: Table, first: Int, second: Int) -> Block {
  if first == second { return line("—", :small) }
  seen = listed_result(table, first, second)
  if not table.is_unsafe(first, second) { return seen }
  column([seen, line("do not mix", :heading)], 2, :center)
}

fn listed_result(table: Table, first: Int, second: Int) -> Block {
  look = table.mix(first, second) else return line("untested", :small)
  glassware.small_tube(table.looks[look])
}

fn tube_rack(table: Table, tubes: [Tube]) -> Block {
  pictures =
    List.filled_by(tubes.size, index => figures.observation(table, tubes[index], index + 1))
  rack = layout.shelves(pictures, page_width, 36)
  figures.with_own_bottles_warning(
    table,
    rack.centered_in(max(rack.width, page_width), rack.height),
  )
}

fn work_area(table: Table) -> Block {
  grid = figures.identity_grid(table, _ => Block { width: 24, height: 24 })
  labels = List.filled(table.size(), Block { width: 112, height: 26 }.framed())
  room_beside = page_width - grid.width - 30
  if room_beside >= page_width / 2 {
    layout.row([grid, figures.bottle_shelf(labels, room_beside)], 30, :center)
  } else {
    column([grid, figures.bottle_shelf(labels, page_width)], 16)
  }
}
