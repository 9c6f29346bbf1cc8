// The teacher's pages: the answer, and then a panel for each tube.
import markup
import ./deduction { Cell, Grid }
import ./figures
import ./layout { Block, column, line, page_width, paragraph, row }
import ./narration
import ./numbered_pages { Heading }
import ./puzzles { Puzzle }
import ./walkthrough { Stage }

const title = "The Unlabeled Bottles: Key"
pub const booklet_title = "The Unlabeled Bottles: Keys"

table Symbol      | meaning: Str {
  crossed_now     | "crossed out at this tube"
  crossed_earlier | "crossed out earlier"
  identified      | "identified"
  open            | "still possible"
}

// Returns the SVG for each page.
pub fn draw(puzzle: Puzzle) -> List<Html> {
  heading = Heading { title, seed: puzzle.seed, first_page_only: [shelf(puzzle)], guide: legend() }
  numbered_pages.draw(heading, panels(puzzle), gap: 10)
}

// Each bottle above the name of its liquid.
fn shelf(puzzle: Puzzle) -> Block {
  labels =
    puzzle.answer.map(liquid => paragraph(puzzle.table.liquids[liquid], :label, 100, :center))
  figures.bottle_shelf(labels, page_width)
}

// Each panel with the line above it.
fn panels(puzzle: Puzzle) -> List<List<Block>> {
  var all = List<List<Block>>(), before = Grid(puzzle.table.size())
  for index, stage in walkthrough.stages(puzzle) {
    all.push([divider(), panel(puzzle, index, before, stage)])
    before = stage.grid
  }

  all
}

fn panel(puzzle: Puzzle, index: Int, before: Grid, stage: Stage) -> Block {
  picture = figures.observation(puzzle.table, puzzle.tubes[index], index + 1)
  tube = picture.centered_in(max(picture.width, 90), picture.height)
  grid = figures.identity_grid(puzzle.table, cell => symbol_of(cell, before, stage.grid).picture())

  gap = 16
  text_width = max(page_width - tube.width - grid.width - 2 * gap, grid.width)
  reasons =
    narration.explain(puzzle, before, stage).map(text => paragraph(text, :small, text_width))
  row([tube, grid, column(reasons, 6)], gap)
}

fn symbol_of(cell: Cell, before: Grid, after: Grid) -> Symbol {
  if not before.open.has(cell) { return :crossed_earlier }
  if not after.open.has(cell) { return :crossed_now }
  if after.of_bottle(cell.bottle).size == 1 { :identified } else { :open }
}

// The symbols differ in shape and weight, and use no color.
fn Symbol.picture(self) -> Block {
  svg: Html = match self {
    :crossed_now => "<path d='M4 3l10 10M4 13l10-10' stroke='#000' stroke-width='2.5'/>"
    :crossed_earlier => "<path d='M5 4l8 8M5 12l8-8' stroke='#999'/>"
    :identified => "<circle cx='9' cy='8' r='6' fill='none' stroke='#000' stroke-width='2.5'/>"
    :open => "<g/>"
  }

  Block { width: 18, height: 16, svg }
}

fn legend() -> Block {
  row(
    Symbol.all.map(
      symbol => row([symbol.picture().framed(), line(symbol.meaning, :small, :start)], 6)
    ),
    16,
  )
}

fn divider() -> Block {
  Block { width: page_width, height: 1, svg: "<rect width='{page_width}' height='1' fill='#bbb'/>" }
}
