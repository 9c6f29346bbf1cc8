// The teacher's list of a whole set's answers, with a row for each sheet.
import markup
import ./figures
import ./layout { Block, line, page_width, paragraph, widest }
import ./numbered_pages { Heading }
import ./puzzles { Puzzle }
import ./reactions { Table }
import ./wording { letter }

pub const title = "The Unlabeled Bottles: Answers"
const padding = 4
const name_box = Block { width: 140, height: 22 }

// Returns the SVG for each page.
pub fn draw(table: Table, set: [Puzzle]) -> List<Html> {
  rows = layout.ruled_rows(cells(table.liquids, set), padding, min_width: page_width)
  column_headings = rows[0]
  heading = Heading { title, guide: figures.with_own_bottles_warning(table, column_headings) }
  numbered_pages.draw(heading, rows[1..].map(row => [copy row]), gap: 0)
}

// The column headings, and then each sheet's row. The smaller styles would print below 9 points.
fn cells(liquids: [Text], set: [Puzzle]) -> List<List<Block>> {
  letters = List.filled_by(liquids.size, bottle => line(letter(bottle), :heading))
  var rows: List<List<Block>> = [[line("Puzzle", :heading), line("Name", :heading)] + letters]
  for puzzle in set { rows.push([line("{puzzle.seed}", :body), copy name_box]) }

  room = page_width - widest(rows.map(row => row[0])) - name_box.width - 4 * padding
  labels = wrapped(liquids, room / liquids.size - 2 * padding)
  for index, puzzle in set {
    rows[index + 1] += puzzle.answer.map(liquid => labels[liquid])
  }

  rows
}

// If a long word widens the columns, the other names may as well use that room.
fn wrapped(names: [Text], width: Int) -> List<Block> {
  needed = widest(names.map(name => paragraph(name, :body, width)))
  names.map(name => paragraph(name, :body, needed, :center))
}
