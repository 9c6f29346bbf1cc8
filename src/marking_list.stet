// The teacher's list of a whole set's answers, with a row for each sheet.
import markup
import ./figures
import ./layout { Block, column, line, page_width, paragraph, widest }
import ./puzzles { Puzzle }
import ./reactions { Table }
import ./wording { letter }

pub const title = "The Unlabeled Bottles: Answers"
const padding = 4
const name_box = Block { width: 140, height: 22 }

// Returns the SVG for each page.
pub fn draw(table: Table, set: [Puzzle]) -> List<Html> {
  rows = layout.ruled_rows(cells(table.liquids, set), padding, min_width: page_width)
  column_headings = figures.with_bottles_warning(table, rows[0])
  sections: List<List<Block>> = rows[1..].map(row => [copy row])
  pages = layout.paginate(heading(column_headings, none), sections, 0)
  List.filled_by(pages.size, index => {
    page_number = figures.page_label(index, pages.size)
    layout.full_page(title, column([heading(column_headings, page_number)] + pages[index], 0))
  })
}

fn heading(column_headings: Block, page_number: Text?) -> Block {
  var top = line(title, :title, :start)
  if page_number is some(words) {
    right = line(words, :body)
    top = layout.row([copy top, right], page_width - top.width - right.width, :center)
  }

  column([top, copy column_headings], 10)
}

// The column headings, and then each sheet's row. The smaller styles would print below 9 points.
fn cells(liquids: [Text], set: [Puzzle]) -> List<List<Block>> {
  letters = List.filled_by(liquids.size, bottle => line(letter(bottle), :heading))
  var rows: List<List<Block>> = [[line("Puzzle", :heading), line("Name", :heading)] + letters]
  for puzzle in set { rows.push([line("{puzzle.seed}", :body), copy name_box]) }

  room = page_width - widest(rows.map(row => row[0])) - name_box.width - 4 * padding
  labels = wrapped(liquids, room / liquids.size - 2 * padding)
  for index, puzzle in set {
    rows[index + 1] += puzzle.answer.map(liquid => labels[liquid])
  }

  rows
}

// If a long word widens the columns, the other names may as well use that room.
fn wrapped(names: [Text], width: Int) -> List<Block> {
  needed = widest(names.map(name => paragraph(name, :body, width)))
  names.map(name => paragraph(name, :body, needed, :center))
}
