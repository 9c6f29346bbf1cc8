// Lays out an SVG page from blocks that know their size, so that a long name or a large table makes
// room for itself. Sizes are in CSS pixels.
import markup
import unicode
import unicode/wrapping

// A drawing whose top left corner is at the origin.
pub data Block { width: Int, height: Int, svg: Html = "" }

pub table Style | size: Int | is_bold: Bool {
  title         | 26        | true
  heading       | 15        | true
  body          | 13        | false
  label         | 12        | true
  small         | 12        | false
}

pub type Align = start | center

// An A4 page, less its margins.
pub const page_width = 714
const page_height = 1043
const margin = 40

const print_style: Html = embed "print_style.html"

// SVG can't measure text, so this is a slightly generous estimate for Helvetica and Arial.
fn text_width(text: Str, style: Style) -> Int {
  hundredths = text.char_list().sum(character => match character {
    ' ' | 'i' | 'j' | 'l' | 'f' | 't' | 'I' | '.' | ',' | ':' | '\'' => 29
    'r' | '"' | '-' | '(' | ')' => 37
    'm' | 'w' | 'M' | 'W' | '%' | '@' => 92
    'A'..='Z' | '&' => 76
    '!'..='~' => 57
    else => 70 * unicode.char_width(character)
  })

  (hundredths * style.size).ceil_div(if style.is_bold { 94 } else { 100 })
}

pub fn line(text: Str, style: Style, align: Align = :center) -> Block {
  width = text_width(text, style)
  weight = if style.is_bold { 700 } else { 400 }
  svg: Html = match align {
    :start => "<text y='{style.size}' font-size='{style.size}' font-weight='{weight}'>{text}</text>"
    :center => "<text x='{width / 2}' y='{style.size}' font-size='{style.size}' font-weight='{weight}' text-anchor='middle'>{text}</text>"
  }

  Block { width, height: style.size * 13 / 10, svg }
}

// A word that's wider than `width` widens the block.
pub fn paragraph(text: Str, style: Style, width: Int, align: Align = :start) -> Block {
  lines = wrapping.at_spaces(text, F64(width), words => F64(text_width(words, style)))
  column(lines.map(words => line(words, style, align)), 0, align)
}

pub fn Block.at(self, x: Int, y: Int) -> Html {
  if x == 0 and y == 0 { @svg } else { "<g transform='translate({x} {y})'>{@svg}</g>\n" }
}

pub fn Block.centered_in(self, width: Int, height: Int) -> Block {
  Block { width, height, svg: @at((width - @width) / 2, (height - @height) / 2) }
}

pub fn Block.scaled(self, percent: Int) -> Block {
  Block {
    width: (@width * percent).ceil_div(100),
    height: (@height * percent).ceil_div(100),
    svg: "<g transform='scale({F64(percent) / 100.0})'>{@svg}</g>",
  }
}

pub fn Block.framed(self) -> Block {
  svg: Html = "<rect width='{@width}' height='{@height}' fill='#fff' stroke='#777'/>{@svg}"
  Block { width: @width, height: @height, svg }
}

pub fn widest(blocks: [Block]) -> Int { blocks.map(block => block.width).max() else 0 }
pub fn tallest(blocks: [Block]) -> Int { blocks.map(block => block.height).max() else 0 }

fn Align.offset(self, spare: Int) -> Int {
  if self is :center { spare / 2 } else { 0 }
}

pub fn column(blocks: [Block], gap: Int, align: Align = :start) -> Block {
  var whole = Block { width: widest(blocks), height: 0 }
  for index, block in blocks {
    if index > 0 { whole.height += gap }
    whole.svg.add(block.at(align.offset(whole.width - block.width), whole.height))
    whole.height += block.height
  }

  whole
}

pub fn row(blocks: [Block], gap: Int, align: Align = :start) -> Block {
  var whole = Block { width: 0, height: tallest(blocks) }
  for index, block in blocks {
    if index > 0 { whole.width += gap }
    whole.svg.add(block.at(whole.width, align.offset(whole.height - block.height)))
    whole.width += block.width
  }

  whole
}

// Spaces the blocks evenly, in as few rows as fit in `width`.
pub fn shelves(blocks: [Block], width: Int, gap: Int) -> Block {
  require blocks.size > 0

  slot = widest(blocks)
  row_count = blocks.size.ceil_div(max((width + gap) / (slot + gap), 1))
  slots = blocks.map(block => block.centered_in(slot, block.height))
  column(slots.chunks(blocks.size.ceil_div(row_count)).map(shelf => row(shelf, gap)), gap)
}

// A ruled table. Each row and column is as large as its largest cell, with padding all around.
pub fn ruled(rows: [List<Block>], padding: Int, min_width: Int = 0) -> Block {
  column(ruled_rows(rows, padding, min_width), 0)
}

// The same table a row at a time, so that it can be shared out among pages.
pub fn ruled_rows(rows: [List<Block>], padding: Int, min_width: Int) -> List<Block> {
  widths = List.filled_by(rows[0].size, index => widest(rows.map(cells => cells[index])))
  extra_width = max(2 * padding, (min_width - widths.sum()) / widths.size)
  var lines = List<Block>()
  for cells in rows {
    height = tallest(cells) + 2 * padding
    boxes = List.filled_by(cells.size, index => {
      cells[index].centered_in(widths[index] + extra_width, height).framed()
    })

    lines.push(row(boxes, 0))
  }

  lines
}

// The height that the paper has room for, once it's shrunk just enough to hold this block.
pub fn room_with(block: Block) -> Int {
  in_proportion =
    (block.width + 2 * margin) * (page_height + 2 * margin) / (page_width + 2 * margin)
  max(max(block.height, page_height), in_proportion - 2 * margin)
}

// Shares the sections out among pages, as many to a page as fit in a column with the heading. A
// section is never split, and a page is only shrunk as far as one of its sections would be alone.
pub fn paginate(heading: Block, sections: [List<Block>], gap: Int) -> List<List<Block>> {
  // Read in order, the pages have every block once.
  claim identical(result.flat_map(page => page), sections.flat_map(section => section))

  var pages = List<List<Block>>(), height = 0, room = 0
  for at, section in sections {
    invariant identical(pages.flat_map(page => page), sections[..at].flat_map(done => done))

    alone = column([copy heading] + section, gap)
    height += alone.height - heading.height
    room = max(room, room_with(alone))
    if pages.is_empty() or height > room {
      pages.push([])
      height = alone.height
      room = room_with(alone)
    }

    pages[pages.size - 1].extend(section)
  }

  pages
}

// A page that includes its spare room, so that a shrunken one still starts at the paper's top.
pub fn full_page(title: Str, content: Block) -> Html {
  page(title, Block { ..content, height: room_with(content) })
}

// A whole SVG page. It grows past A4 if it has to, and a browser then shrinks it to fit the paper.
pub fn page(title: Str, content: Block) -> Html {
  width = max(content.width, page_width) + 2 * margin
  height = max(content.height, page_height) + 2 * margin
  """
    <svg xmlns='http://www.w3.org/2000/svg' width='{width}' height='{height}' viewBox='0 0 {width} {height}' font-family='Helvetica, Arial, sans-serif' fill='#222'>
    <title>{title}</title>
    {print_style}
    <rect width='{width}' height='{height}' fill='#fff'/>
    {content.at(margin, margin)}</svg>

    """
}
