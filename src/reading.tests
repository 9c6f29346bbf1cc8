// Reads a finished page back, so that tests can check what a person would see. It goes by where
// things are, so a symbol belongs to the name that it's level with, whatever the order in the file.
import ./glassware
import ./looks

// An SVG element, at the top left corner of the block that drew it.
pub data Element { x: Int, y: Int, tag: Text, words: Text }

// A page, or a part of one.
pub data Area { elements: List<Element> }

pub fn read(svg: Str) -> Area {
  var elements = List<Element>(), origins: List<(Int, Int)> = [(0, 0)]
  for source in svg.split('<') {
    (tag, some(words)) = source.cut('>') else continue
    (x, y) = origins[origins.size - 1]
    if tag == "/g" {
      _ = origins.pop()
    } else if tag.strip_prefix("g transform='translate(") is some(rest) {
      offsets = rest.cut(')').0.words().map(word => number(word))
      origins.push((x + offsets[0], y + offsets[1]))
    } else if tag.starts_with("g ") {
      origins.push((x, y))
    } else if tag != "g/" and not tag.starts_with("/") {
      elements.push(Element {
        x,
        y,
        tag,
        words: words.trim().replace("&#39;", "'").replace("&quot;", "\""),
      })
    }
  }

  Area { elements: elements.sorted_by(element => (element.y, element.x)) }
}

// The SVG of each page in a booklet.
pub fn pages_in(html: Str) -> List<Text> {
  html.split_text("<section>").list()[1..].map(page => Text(page.trim_suffix("</section>\n")))
}

pub fn number(digits: Str) -> Int { digits.to_int() else panic("it's a number") }

pub fn size_of(svg: Str) -> (Int, Int) {
  view = (svg.cut_text("viewBox='").1 else panic("it has a size")).cut('\'').0.words().list()
  (number(view[2]), number(view[3]))
}

fn Element.measure(self, attribute: Str) -> Int {
  value = @tag.cut_text(" {attribute}='").1 else panic("it has that attribute")
  number(value.cut('\'').0)
}

fn Element.is_text(self) -> Bool { @tag.starts_with("text ") }
fn Element.is_frame(self) -> Bool { @tag.ends_with("stroke='#777'/") }

// The lines of text, from the top down.
pub fn Area.lines(self) -> List<Text> {
  @elements.filter(element => element.is_text()).map(element => element.words)
}

pub fn Area.words(self) -> Text { @lines().join(" ") }

// All that's drawn, apart from text and frames.
pub fn Area.shapes(self) -> List<Text> {
  @elements
    .filter(element => not element.is_text() and not element.is_frame())
    .map(element => element.tag)
}

pub fn Area.only(self, is_kept: fn(Element) -> Bool) -> Area {
  Area { elements: @elements.filter(is_kept) }
}

// A framed rectangle, such as a table's cell.
pub data Frame { left: Int, top: Int, right: Int, bottom: Int, inside: Area }

pub fn Area.frames(self) -> List<Frame> {
  @elements.filter(element => element.is_frame()).map(frame => {
    (right, bottom) = (frame.x + frame.measure("width"), frame.y + frame.measure("height"))
    from = @elements.partition_point(element => element.y < frame.y)
    to = @elements.partition_point(element => element.y < bottom)
    elements = @elements[from..to].filter(other => frame.x <= other.x < right and other != frame)
    Frame { left: frame.x, top: frame.y, right, bottom, inside: Area { elements } }
  })
}

// The rows of the ruled table that has these words in its top left cell.
pub fn Area.ruled(self, corner: Str) -> List<List<Area>> {
  frames = @frames()
  start = frames.first_where(frame => frame.inside.words() == corner) else panic("there's a table")
  by_place = Map.of(frames, frame => ((frame.left, frame.top), copy frame))
  var rows = List<List<Area>>(), y = start.top
  while by_place.get((start.left, y)) is some(first) {
    var cells = List<Area>(), x = start.left
    while by_place.get((x, y)) is some(cell) {
      cells.push(cell.inside)
      x = cell.right
    }

    rows.push(cells)
    y = first.bottom
  }

  rows
}

// The words in each cell of one page of a marking list.
pub data MarkingList { headings: List<Text>, rows: List<List<Text>> }

pub fn Area.marking_list(self) -> MarkingList {
  rows = @ruled("Puzzle").map(cells => cells.map(cell => cell.words()))
  MarkingList { headings: rows[0], rows: rows[1..] }
}

// The sheets' rows, from every page of a marking list's booklet.
pub fn marking_rows_in(html: Str) -> List<List<Text>> {
  pages_in(html).flat_map(page => read(page).marking_list().rows)
}

// What's in the grid's cells, by the letter above each and the name beside it.
pub fn Area.identity_grid(self) -> Map<(Text, Text), Area> {
  rows = @ruled("Bottle")
  var cells = Map<(Text, Text), Area>()
  for row in rows[1..] {
    for at in 1..row.size { cells[(rows[0][at].words(), row[0].words())] = row[at] }
  }

  cells
}

// Cuts the area into strips, each of which runs from one such element down to the next.
pub fn Area.strips(self, is_top: fn(Element) -> Bool) -> List<Area> {
  var tops = @elements.filter(is_top).map(element => element.y)
  tops.dedup()
  List.filled_by(tops.size, at => {
    @only(element => tops[at] <= element.y < (tops.get(at + 1) else Int.max_value()))
  })
}

// The key's panels, each of which begins with a thin line.
pub fn Area.panels(self) -> List<Area> { @strips(element => element.tag.contains(" height='1' ")) }

// Figures that stand in rows, such as bottles. Each has one such element at its top.
pub fn Area.figures(self, is_top: fn(Element) -> Bool) -> List<Area> {
  @strips(is_top).flat_map(strip => {
    xs = strip.elements.filter(is_top).map(top => top.x)
    xs.map(x => strip.only(element => xs.min_by(other => (other - element.x).abs()) == x))
  })
}

// Whether the area has the picture of a tube with this caption, and no other picture.
pub fn Area.pictures(self, caption: Str) -> Bool {
  @shapes() == read(glassware.large_tube(looks.parse(caption)).svg.text()).shapes()
}

pub const own_bottles = "A sheet is safe only with bottles filled for its own puzzle number."

// Whether these words are a line in bold, higher up than the line `lower`.
pub fn Area.has_bold_above(self, words: Str, lower: Str) -> Bool {
  below = @elements.first_where(element => element.words == lower) else panic("it has that line")
  @elements.any(element => {
    element.words == words and element.tag.contains("font-weight='700'") and element.y < below.y
  })
}
