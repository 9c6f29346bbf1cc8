// Spreads the key or the marking list over as many pages as it needs, and heads and numbers each.
import markup
import ./figures
import ./layout { Block, column }

const heading_gap = 10

// What's at the top of each page, from the top down.
pub data Heading {
  title: Str,
  seed: Int? = none,
  first_page_only: List<Block> = [],
  guide: Block,  // How to read what follows, such as a legend or column headings.
}

// Returns the SVG for each page. No section is split between two.
pub fn draw(heading: Heading, take sections: List<List<Block>>, gap: Int) -> List<Html> {
  // What only the first page has is given its room as a section, but is drawn in the heading.
  sections.insert(0, heading.first_page_only)
  var pages = layout.paginate(heading.block(page_number: none, extra: []), sections, gap)
  pages[0].remove_range(0, heading.first_page_only.size)

  List.filled_by(pages.size, index => {
    extra: [Block] = if index == 0 { heading.first_page_only } else { [] }
    top = heading.block(page_label(index, pages.size), extra)
    layout.full_page(heading.title, column([top] + pages[index], gap))
  })
}

fn Heading.block(self, page_number: Text?, extra: [Block]) -> Block {
  column([figures.masthead(@title, @seed, page_number)] + extra + [copy @guide], heading_gap)
}

fn page_label(index: Int, page_count: Int) -> Text? {
  if page_count > 1 { "Page {index + 1} of {page_count}" } else { none }
}
