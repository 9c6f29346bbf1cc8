import ./invention
import ./model { letter }
import ./reading { Area, size_of }

// The words that the page's legend puts beside each symbol.
fn Area.meanings(self) -> Map<List<Text>, Text> {
  samples = copy @frames()[..4]
  Map.of(samples, sample => {
    beside = @only(element => element.y == sample.top and element.x >= sample.right)
    (sample.inside.shapes(), beside.lines()[0])
  })
}

fn for_each_key<E>(check_one: fn(Puzzle, [Area]) fails E) {
  model.for_each_puzzle(
    puzzle => check_one(puzzle, draw(puzzle).map(svg => reading.read(svg.xml())))
  )
}

test "each bottle stands above the name of its liquid" {
  for_each_key((puzzle, pages) => {
    legend_top = pages[0].frames()[0].top
    shelf = pages[0].only(element => element.y < legend_top)
    bottles = shelf.figures(element => element.words.size == 1)
    expect bottles.size == puzzle.answer.size
    for bottle, liquid in puzzle.answer {
      expect bottles[bottle].lines() == [letter(bottle), "L{liquid}"]
    }
  })
}

test "each page has the title, the puzzle's number, any page number, the legend and no more" {
  var most_pages = 0
  for_each_key((puzzle, pages) => {
    most_pages = max(most_pages, pages.size)
    for index, page in pages {
      legend_top = page.frames()[0].top
      above = page.only(element => element.y < legend_top).lines()
      var heading: List<Text> = ["The Unlabeled Bottles: Key", "Puzzle {puzzle.seed}"]
      if pages.size > 1 { heading.push("Page {index + 1} of {pages.size}") }
      expect above[..heading.size] == heading
      expect above.size == heading.size + if index == 0 { 2 * puzzle.answer.size } else { 0 }
      expect page.meanings() == pages[0].meanings()
    }
  })

  expect most_pages >= 3  // The samples have to keep reaching long keys.
}

// Where the lowest grid or line of small text ends.
fn Area.bottom(self) -> Int {
  text = @elements.filter(element => not element.words.is_empty()).map(element => element.y + 15)
  (text + @frames().map(frame => frame.bottom)).max() else panic("it isn't blank")
}

test "each page is A4, and holds whole panels until the next one wouldn't fit" {
  count = each(7, 8, 10, 13)
  files = draw(puzzles.make(invention.invent(count, 3), 3)).map(page => page.xml())
  pages = files.map(svg => reading.read(svg))
  expect pages.size > 1
  for index, page in pages {
    (width, height) = size_of(files[index])
    expect height == width * 1123 / 794
    expect page.bottom() <= height - 40

    // It's only wider than the paper to hold a grid, as much text beside it, and a tube.
    grid_width = page.frames()[4..].map(frame => frame.right - page.frames()[4].left).max() else 0
    expect width == 794 or width <= 2 * grid_width + 250
    if pages.get(index + 1) is some(next_page) {
      next = next_page.panels()[0]
      expect page.bottom() + 10 + next.bottom() - next.elements[0].y > height - 40
    }
  }
}

test "each panel pictures its own tube" {
  for_each_key((puzzle, pages) => {
    panels = pages.flat_map(page => page.panels())
    expect panels.size == puzzle.tubes.size
    for index, tube in puzzle.tubes {
      grid_left = panels[index].frames()[0].left
      divider_top = panels[index].elements[0].y
      figure = panels[index].only(element => element.x < grid_left and element.y > divider_top)
      caption = puzzle.table.looks[tube.look].caption()
      expect figure.words()
        == "Tube {index + 1} {letter(tube.first)} + {letter(tube.second)} {caption}"
      expect figure.pictures(caption)
    }
  })
}

test "only an identified liquid gets a ring, and what's still possible is left blank" {
  meanings = reading.read(draw(puzzles.make(model.four_liquids(), 1))[0].xml()).meanings()
  expect meanings.size == 4
  for shapes, meaning in meanings {
    expect shapes.any(shape => shape.starts_with("circle ")) == (meaning == "identified")
    expect shapes.is_empty() == (meaning == "still possible")
  }
}

test "read by their headings and the legend, the grids cross out each wrong identity once" {
  for_each_key((puzzle, pages) => {
    meanings = pages[0].meanings()
    grids = pages.flat_map(page => page.panels()).map(area => area.identity_grid())
    stages = walkthrough.stages(puzzle)
    expect grids.size == puzzle.tubes.size
    for cell in Grid(puzzle.table.size()).open {
      headings: (Text, Text) = (letter(cell.bottle), "L{cell.liquid}")
      history = grids.map(grid => meanings[grid[headings].shapes()])
      if puzzle.answer[cell.bottle] == cell.liquid {
        at = stages.find_where(stage => stage.grid.of_bottle(cell.bottle) == [cell])
          else panic("a true identity is found")
        expect history[..at].all(meaning => meaning == "still possible")
        expect history[at..].all(meaning => meaning == "identified")
      } else {
        at = stages.find_where(stage => not stage.grid.open.has(cell))
          else panic("a wrong identity is crossed out")
        expect history[..at].all(meaning => meaning == "still possible")
        expect history[at] == "crossed out at this tube"
        expect history[at + 1..].all(meaning => meaning == "crossed out earlier")
      }
    }
  })
}
