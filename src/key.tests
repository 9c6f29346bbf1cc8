import ./model { letter }
import ./reading { Area }

// The words that the page's legend puts beside each mark.
fn Area.meanings(self) -> Map<List<Text>, Text> {
  samples = copy @frames()[..4]
  Map.of(samples, sample => {
    beside = @only(element => element.y == sample.top and element.x >= sample.right)
    (sample.inside.shapes(), beside.lines()[0])
  })
}

fn for_each_key<E>(check_one: fn(Puzzle, Area) fails E) {
  model.for_each_puzzle(puzzle => check_one(puzzle, reading.read(draw(puzzle))))
}

test "each bottle stands above the name of its liquid" {
  for_each_key((puzzle, page) => {
    legend_top = page.frames()[0].top
    shelf = page.only(element => element.y < legend_top)
    bottles = shelf.figures(element => element.words.size == 1)
    expect bottles.size == puzzle.answer.size
    for bottle, liquid in puzzle.answer {
      expect bottles[bottle].lines() == [letter(bottle), "L{liquid}"]
    }
  })
}

test "each panel pictures its own tube" {
  for_each_key((puzzle, page) => {
    panels = page.panels()
    expect panels.size == puzzle.tubes.size
    for index, tube in puzzle.tubes {
      grid_left = panels[index].frames()[0].left
      divider_top = panels[index].elements[0].y
      figure = panels[index].only(element => element.x < grid_left and element.y > divider_top)
      caption = puzzle.table.looks[tube.look].caption()
      expect figure.words()
        == "Tube {index + 1} {letter(tube.first)} + {letter(tube.second)} {caption}"
      expect figure.pictures(caption)
    }
  })
}

test "only an identified liquid gets a ring, and what's still possible is left blank" {
  meanings = reading.read(draw(puzzles.make(model.kitchen(), 1))).meanings()
  expect meanings.size == 4
  for shapes, meaning in meanings {
    expect shapes.any(shape => shape.starts_with("circle ")) == (meaning == "identified")
    expect shapes.is_empty() == (meaning == "still possible")
  }
}

test "read by their headings and the legend, the grids cross out each wrong identity once" {
  for_each_key((puzzle, page) => {
    meanings = page.meanings()
    grids = page.panels().map(area => area.identity_grid())
    stages = walkthrough.stages(puzzle)
    expect grids.size == puzzle.tubes.size
    for cell in Grid(puzzle.table.size()).open {
      headings: (Text, Text) = (letter(cell.bottle), "L{cell.liquid}")
      history = grids.map(grid => meanings[grid[headings].shapes()])
      if puzzle.answer[cell.bottle] == cell.liquid {
        at = stages.find_where(stage => stage.grid.of_bottle(cell.bottle) == [cell])
          else panic("a true identity is found")
        expect history[..at].all(meaning => meaning == "still possible")
        expect history[at..].all(meaning => meaning == "identified")
      } else {
        at = stages.find_where(stage => not stage.grid.open.has(cell))
          else panic("a wrong identity is crossed out")
        expect history[..at].all(meaning => meaning == "still possible")
        expect history[at] == "crossed out at this tube"
        expect history[at + 1..].all(meaning => meaning == "crossed out earlier")
      }
    }
  })
}
