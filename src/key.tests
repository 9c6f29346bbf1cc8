import ./model
import ./reading

// The marks on a page, in order.
fn marks_on(svg: Str) -> List<Mark> {
  by_element = Map.of(Mark.all, mark => (copy mark.picture().svg.text()[1..], mark))
  svg.split('<').filter_map(element => by_element.get(element))
}

test "the drawn key labels each bottle, and crosses out each wrong identity once" {
  model.for_each_sample(sample => {
    puzzle = puzzles.make(sample.table(), sample.seed) catch _ { return }
    svg = draw(puzzle)
    shelf = reading.lines_of(svg)[2..]
    for bottle, liquid in puzzle.answer {
      expect shelf[2 * bottle] == "ABCDEF"[bottle..bottle + 1]
      expect shelf[2 * bottle + 1] == "L{liquid}"
    }

    marks = marks_on(svg)
    grids = marks[Mark.all.size..].chunks(sample.count * sample.count).list()
    expect grids.size == puzzle.tubes.size
    for cell in Grid(sample.count).open {
      history = grids.map(grid => grid[cell.liquid * sample.count + cell.bottle])
      if puzzle.answer[cell.bottle] == cell.liquid {
        expect history.all(mark => mark is :open | :identified) and history.last() == :identified
      } else {
        at = history.find(:crossed_now) else panic("a wrong identity is crossed out")
        expect history[..at].all(mark => mark is :open)
        expect history[at + 1..].all(mark => mark is :crossed_earlier)
      }
    }
  })
}
