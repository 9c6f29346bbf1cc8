import ./key
import ./model
import ./reading

test "a conclusion names what's left or what's lost, whichever is shorter" {
  var grid = Grid(4)
  crossed = [(0, 0), (0, 1), (0, 3), (1, 2), (1, 3), (2, 2), (3, 2)]
  expect conclude(model.four_liquids(), edit grid, crossed.map(((bottle, liquid)) => Cell {
    bottle,
    liquid,
  })) == "So A is cabbage; B can only be vinegar or soda; C and D can't be cabbage."
}

test "each kind of reason" {
  puzzle = puzzles.make(model.four_liquids(), 1)
  cell = Cell { bottle: 1, liquid: 0 }
  expect state_reason(puzzle, :last_liquid(cell)) == "We know that B is vinegar."
  expect state_reason(puzzle, :last_bottle(cell)) == "Only B is left for vinegar."

  mixes = state_reason(puzzle, :mix(puzzle.tubes[1], [(0, 3), (3, 0), (3, 1)]))
  expect mixes.starts_with("Tube 2 (")
  expect mixes.contains(") shows {puzzle.table.looks[puzzle.tubes[1].look].caption()}. ")
  expect mixes.ends_with("Of the choices left, only vinegar + water or water + soda could do that.")
}

test "the words identify each bottle, and never as the wrong liquid" {
  model.for_each_small_puzzle((sample, puzzle) => {
    var before = Grid(sample.count), said = ""
    for stage in walkthrough.stages(puzzle) {
      said.add(explain(puzzle, before, stage).join(" "))
      before = stage.grid
    }

    for cell in Grid(sample.count).open {
      expect said.contains("{letter(cell.bottle)} is L{cell.liquid}")
        == (puzzle.answer[cell.bottle] == cell.liquid)
    }
  })
}

test "up to five mixes are listed and more are counted, each once whichever way round it is" {
  puzzle = puzzles.make(model.four_liquids(), 1)
  six = reactions.pairs(4) + reactions.pairs(4).map(((first, second)) => (second, first))
  five = six.filter(pair => pair != (2, 3) and pair != (3, 2))
  expect state_mixes(puzzle, puzzle.tubes[0], six).ends_with(" only 6 mixes could do that.")
  expect state_mixes(puzzle, puzzle.tubes[0], five).ends_with(
    " only vinegar + soda, vinegar + cabbage, vinegar + water, soda + cabbage or soda + water could do that."
  )
}

// Someone who hears the key read out, keeps a grid of their own and takes no sentence on trust.
type Skeptic {
  open: List<Cell>,
  ways: List<List<Cell>> = [],  // By the latest reason, one of these is wholly true.
}

fn items_of(list: Str) -> List<Text> {
  list.replace(" and ", ",").replace(" or ", ",").split(',').map(item => "{item.trim()}")
}

fn bottle_named(name: Str) -> Int { name[0] - 'A' }
fn liquid_named(name: Str) -> Int { reading.number(name.trim_prefix("L")) }

fn Skeptic.hear(edit self, table: Table, tubes: [Tube], sentence: Str) {
  match sentence.words().list() {
    ["Tube", number, ..] => {
      tube = tubes[reading.number(number) - 1]
      bottles = "{model.letter(tube.first)} + {model.letter(tube.second)}"
      expect sentence == "Tube {number} ({bottles}) shows {table.looks[tube.look].caption()}"
      @ways = @ways_to_make(table, tube)
    }
    ["Of", ..] =>
      @hear_mixes(sentence.trim_prefix("Of the choices left, only ").trim_suffix(" could do that"))
    ["We", "know", "that", bottle, "is", liquid] => {
      known = Cell { bottle: bottle_named(bottle), liquid: liquid_named(liquid) }
      expect @open.filter(cell => cell.bottle == known.bottle) == [known]
      @ways = [[known]]
    }
    ["Only", bottle, "is", "left", "for", liquid] => {
      known = Cell { bottle: bottle_named(bottle), liquid: liquid_named(liquid) }
      expect @open.filter(cell => cell.liquid == known.liquid) == [known]
      @ways = [[known]]
    }
    ["Try", "each", "choice", "that's", "left"] => {
      @ways = model.solutions(table, tubes).map(solution => cells_of(solution))
    }
    ["So", ..] => @hear_conclusion(sentence.trim_prefix("So "))
    else => expect sentence is "Some leave no way to fit the tubes so far"
      | "This crosses nothing out yet, but it will help later"
  }
}

fn cells_of(labeling: [Int]) -> List<Cell> {
  List.filled_by(labeling.size, bottle => Cell { bottle, liquid: labeling[bottle] })
}

fn Skeptic.ways_to_make(self, table: Table, tube: Tube) -> List<List<Cell>> {
  var ways = List<List<Cell>>()
  for first in @open.filter(cell => cell.bottle == tube.first) {
    for second in @open.filter(cell => cell.bottle == tube.second) {
      look = table.mix(first.liquid, second.liquid) else tube.look
      if first.liquid != second.liquid and look == tube.look { ways.push([first, second]) }
    }
  }

  ways
}

fn unordered(liquids: [Int]) -> Pair { (min(liquids[0], liquids[1]), max(liquids[0], liquids[1])) }

fn Skeptic.hear_mixes(self, choices: Str) {
  possible = Set.of(@ways.map(way => unordered(way.map(cell => cell.liquid))))
  if possible.size > 5 {
    expect choices == "{possible.size} mixes"
  } else {
    heard =
      items_of(choices).map(mix => unordered(mix.split('+').map(name => liquid_named(name.trim()))))
    expect heard.sorted() == possible.keys().sorted()
  }
}

// The clauses have to cross out just what none of the ways leaves room for.
fn Skeptic.hear_conclusion(edit self, clauses: Str) {
  follows = @open.filter(cell => @ways.any(way => {
    way.has(cell) or way.all(other => other.bottle != cell.bottle and other.liquid != cell.liquid)
  }))

  for clause in clauses.split_text("; ") {
    verb = [" is ", " can only be ", " can't be "].first_where(words => clause.contains(words))
      else panic("a clause has a verb")
    bottles = items_of(clause.cut_text(verb).0).map(name => bottle_named(name))
    liquids = items_of(clause.cut_text(verb).1 else "").map(name => liquid_named(name))
    expect verb != " is " or liquids.size == 1
    @open.retain(cell => {
      not bottles.has(cell.bottle) or liquids.has(cell.liquid) == (verb != " can't be ")
    })

    // Nor may a clause offer a bottle a liquid that it has already lost.
    if verb != " can't be " {
      expect @open.count(cell => bottles.has(cell.bottle)) == bottles.size * liquids.size
    }
  }

  expect @open == follows
  @ways = []
}

test "each sentence on the drawn key follows from the tubes so far, and they end at the answer" {
  var all_words = ""
  model.for_each_puzzle(puzzle => {
    var skeptic = Skeptic { open: Grid(puzzle.table.size()).open }
    stages = walkthrough.stages(puzzle)
    for index, panel in key.draw(puzzle).flat_map(svg => reading.read(svg.xml()).panels()) {
      grid_right = panel.frames().map(frame => frame.right).max() else panic("there's a grid")
      words = panel.only(element => element.x > grid_right).words()
      for sentence in words.trim_suffix(".").split_text(". ") {
        skeptic.hear(puzzle.table, puzzle.tubes[..index + 1], sentence)
      }

      expect skeptic.open == stages[index].grid.open
      all_words.add(words)
    }

    expect skeptic.open == cells_of(puzzle.answer)
  })

  // The samples have to keep reaching every kind of sentence.
  for phrase in [
    " mixes ", "We know", "is left for", "Try each", "can only be", "can't be", "nothing out",
  ] {
    expect all_words.contains(phrase)
  }
}
