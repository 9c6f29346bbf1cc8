// Puts a stage's reasoning into words that a teacher can read out.
import ./deduction { Cell, Grid, Reason }
import ./labelings { Tube }
import ./puzzles { Puzzle }
import ./reactions { Pair, Table }
import ./walkthrough { Stage }
import ./wording { letter, listed }

// A longer list of mixes is counted, since nobody would read it out.
const most_mixes_listed = 5

// Returns a paragraph for each step, given the grid as it was before the stage.
pub fn explain(puzzle: Puzzle, before: Grid, stage: Stage) -> List<Text> {
  var grid = copy before, paragraphs = List<Text>()
  for step in stage.steps {
    conclusion = conclude(puzzle.table, edit grid, step.crossed)
    paragraphs.push("{state_reason(puzzle, step.reason)} {conclusion}")
  }

  if not stage.dead_ends.is_empty() {
    conclusion = conclude(puzzle.table, edit grid, stage.dead_ends)
    paragraphs.push(
      "Try each choice that's left. Some leave no way to fit the tubes so far. {conclusion}"
    )
  }

  if paragraphs.is_empty() {
    paragraphs.push("This crosses nothing out yet, but it will help later.")
  }

  paragraphs
}

fn state_reason(puzzle: Puzzle, reason: Reason) -> Text {
  names = puzzle.table.liquids
  match reason {
    :mix(tube, pairs) => state_mixes(puzzle, tube, pairs)
    :last_liquid(cell) => "We know that {letter(cell.bottle)} is {names[cell.liquid]}."
    :last_bottle(cell) => "Only {letter(cell.bottle)} is left for {names[cell.liquid]}."
  }
}

fn state_mixes(puzzle: Puzzle, tube: Tube, pairs: [Pair]) -> Text {
  index = puzzle.tubes.find(tube) else panic("a reason uses one of the puzzle's tubes")
  mixes = pairs.filter(((first, second)) => first < second or not pairs.has((second, first)))
  choices = if mixes.size > most_mixes_listed {
    "{mixes.size} mixes"
  } else {
    listed(mixes.map(pair => puzzle.table.pair_name(pair)), "or")
  }

  bottles = "{letter(tube.first)} + {letter(tube.second)}"
  seen = puzzle.table.looks[tube.look].caption()
  "Tube {index + 1} ({bottles}) shows {seen}. Of the choices left, only {choices} could do that."
}

table Verb    | words: Str {
  must_be     | "is"
  can_only_be | "can only be"
  cannot_be   | "can't be"
}

type Finding { verb: Verb, liquids: List<Text> }

// Crosses the cells out, and says so. Bottles with the same finding share a clause.
fn conclude(table: Table, edit grid: Grid, crossed: [Cell]) -> Text {
  grid = grid.only(cell => not crossed.has(cell))
  var letters_of = Map<Finding, List<Text>>()
  for bottle in 0..table.size() {
    lost = crossed.filter(cell => cell.bottle == bottle)
    if lost.is_empty() { continue }
    letters_of.get_or_insert(briefest_finding(table, grid.of_bottle(bottle), lost), [])
      .push(letter(bottle))
  }

  clauses = letters_of.map((finding, letters) => {
    "{listed(letters)} {finding.verb.words} {listed(finding.liquids, "or")}"
  })

  "So {clauses.join("; ")}."
}

fn briefest_finding(table: Table, left: [Cell], lost: [Cell]) -> Finding {
  verb: Verb = if left.size == 1 {
    :must_be
  } else if left.size <= lost.size {
    :can_only_be
  } else {
    :cannot_be
  }

  named = if verb is :cannot_be { lost } else { left }
  Finding { verb, liquids: named.map(cell => table.liquids[cell.liquid]) }
}
