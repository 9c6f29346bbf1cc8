// Chooses the puzzles for a whole class, so that copying an answer earns as little as it can.
import ./puzzles { Puzzle, Seed }
import ./reactions { Table }

pub type SheetCount = Int where 2 <= it <= 100

pub fn make(table: Table, first: Seed, size: SheetCount) -> List<Puzzle> {
  var set: List<Puzzle> = [puzzles.make(table, first)], used = List<List<Int>>()
  for at in 1..size {
    previous = set[at - 1]
    used.push(previous.answer)
    if find_unused(table.size(), used, avoided: []) is none { used.clear() }
    set.push(puzzles.make(table, next_number(previous, used)))
  }

  set
}

fn next_number(previous: Puzzle, used: [List<Int>]) -> Seed {
  count = previous.table.size()
  can_differ = find_unused(count, used, avoided: previous.answer) is not none
  var number = previous.seed
  loop {
    number = if number == Int.max_value() { 0 } else { number + 1 }
    answer = puzzles.answer_for(count, number)
    if used.has(answer) { continue }
    if not can_differ or not shares_a_bottle(answer, previous.answer) { return number }
  }
}

fn shares_a_bottle(one: [Int], other: [Int]) -> Bool {
  for bottle, liquid in one {
    if other[bottle] == liquid { return true }
  }

  false
}

// An unused answer that begins with `start`, and puts no further liquid where `avoided` has it.
// This is quick for any number of liquids, since it can only get stuck at the last bottle.
fn find_unused(count: Int, used: [List<Int>], avoided: [Int], start: [Int] = []) -> List<Int>? {
  if start.size == count {
    return if used.has(start) { none } else { start }
  }

  for liquid in 0..count {
    if start.has(liquid) or avoided.get(start.size) == liquid { continue }
    if find_unused(count, used, avoided, copy start + [liquid]) is some(found) { return found }
  }

  none
}
