// Chooses the puzzles for a whole class, so that copying an answer earns as little as it can.
import ./labelings { is_labeling }
import ./lookalikes
import ./puzzles { Puzzle, Seed }
import ./reactions { Table }

pub type SheetCount = Int where 2 <= it <= 100

// No bottle has the same liquid in both.
spec fn differs(answer: [Int], other: [Int]) -> Bool {
  every bottle, liquid in answer { other.get(bottle) != liquid }
}

spec fn has_every_answer(answers: [List<Int>], count: Int) -> Bool {
  every answer: List<Int> {
    if is_labeling(answer, count) { answers.has(answer) }
  }
}

spec fn all_have_appeared(sheets: [Puzzle], count: Int) -> Bool {
  every answer: List<Int> {
    if is_labeling(answer, count) {
      any sheet in sheets { sheet.answer == answer }
    }
  }
}

// The answers that count as used after these sheets.
spec fn used_by(sheets: [Puzzle], count: Int) -> [List<Int>] {
  claim every answer in result {
    any sheet in sheets { sheet.answer == answer }
  }

  claim (every sheet in sheets { result.has(sheet.answer) }) or all_have_appeared(sheets, count)

  last = sheets.last() else return []
  used = used_by(sheets[..sheets.size - 1], count) + [last.answer]
  if has_every_answer(used, count) { [] } else { used }
}

// The answer is unused, and only shares a bottle's liquid with the previous one if they all do.
spec fn may_follow(answer: List<Int>, previous: [Int], used: [List<Int>]) -> Bool {
  not used.has(answer) and every other: List<Int> {
    if is_labeling(other, previous.size) and not used.has(other) and differs(other, previous) {
      differs(answer, previous)
    }
  }
}

spec fn follows_rules(set: [Puzzle], count: Int) -> Bool {
  every at in 1..set.size {
    may_follow(set[at].answer, set[at - 1].answer, used_by(set[..at], count))
  }
}

spec fn is_fresh(set: [Puzzle], at: Int, count: Int) -> Bool {
  0 < at < set.size
    and set[at].answer != set[at - 1].answer
    and ((every sheet in set[..at] { sheet.answer != set[at].answer })
      or all_have_appeared(set[..at], count))
}

pub fn make(table: Table, first: Seed, size: SheetCount) -> List<Puzzle> {
  claim fails == lookalikes.has_any(table)
  claim if succeeds { result.size == size and result[0].seed == first }
  claim if succeeds {
    every puzzle in result { identical(puzzle.table, table) }
  }

  claim if succeeds { follows_rules(result, table.size()) }

  // Neighbors never have the same answer, and none is repeated until they have all appeared.
  claim if succeeds and table.size() > 1 {
    every at in 1..size { is_fresh(result, at, table.size()) }
  }

  var set: List<Puzzle> = [puzzles.make(table, first)], used = List<List<Int>>()
  for at in 1..size {
    invariant set.size == at and set[0].seed == first
    invariant every puzzle in set { identical(puzzle.table, table) }
    invariant used == used_by(set[..at - 1], table.size()) and follows_rules(set, table.size())

    previous = set[at - 1]
    used.push(previous.answer)
    if find_unused(table.size(), used, avoided: []) is none { used.clear() }
    set.push(puzzles.make(table, next_number(previous, used)))
  }

  prove every at in 1..size {
    if table.size() > 1 { is_fresh(set, at, table.size()) }
  } by {
    rules_keep_answers_fresh(set, at, table.size())
  }

  set
}

proof fn rules_keep_answers_fresh(set: [Puzzle], at: Int, count: Int) {
  require count > 1, 0 < at < set.size, set[at - 1].table.size() == count, follows_rules(set, count)
  claim is_fresh(set, at, count)

  // Moving every liquid along by one bottle gives an answer that differs in all of them.
  previous = set[at - 1].answer
  moved = previous[1..] + [previous[0]]
  prove is_labeling(moved, count) and differs(moved, previous)
  prove may_follow(set[at].answer, previous, used_by(set[..at], count))
}

fn next_number(previous: Puzzle, used: [List<Int>]) -> Seed {
  claim may_follow(puzzles.answer_for(previous.table.size(), result), previous.answer, used)

  count = previous.table.size()
  can_differ = find_unused(count, used, avoided: previous.answer) is not none
  var number = previous.seed
  loop {
    number = if number == Int.max_value() { 0 } else { number + 1 }
    answer = puzzles.answer_for(count, number)
    if used.has(answer) { continue }
    if not can_differ or not shares_a_bottle(answer, previous.answer) { return number }
  }
}

fn shares_a_bottle(one: [Int], other: [Int]) -> Bool {
  claim result == not differs(one, other)

  for bottle, liquid in one {
    if other[bottle] == liquid { return true }
  }

  false
}

// An unused answer that begins with `start`, and puts no further liquid where `avoided` has it.
// This is quick for any number of liquids, since it can only get stuck at the last bottle.
fn find_unused(count: Int, used: [List<Int>], avoided: [Int], start: [Int] = []) -> List<Int>? {
  proved require start.all_distinct(liquid => liquid), every liquid in start { 0 <= liquid < count }
  claim if result is some(found) { is_wanted(found, count, used, avoided, start) }
  claim every answer: List<Int> {
    if is_wanted(answer, count, used, avoided, start) { result is not none }
  }

  if start.size == count {
    return if used.has(start) { none } else { start }
  }

  for liquid in 0..count {
    invariant every answer: List<Int> {
      if is_wanted(answer, count, used, avoided, start) { answer[start.size] >= liquid }
    }

    if start.has(liquid) or avoided.get(start.size) == liquid { continue }
    if find_unused(count, used, avoided, copy start + [liquid]) is some(found) { return found }
  }

  none
}

spec fn is_wanted(
  answer: List<Int>,
  count: Int,
  used: [List<Int>],
  avoided: [Int],
  start: [Int],
) -> Bool {
  is_labeling(answer, count)
    and not used.has(answer)
    and start.is_prefix_of(answer)
    and every bottle in start.size..answer.size { avoided.get(bottle) != answer[bottle] }
}
