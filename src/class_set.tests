import ./invention { invent }
import ./model

fn numbers(table: Table, first: Seed, size: SheetCount) -> List<Int> {
  make(table, first, size).map(puzzle => Int(puzzle.seed))
}

test "four liquids give 24 sheets a different answer each" {
  set = make(model.four_liquids(), 1, 24)
  expect Set.of(set.map(puzzle => puzzle.answer)).size == 24
  expect set.map(puzzle => Int(puzzle.seed)) == [
    1, 4, 8, 13, 18, 24, 26, 29, 30, 31, 35, 49, 60, 64, 65, 77, 111, 117, 119, 144, 152, 171, 193,
    205,
  ]
}

test "the numbers go on at 0 after the largest" {
  expect numbers(model.four_liquids(), Int.max_value(), 3) == [Int.max_value(), 1, 4]
}

// The rule done slowly, with a list of all the unused answers.
fn plain_numbers(count: Int, first: Seed, size: Int) -> List<Int> {
  var chosen: List<Int> = [first], unused = model.orders(count), number = first
  while chosen.size < size {
    previous = puzzles.answer_for(count, number)
    unused.retain(answer => answer != previous)
    if unused.is_empty() { unused = model.orders(count) }
    apart =
      unused.filter(answer => answer.all(liquid => answer.find(liquid) != previous.find(liquid)))
    allowed = if apart.is_empty() { unused } else { apart }
    loop {
      number = number.checked_add(1) else 0
      if allowed.has(puzzles.answer_for(count, number)) { break }
    }

    chosen.push(number)
  }

  chosen
}

test "the puzzles are those that a list of all the unused answers gives" {
  count = each(3..=6)
  first = each(0, 1, 500, 999_999, Int.max_value() - 9, Int.max_value())
  size = if count < 6 { 100 } else { 10 }
  expect numbers(invent(count, 1), first, size) == plain_numbers(count, first, size)
}

test "no answer comes round again before all the others, and neighbors never match" {
  (count, possible) = each((3, 6), (4, 24))
  answers = make(invent(count, 1), each(0..5) * 1000, 100).map(puzzle => puzzle.answer)
  for round in answers.chunks(possible) { expect Set.of(round).size == round.size }
  for at in 1..answers.size { expect answers[at] != answers[at - 1] }
}

test "an unused answer is found promptly among 40 liquids, even if the first 99 tried are used" {
  in_order = List.filled_by(40, liquid => Int(liquid))
  avoided = each(in_order, in_order.reversed())
  var used = List<List<Int>>()
  for _ in 0..100 {
    used.push(find_unused(40, used, avoided) else panic("there are more"))
  }

  expect Set.of(used).size == 100
}
