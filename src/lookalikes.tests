import random
import ./model
import ./table_file

fn groups_in(liquids: Str, lines: Str) -> Text {
  "{groups(table_file.parse("liquids: {liquids}\n{lines}\notherwise = no change"))}"
}

expect groups(model.four_liquids()).is_empty()

test "liquids that react alike" {
  expect groups_in("a, b", "a + b = red") == "[[0, 1]]"
  expect groups_in("a, b, c, d, e, f, g", "a + b = red\na + c = blue") == "[[3, 4, 5, 6]]"
}

test "liquids that can only be swapped along with others" {
  expect groups_in("a, b, c, d", "a + b = red\nb + c = blue\nc + d = red") == "[[0, 3], [1, 2]]"
}

test "an untested pair can't tell two liquids apart" {
  expect groups_in("a, b, c", "a + b = red\na + c = untested") != "[]"
}

test "unsafe mixes can't tell two liquids apart, but a safe one can by differing from them" {
  lines = "a + c = red\nb + c = blue\nunsafe: a + c"
  expect groups_in("a, b, c", lines) == "[]"
  expect groups_in("a, b, c", "{lines}\nunsafe: b + c") == "[[0, 1]]"
}

test "the liquids reported are those that trying every labeling can get wrong" {
  model.for_each_sample(sample => {
    table = sample.table()
    truth = sample.shuffled()
    solutions = model.solutions(table, sample.safe_tubes(truth))
    reported = groups(table)
    for bottle, liquid in truth {
      group = reported.first_where(members => members.has(liquid))
      expect (group is not none) == solutions.any(solution => solution[bottle] != liquid)

      // If some tests aren't available, two of a group may only be linked through a third.
      if group is some(members) and not sample.has_untested and not sample.has_unsafe {
        expect Set.of(members) == Set.of(solutions.map(solution => solution[bottle]))
      }
    }
  })
}

fn pairs_named(table: Table) -> List<Text> {
  refuse_any(table) catch found { return found.worth_testing }
  []
}

test "the pairs named are the untested ones with a lookalike, unless they're a whole group" {
  model.for_each_sample(sample => {
    table = sample.table()
    reported = groups(table)
    alike = reported.flat_map(group => copy group)
    var expected = List<Text>()
    for first in 0..sample.count {
      for second in first + 1..sample.count {
        if table.mix(first, second) is not none { continue }
        if reported.any(group => Set.of(group) == Set.of([first, second])) { continue }
        if alike.has(first) or alike.has(second) { expected.push("L{first} + L{second}") }
      }
    }

    expect pairs_named(table) == expected
  })
}

test "a pair that's named is warned of exactly if it's marked unsafe" {
  model.for_each_sample(sample => {
    table = sample.table()
    refuse_any(table) catch found {
      marked = reactions.pairs(sample.count)
        .filter(((first, second)) => sample.marks(first, second))
        .map(((first, second)) => "L{first} + L{second}")
      expect found.unsafe_to_test == found.worth_testing.filter(name => marked.has(name))
    }
  })
}

test "no result for a pair that isn't named would rule out a single labeling" {
  model.for_each_sample(sample => {
    table = sample.table()
    named = pairs_named(table)
    solutions = model.solutions(table, labelings.every_test(table))
    for pair in reactions.pairs(sample.count) {
      if named.has(table.pair_name(pair)) or table.mix(pair.0, pair.1) is not none { continue }
      line = "{table.pair_name(pair)} = "
      for seen in ["red", "foam", "nothing", "blue", "gel"] {
        tried = table_file.parse(table_file.format(table).replace("{line}untested", "{line}{seen}"))
        expect model.solutions(tried, labelings.every_test(tried)) == solutions
      }
    }
  })
}

// Far too many liquids to try every labeling, or even every order within one family.
test "large families of liquids that react alike are found in good time" {
  size = each(1..=9)
  third_size = each(0..=3)
  sizes = [size, 19 - size - third_size, third_size]
  var rng = random.new(size), families = List<Int>(), lines = List<Text>()
  for family, members in sizes { families.grow_by(members, family) }
  rng.shuffle(edit families)
  for (first, second) in reactions.pairs(families.size) {
    if families[first] != families[second] { lines.push("L{first} + L{second} = bubbles") }
  }

  // Only its size marks a family out, so two of the same size can be swapped.
  liquids = List.filled_by(families.size, liquid => Int(liquid))
  expected = liquids.group_by(liquid => sizes[families[liquid]]).values()
  expect groups_in(liquids.map(liquid => "L{liquid}").join(", "), lines.join("\n"))
    == "{expected.filter(group => group.size > 1)}"
}
