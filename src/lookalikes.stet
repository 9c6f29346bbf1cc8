// Finds the liquids that no available test can tell apart.
//
// Comparing rows of the table isn't enough. With two acids that each react with their own base, all
// four rows differ, yet swapping both the acids and the bases changes nothing that's seen. So this
// puts liquid 0 in bottle 0 and so on, makes every test, and looks for other labelings that fit.
import ./deduction { Cell, Grid }
import ./labelings { Tube, fits }
import ./reactions { Pair, Table }
import ./search
import ./symmetry
import ./wording

// The names in each of the table's `groups`, and of the untested pairs that may tell them apart.
pub data Found {
  groups: List<List<Text>>,
  worth_testing: List<Text>,
  unsafe_to_test: List<Text>,  // Those of `worth_testing` that are marked unsafe.
}

// What the teacher is told when her table is refused.
pub fn Found.messages(self) -> List<Text> {
  var lines = @groups.map(names => "no available test can tell {wording.listed(names)} apart")
  if not @worth_testing.is_empty() {
    lines.push("it may help to test {@worth_testing.join(", ")}")
  }

  lines.push("leave some of those out, or add a liquid that reacts differently with them")
  if not @unsafe_to_test.is_empty() {
    pairs = wording.listed(@unsafe_to_test, "or")
    lines.push("do not mix {pairs}, which you marked unsafe, but look up what would be seen")
  }

  lines
}

// Some mix-up that no test would reveal puts the other liquid's label on this one.
pub spec fn can_pass_for(table: Table, liquid: Int, other: Int) -> Bool {
  liquid != other and 0 <= liquid < table.size() and any labeling: List<Int> {
    labelings.passes_every_test(table, labeling) and labeling[liquid] == other
  }
}

pub spec fn is_lookalike(table: Table, liquid: Int) -> Bool {
  any other in 0..table.size() {
    can_pass_for(table, liquid, other) or can_pass_for(table, other, liquid)
  }
}

pub spec fn has_any(table: Table) -> Bool {
  any liquid in 0..table.size() { is_lookalike(table, liquid) }
}

// The pair is untested, and some mix-up that passes every test puts another pair's labels on it.
// Otherwise each such mix-up predicts the very same mix, so no result could give one away.
pub spec fn could_help(table: Table, pair: Pair) -> Bool {
  0 <= pair.0 < pair.1 < table.size()
    and table.mix(pair.0, pair.1) is none
    and any labeling: List<Int> {
      labelings.passes_every_test(table, labeling)
        and (labeling[pair.0], labeling[pair.1]) != pair
        and (labeling[pair.1], labeling[pair.0]) != pair
    }
}

pub fn refuse_any(table: Table) {
  claim fails == has_any(table)
  claim if fails Found { worth_testing: named, .. } {
    every pair: Pair {
      if could_help(table, pair) {
        named.has("{table.liquids[pair.0]} + {table.liquids[pair.1]}")
      }
    }
  }

  found = groups(table)
  if found.is_empty() { return }
  prove every pair: Pair {
    if could_help(table, pair) { is_worth_testing(table, found, pair) }
  } by {
    helpful_pairs_are_kept(table, found, pair)
  }

  pairs = reactions.pairs(table.size()).filter(pair => is_worth_testing(table, found, pair))
  marked = pairs.filter(pair => table.is_unsafe(pair.0, pair.1))
  fail Found {
    groups: found.map(group => group.map(liquid => table.liquids[liquid])),
    worth_testing: pairs.map(pair => table.pair_name(pair)),
    unsafe_to_test: marked.map(pair => table.pair_name(pair)),
  }
}

// The pair is untested and has a lookalike in it. Two liquids that make up a whole group are left
// out, since their mix could never say which is which.
fn is_worth_testing(table: Table, found: [List<Int>], pair: Pair) -> Bool {
  table.mix(pair.0, pair.1) is none
    and found.any(group => (group.has(pair.0) or group.has(pair.1)) and group != [pair.0, pair.1])
}

proof fn helpful_pairs_are_kept(table: Table, found: [List<Int>], pair: Pair) {
  require every liquid in 0..table.size() {
    every other in 0..table.size() {
      if can_pass_for(table, liquid, other) {
        any group in found { group.has(liquid) and group.has(other) }
      }
    }
  }

  claim if could_help(table, pair) { is_worth_testing(table, found, pair) }

  prove every labeling: List<Int> {
    if labelings.passes_every_test(table, labeling) and 0 <= pair.0 < pair.1 < table.size() {
      labeling[pair.0] != labeling[pair.1]
        and (labeling[pair.0] == pair.0 or can_pass_for(table, pair.0, labeling[pair.0]))
        and (labeling[pair.1] == pair.1 or can_pass_for(table, pair.1, labeling[pair.1]))
    }
  }
}

// The sets of liquids that can be taken for one another.
pub fn groups(table: Table) -> List<List<Int>> {
  claim every liquid in 0..table.size() {
    every other in 0..table.size() {
      if can_pass_for(table, liquid, other) {
        any group in result { group.has(liquid) and group.has(other) }
      }
    }
  }

  claim every group in result {
    group.size > 1
      and every liquid in group { 0 <= liquid < table.size() and is_lookalike(table, liquid) }
  }

  leaders = group_leaders(table)
  liquids = List.filled_by(table.size(), liquid => Int(liquid))
  members = liquids.map(leader => liquids.filter(liquid => leaders[liquid] == leader))
  prove every liquid, leader in leaders {
    liquids[liquid] == liquid and members[leader].has(liquid)
  }

  prove every leader, group in members {
    if group.size > 1 {
      group[0] != group[1] and leaders[group[0]] == leader and leaders[group[1]] == leader
    }
  }

  members.filter(group => group.size > 1)
}

// For each liquid, the first liquid of its group.
fn group_leaders(table: Table) -> List<Int> {
  // A liquid that can be taken for another is in its group.
  claim is_grouped(table, result, (table.size(), 0))

  // Liquids are only grouped if a wrong labeling really does pass every test.
  claim groups_only_lookalikes(table, result)

  tubes = labelings.every_test(table)
  var grid = starting_grid(table, tubes)
  var leaders = List.filled_by(table.size(), liquid => Int(liquid))
  for bottle in 0..table.size() {
    for liquid in 0..table.size() {
      invariant is_grouped(table, leaders, (bottle, liquid))
      invariant every labeling: List<Int> {
        if fits(table, tubes, labeling) { grid.allows(labeling) }
      }

      if leaders[bottle] == leaders[liquid] { continue }
      guess = Cell { bottle, liquid }
      mix_up = search.find(table, tubes, search.assuming(grid, guess))
      if mix_up is none {
        grid = symmetry.without_twins(table, tubes, grid, guess)
        continue
      }

      prove if mix_up is some(found) { found[bottle] == liquid }
      prove can_pass_for(table, bottle, liquid)
      leaders = merged(leaders, leaders[bottle], leaders[liquid])
    }
  }

  leaders
}

// Crosses out what can be ruled out quickly, so that each search has less to try.
fn starting_grid(table: Table, tubes: [Tube]) -> Grid {
  claim every labeling: List<Int> {
    if fits(table, tubes, labeling) { result.allows(labeling) }
  }

  var grid = Grid(table.size())
  _ = grid.deduce(table, tubes)

  // Marks can leave two families with no tube between them. A search may then try every order of
  // one family before it finds that the other has no room, and `without_twins` is no help if the
  // members differ. test/refusals.py has such a table. On others, this step often only adds time.
  if table.has_unsafe_pairs() { search.without_obvious_dead_ends(table, tubes, grid) } else { grid }
}

fn merged(leaders: [Int], one: Int, other: Int) -> List<Int> {
  leaders.map(leader => if leader == max(one, other) { min(one, other) } else { leader })
}

// Covers the pairs of a bottle and a liquid that come before `next`.
spec fn is_grouped(table: Table, leaders: [Int], next: (Int, Int)) -> Bool {
  leaders.size == table.size() and every bottle, leader in leaders {
    0 <= leader < leaders.size and every liquid in 0..leaders.size {
      if can_pass_for(table, bottle, liquid) and (bottle, liquid) < next {
        leader == leaders[liquid]
      }
    }
  }
}

spec fn groups_only_lookalikes(table: Table, leaders: [Int]) -> Bool {
  every liquid, leader in leaders {
    every other in 0..leaders.size {
      if other != liquid and leaders[other] == leader { is_lookalike(table, liquid) }
    }
  }
}
