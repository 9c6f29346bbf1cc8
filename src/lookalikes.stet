// Finds the liquids that no available test can tell apart.
//
// Comparing rows of the table isn't enough. With two acids that each react with their own base, all
// four rows differ, yet swapping both the acids and the bases changes nothing that's seen. So this
// puts liquid 0 in bottle 0 and so on, makes every test, and looks for other labelings that fit.
import ./deduction { Cell, Grid }
import ./labelings { Tube, fits }
import ./reactions { Table }
import ./search

// The names in each of the table's `groups`.
pub data Found { groups: List<List<Text>> }

pub fn refuse_any(table: Table) {
  named = groups(table).map(group => group.map(liquid => table.liquids[liquid]))
  if not named.is_empty() { fail Found { groups: named } }
}

// The sets of liquids that can be taken for one another.
pub fn groups(table: Table) -> List<List<Int>> {
  var members = Map<Int, List<Int>>()
  for liquid, leader in group_leaders(table, labelings.every_test(table)) {
    members.get_or_insert(leader, []).push(liquid)
  }

  members.values().filter(group => group.size > 1)
}

// For each liquid, the first liquid of its group.
fn group_leaders(table: Table, tubes: [Tube]) -> List<Int> {
  // A liquid that can be taken for another is in its group.
  claim is_grouped(table, tubes, result, (table.size(), 0))

  // Liquids are only grouped if a wrong labeling really does pass every test.
  claim is_in_order(result) or has_mix_up(table, tubes)

  var grid = Grid(table.size()), leaders = List.filled_by(table.size(), liquid => Int(liquid))
  _ = grid.deduce(table, tubes)
  for bottle in 0..table.size() {
    for liquid in 0..table.size() {
      invariant is_grouped(table, tubes, leaders, (bottle, liquid))
      invariant is_in_order(leaders) or has_mix_up(table, tubes)

      if leaders[bottle] == leaders[liquid] { continue }
      mix_up = search.find(table, tubes, search.assuming(grid, Cell { bottle, liquid }))
      if mix_up is none { continue }
      prove if mix_up is some(found) { found[bottle] == liquid }
      leaders = merged(leaders, leaders[bottle], leaders[liquid])
    }
  }

  leaders
}

fn merged(leaders: [Int], one: Int, other: Int) -> List<Int> {
  leaders.map(leader => if leader == max(one, other) { min(one, other) } else { leader })
}

// Covers the pairs of a bottle and a liquid that come before `next`.
spec fn is_grouped(table: Table, tubes: [Tube], leaders: [Int], next: (Int, Int)) -> Bool {
  leaders.size == table.size() and every labeling: List<Int> {
    every bottle, liquid in labeling {
      if fits(table, tubes, labeling) and (bottle, liquid) < next {
        leaders[bottle] == leaders[liquid]
      }
    }
  }
}

spec fn is_in_order(liquids: [Int]) -> Bool {
  every position, liquid in liquids { liquid == position }
}

spec fn has_mix_up(table: Table, tubes: [Tube]) -> Bool {
  any labeling: List<Int> { fits(table, tubes, labeling) and not is_in_order(labeling) }
}
