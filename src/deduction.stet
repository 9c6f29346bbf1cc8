// Crossing out identities as a pupil would, with no guessing.
import ./labelings { Tube, fits }
import ./reactions { Pair, Table }

// The idea that this bottle holds this liquid.
pub data Cell { bottle: Int, liquid: Int }

// The cells that haven't been crossed out.
pub type Grid { pub readonly open: List<Cell> }
  claim @open.all_distinct(cell => cell)

pub type Reason =
  | mix(Tube, List<Pair>)  // The tube's first and second bottles hold one of these pairs.
  | last_liquid(Cell)      // The bottle has no other liquid left.
  | last_bottle(Cell)      // The liquid has no other bottle left.

pub data Step { reason: Reason, crossed: List<Cell> }

pub spec fn is_true(cell: Cell, labeling: [Int]) -> Bool {
  0 <= cell.bottle < labeling.size and labeling[cell.bottle] == cell.liquid
}

// No part of the labeling has been crossed out.
pub spec fn Grid.allows(self, labeling: [Int]) -> Bool {
  every bottle in 0..labeling.size { @open.has(Cell { bottle, liquid: labeling[bottle] }) }
}

// All that's left is part of the labeling.
pub spec fn Grid.has_only(self, labeling: [Int]) -> Bool {
  every cell in @open { is_true(cell, labeling) }
}

pub spec fn Grid.is_within(self, other: Grid) -> Bool {
  every cell in @open { other.open.has(cell) }
}

// Each cell is about one of `count` bottles and one of `count` liquids.
pub spec fn Grid.is_for(self, count: Int) -> Bool {
  every cell in @open { 0 <= cell.bottle < count and 0 <= cell.liquid < count }
}

spec fn Reason.holds(self, labeling: [Int]) -> Bool {
  match self {
    :mix(tube, pairs) => 0 <= tube.first < labeling.size
      and 0 <= tube.second < labeling.size
      and any pair in pairs {
        pair.0 == labeling[tube.first] and pair.1 == labeling[tube.second]
      }
    :last_liquid(cell) | :last_bottle(cell) => is_true(cell, labeling)
  }
}

// Each step's reason is true of the labeling, and nothing that it crosses out is.
pub spec fn are_true(steps: [Step], labeling: [Int]) -> Bool {
  every step in steps {
    step.reason.holds(labeling) and every cell in step.crossed { not is_true(cell, labeling) }
  }
}

// The grid and the table leave it possible that the tube was made from these two liquids.
pub spec fn Grid.could_mix(self, table: Table, tube: Tube, pair: Pair) -> Bool {
  @open.has(Cell { bottle: tube.first, liquid: pair.0 })
    and @open.has(Cell { bottle: tube.second, liquid: pair.1 })
    and table.could_show(pair.0, pair.1, tube.look)
}

pub fn Grid.new(count: Int) -> Grid {
  claim every cell: Cell {
    result.open.has(cell) == (0 <= cell.bottle < count and 0 <= cell.liquid < count)
  }

  claim every labeling: List<Int> {
    if labelings.is_labeling(labeling, count) { result.allows(labeling) }
  }

  var open = List<Cell>()
  for bottle in 0..count {
    invariant every cell: Cell {
      if 0 <= cell.bottle < bottle and 0 <= cell.liquid < count { open.has(cell) }
    }

    invariant every cell in open { 0 <= cell.bottle < bottle and 0 <= cell.liquid < count }

    for liquid in 0..count { open.push(Cell { bottle, liquid }) }
  }

  Grid { open }
}

pub fn Grid.only(self, is_kept: fn(Cell) -> Bool) -> Grid { Grid { open: @open.filter(is_kept) } }

pub fn Grid.of_bottle(self, bottle: Int) -> List<Cell> {
  @open.filter(cell => cell.bottle == bottle)
}

pub fn Grid.of_liquid(self, liquid: Int) -> List<Cell> {
  @open.filter(cell => cell.liquid == liquid)
}

// One bottle can't hold two liquids, and one liquid can't be in two bottles.
pub fn Cell.clashes_with(self, bottle: Int, liquid: Int) -> Bool {
  (@bottle == bottle) != (@liquid == liquid)
}

fn Reason.rules_out(self, cell: Cell) -> Bool {
  match self {
    :mix(tube, pairs) => pairs.all(pair => {
      cell.clashes_with(tube.first, pair.0) or cell.clashes_with(tube.second, pair.1)
    })
    :last_liquid(known) | :last_bottle(known) => cell.clashes_with(known.bottle, known.liquid)
  }
}

// Records a step only if the reason crosses something out.
fn Grid.cross_out(edit self, take reason: Reason, edit steps: List<Step>) {
  claim every labeling: List<Int> {
    if labeling.all_distinct(liquid => liquid)
        and (old reason).holds(labeling)
        and (old self).allows(labeling) {
      @allows(labeling) and (are_true(steps, labeling) or not are_true(old steps, labeling))
    }
  }

  claim every cell: Cell {
    @open.has(cell) == ((old self).open.has(cell) and not (old reason).rules_out(cell))
  }

  claim steps.size > (old steps).size or (steps.size == (old steps).size and self == old self)

  crossed = @open.filter(cell => reason.rules_out(cell))
  if crossed.is_empty() { return }
  @open.retain(cell => not reason.rules_out(cell))
  steps.push(Step { reason, crossed })
}

spec fn lists_all(pairs: [Pair], table: Table, look: Int, firsts: [Cell], seconds: [Cell]) -> Bool {
  every first in firsts {
    every second in seconds {
      if table.could_show(first.liquid, second.liquid, look) {
        pairs.has((first.liquid, second.liquid))
      }
    }
  }
}

// The pairs of liquids that could still have made this tube.
fn Grid.pairs_for(self, table: Table, tube: Tube) -> List<Pair> {
  claim every labeling: List<Int> {
    if labelings.explains(table, labeling, tube) and @allows(labeling) {
      result.has((labeling[tube.first], labeling[tube.second]))
    }
  }

  claim every pair: Pair { result.has(pair) == @could_mix(table, tube, pair) }

  firsts = @of_bottle(tube.first)
  seconds = @of_bottle(tube.second)
  var pairs = List<Pair>()
  for done, first in firsts {
    invariant lists_all(pairs, table, tube.look, firsts[..done], seconds)
    invariant every pair in pairs { @could_mix(table, tube, pair) }

    for at, second in seconds {
      invariant lists_all(pairs, table, tube.look, [first], seconds[..at])
      invariant every pair in pairs { @could_mix(table, tube, pair) }

      if table.could_show(first.liquid, second.liquid, tube.look) {
        pairs.push((first.liquid, second.liquid))
      }
    }
  }

  pairs
}

fn Grid.use_tube(edit self, table: Table, tube: Tube, edit steps: List<Step>) {
  claim every labeling: List<Int> {
    if labelings.is_labeling(labeling, table.size())
        and labelings.explains(table, labeling, tube)
        and (old self).allows(labeling) {
      @allows(labeling) and (are_true(steps, labeling) or not are_true(old steps, labeling))
    }
  }

  claim @is_within(old self) and steps.size >= (old steps).size
  claim if steps.size == (old steps).size { self == old self and @survives_tube(table, tube) }
  claim every core: Grid {
    if core.survives_tube(table, tube) and core.is_within(old self) { core.is_within(self) }
  }

  @cross_out(:mix(tube, @pairs_for(table, tube)), edit steps)
}

fn Grid.use_last_liquid(edit self, bottle: Int, edit steps: List<Step>) {
  claim every labeling: List<Int> {
    if labelings.is_labeling(labeling, labeling.size)
        and 0 <= bottle < labeling.size
        and (old self).allows(labeling) {
      @allows(labeling) and (are_true(steps, labeling) or not are_true(old steps, labeling))
    }
  }

  claim @is_within(old self) and steps.size >= (old steps).size
  claim if steps.size == (old steps).size {
    self == old self and (@survives_bottle(bottle) or @of_bottle(bottle).is_empty())
  }

  claim every core: Grid {
    if core.survives_bottle(bottle) and core.is_within(old self) { core.is_within(self) }
  }

  // Two liquids that are left are different, so each cell leaves room for one of them.
  spec left = @of_bottle(bottle)
  prove if left.size > 1 { left[0] != left[1] }

  if @of_bottle(bottle) is [only] { @cross_out(:last_liquid(only), edit steps) }
}

fn Grid.use_last_bottle(edit self, liquid: Int, edit steps: List<Step>) {
  claim every labeling: List<Int> {
    if labelings.is_labeling(labeling, labeling.size)
        and 0 <= liquid < labeling.size
        and (old self).allows(labeling) {
      @allows(labeling) and (are_true(steps, labeling) or not are_true(old steps, labeling))
    }
  }

  claim @is_within(old self) and steps.size >= (old steps).size
  claim if steps.size == (old steps).size {
    self == old self and (@survives_liquid(liquid) or @of_liquid(liquid).is_empty())
  }

  claim every core: Grid {
    if core.survives_liquid(liquid) and core.is_within(old self) { core.is_within(self) }
  }

  prove every labeling: List<Int> {
    if labelings.is_labeling(labeling, labeling.size) and 0 <= liquid < labeling.size {
      labeling.has(liquid)
    }
  } by {
    labelings.uses_every_liquid(labeling, liquid)
  }

  if @of_liquid(liquid) is [only] { @cross_out(:last_bottle(only), edit steps) }
}

// Crosses out all that follows from the tubes, starting with the newest, and returns the steps.
pub fn Grid.deduce(edit self, table: Table, tubes: [Tube]) -> List<Step> {
  claim @is_within(old self)
  claim every labeling: List<Int> {
    if fits(table, tubes, labeling) and (old self).allows(labeling) {
      @allows(labeling) and are_true(result, labeling)
    }
  }

  // It ends at the largest stable grid, so the order in which the tubes arrive can't matter.
  claim every labeling: List<Int> {
    if labelings.is_labeling(labeling, table.size()) and @allows(labeling) {
      @is_stable(table, tubes)
    }
  }

  claim @keeps_stable_parts(old self, table, tubes)

  prove every labeling: List<Int> {
    every liquid in 0..table.size() {
      if labelings.is_labeling(labeling, table.size()) { labeling.has(liquid) }
    }
  } by {
    labelings.uses_every_liquid(labeling, liquid)
  }

  // A round that adds no step has tried every reason on the same grid, so that grid is stable.
  var steps = List<Step>()
  loop {
    invariant @is_within(old self) and @keeps_stable_parts(old self, table, tubes)

    steps_before = steps.size
    for at, tube in reverse tubes {
      invariant @is_within(old self) and @keeps_stable_parts(old self, table, tubes)
      invariant steps.size >= steps_before
      invariant steps.size > steps_before
        or every used in tubes[at..] { @survives_tube(table, used) }

      @use_tube(table, tube, edit steps)
    }

    for bottle in 0..table.size() {
      invariant @is_within(old self) and @keeps_stable_parts(old self, table, tubes)
      invariant steps.size >= steps_before
      invariant steps.size > steps_before or every used in tubes { @survives_tube(table, used) }
      invariant steps.size > steps_before
        or every used in 0..bottle { @survives_bottle(used) or @of_bottle(used).is_empty() }

      @use_last_liquid(bottle, edit steps)
    }

    for liquid in 0..table.size() {
      invariant @is_within(old self) and @keeps_stable_parts(old self, table, tubes)
      invariant steps.size >= steps_before
      invariant steps.size > steps_before or every used in tubes { @survives_tube(table, used) }
      invariant steps.size > steps_before
        or every used in 0..table.size() { @survives_bottle(used) or @of_bottle(used).is_empty() }
      invariant steps.size > steps_before
        or every used in 0..liquid { @survives_liquid(used) or @of_liquid(used).is_empty() }

      @use_last_bottle(liquid, edit steps)
    }

    if steps.size == steps_before { return steps }
  }
}

// Deduction can go no further: no tube, bottle or liquid gives a reason to cross a cell out.
pub spec fn Grid.is_stable(self, table: Table, tubes: [Tube]) -> Bool {
  every tube in tubes { @survives_tube(table, tube) }
    and every bottle in 0..table.size() { @survives_bottle(bottle) }
    and every liquid in 0..table.size() { @survives_liquid(liquid) }
}

// Each stable grid within `start` is still within this one.
pub spec fn Grid.keeps_stable_parts(self, start: Grid, table: Table, tubes: [Tube]) -> Bool {
  every core: Grid {
    if core.is_stable(table, tubes) and core.is_within(start) { core.is_within(self) }
  }
}

spec fn Grid.survives_tube(self, table: Table, tube: Tube) -> Bool {
  opaque
  every cell in @open {
    any pair: Pair {
      @could_mix(table, tube, pair)
        and not cell.clashes_with(tube.first, pair.0)
        and not cell.clashes_with(tube.second, pair.1)
    }
  }
}

spec fn Grid.survives_bottle(self, bottle: Int) -> Bool {
  opaque
  every cell in @open {
    any other in @open {
      other.bottle == bottle and not cell.clashes_with(bottle, other.liquid)
    }
  }
}

spec fn Grid.survives_liquid(self, liquid: Int) -> Bool {
  opaque
  every cell in @open {
    any other in @open {
      other.liquid == liquid and not cell.clashes_with(other.bottle, liquid)
    }
  }
}

// A labeling has a cell for each bottle, so a grid of that size has no room for another.
pub proof fn one_cell_each(grid: Grid, labeling: [Int]) {
  require grid.allows(labeling), grid.open.size == labeling.size
  claim grid.has_only(labeling)

  bottles = range_list(0, labeling.size)
  cells = grid.open.map(cell => (cell.bottle, cell.liquid))
  pigeonhole(bottles, bottle => (bottle, labeling.get(bottle) else 0), cells)
}

pub proof fn one_liquid_left(grid: Grid, labeling: [Int], bottle: Int) {
  require grid.allows(labeling), grid.has_only(labeling), 0 <= bottle < labeling.size
  claim grid.of_bottle(bottle) == [Cell { bottle, liquid: labeling[bottle] }]

  left = grid.of_bottle(bottle)
  prove if left.size > 1 { left[0] != left[1] }
}
