// Crossing out identities as a pupil would, with no guessing.
import ./labelings { Tube, fits }
import ./reactions { Pair, Table }

// The idea that this bottle holds this liquid.
pub data Cell { bottle: Int, liquid: Int }

// The cells that haven't been crossed out.
pub type Grid { pub readonly open: List<Cell> }
  claim @open.all_distinct(cell => cell)

pub type Reason =
  | mix(Tube, List<Pair>)  // The tube's first and second bottles hold one of these pairs.
  | last_liquid(Cell)      // The bottle has no other liquid left.
  | last_bottle(Cell)      // The liquid has no other bottle left.

pub data Step { reason: Reason, crossed: List<Cell> }

pub spec fn is_true(cell: Cell, labeling: [Int]) -> Bool {
  0 <= cell.bottle < labeling.size and labeling[cell.bottle] == cell.liquid
}

// No part of the labeling has been crossed out.
pub spec fn Grid.allows(self, labeling: [Int]) -> Bool {
  every bottle in 0..labeling.size { @open.has(Cell { bottle, liquid: labeling[bottle] }) }
}

pub spec fn Grid.is_within(self, other: Grid) -> Bool {
  every cell in @open { other.open.has(cell) }
}

// Each cell is about one of `count` bottles and one of `count` liquids.
pub spec fn Grid.is_for(self, count: Int) -> Bool {
  every cell in @open { 0 <= cell.bottle < count and 0 <= cell.liquid < count }
}

spec fn Reason.holds(self, labeling: [Int]) -> Bool {
  match self {
    :mix(tube, pairs) => 0 <= tube.first < labeling.size
      and 0 <= tube.second < labeling.size
      and any pair in pairs {
        pair.0 == labeling[tube.first] and pair.1 == labeling[tube.second]
      }
    :last_liquid(cell) | :last_bottle(cell) => is_true(cell, labeling)
  }
}

pub fn Grid.new(count: Int) -> Grid {
  claim result.is_for(count)
  claim every labeling: List<Int> {
    if labelings.is_labeling(labeling, count) { result.allows(labeling) }
  }

  var open = List<Cell>()
  for bottle in 0..count {
    invariant every cell: Cell {
      if 0 <= cell.bottle < bottle and 0 <= cell.liquid < count { open.has(cell) }
    }

    invariant every cell in open { 0 <= cell.bottle < bottle and 0 <= cell.liquid < count }
    invariant open.all_distinct(cell => cell)

    for liquid in 0..count {
      invariant every cell in open { (cell.bottle, cell.liquid) < (bottle, liquid) }
      invariant open.all_distinct(cell => cell)

      open.push(Cell { bottle, liquid })
    }
  }

  Grid { open }
}

pub fn Grid.only(self, is_kept: fn(Cell) -> Bool) -> Grid { Grid { open: @open.filter(is_kept) } }

pub fn Grid.of_bottle(self, bottle: Int) -> List<Cell> {
  @open.filter(cell => cell.bottle == bottle)
}

pub fn Grid.of_liquid(self, liquid: Int) -> List<Cell> {
  @open.filter(cell => cell.liquid == liquid)
}

// One bottle can't hold two liquids, and one liquid can't be in two bottles.
pub fn Cell.clashes_with(self, bottle: Int, liquid: Int) -> Bool {
  (@bottle == bottle) != (@liquid == liquid)
}

fn Reason.rules_out(self, cell: Cell) -> Bool {
  match self {
    :mix(tube, pairs) => pairs.all(pair => {
      cell.clashes_with(tube.first, pair.0) or cell.clashes_with(tube.second, pair.1)
    })
    :last_liquid(known) | :last_bottle(known) => cell.clashes_with(known.bottle, known.liquid)
  }
}

// Records a step only if the reason crosses something out.
fn Grid.cross_out(edit self, take reason: Reason, edit steps: List<Step>) {
  claim every labeling: List<Int> {
    if labeling.all_distinct(liquid => liquid)
        and (old reason).holds(labeling)
        and (old self).allows(labeling) {
      @allows(labeling)
    }
  }

  crossed = @open.filter(cell => reason.rules_out(cell))
  if crossed.is_empty() { return }
  @open.retain(cell => not reason.rules_out(cell))
  steps.push(Step { reason, crossed })
}

spec fn lists_all(pairs: [Pair], table: Table, look: Int, firsts: [Cell], seconds: [Cell]) -> Bool {
  every first in firsts {
    every second in seconds {
      if table.could_show(first.liquid, second.liquid, look) {
        pairs.has((first.liquid, second.liquid))
      }
    }
  }
}

// The pairs of liquids that could still have made this tube.
fn Grid.pairs_for(self, table: Table, tube: Tube) -> List<Pair> {
  claim every labeling: List<Int> {
    if labelings.explains(table, labeling, tube) and @allows(labeling) {
      result.has((labeling[tube.first], labeling[tube.second]))
    }
  }

  firsts = @of_bottle(tube.first)
  seconds = @of_bottle(tube.second)
  var pairs = List<Pair>()
  for done, first in firsts {
    invariant lists_all(pairs, table, tube.look, firsts[..done], seconds)

    for at, second in seconds {
      invariant lists_all(pairs, table, tube.look, [first], seconds[..at])

      if table.could_show(first.liquid, second.liquid, tube.look) {
        pairs.push((first.liquid, second.liquid))
      }
    }
  }

  pairs
}

fn Grid.use_tube(edit self, table: Table, tube: Tube, edit steps: List<Step>) {
  claim every labeling: List<Int> {
    if labelings.is_labeling(labeling, table.size())
        and labelings.explains(table, labeling, tube)
        and (old self).allows(labeling) {
      @allows(labeling)
    }
  }

  @cross_out(:mix(tube, @pairs_for(table, tube)), edit steps)
}

fn Grid.use_last_liquid(edit self, bottle: Int, edit steps: List<Step>) {
  claim every labeling: List<Int> {
    if labelings.is_labeling(labeling, labeling.size)
        and 0 <= bottle < labeling.size
        and (old self).allows(labeling) {
      @allows(labeling)
    }
  }

  if @of_bottle(bottle) is [only] { @cross_out(:last_liquid(only), edit steps) }
}

fn Grid.use_last_bottle(edit self, liquid: Int, edit steps: List<Step>) {
  claim every labeling: List<Int> {
    if labelings.is_labeling(labeling, labeling.size)
        and 0 <= liquid < labeling.size
        and (old self).allows(labeling) {
      @allows(labeling)
    }
  }

  prove every labeling: List<Int> {
    if labelings.is_labeling(labeling, labeling.size) and 0 <= liquid < labeling.size {
      labeling.has(liquid)
    }
  } by {
    labelings.uses_every_liquid(labeling, liquid)
  }

  if @of_liquid(liquid) is [only] { @cross_out(:last_bottle(only), edit steps) }
}

// Crosses out all that follows from the tubes, starting with the newest, and returns the steps.
pub fn Grid.deduce(edit self, table: Table, tubes: [Tube]) -> List<Step> {
  claim @is_within(old self)
  claim every labeling: List<Int> {
    if fits(table, tubes, labeling) and (old self).allows(labeling) { @allows(labeling) }
  }

  var steps = List<Step>()
  loop {
    steps_before = steps.size
    for tube in reverse tubes { @use_tube(table, tube, edit steps) }
    for bottle in 0..table.size() { @use_last_liquid(bottle, edit steps) }
    for liquid in 0..table.size() { @use_last_bottle(liquid, edit steps) }
    if steps.size == steps_before { return steps }
  }
}
