// What it means to solve a puzzle. A labeling is a list that gives the liquid in each bottle.
import ./reactions { Table }

// Two bottles were mixed, and this look was seen.
pub data Tube { first: Int, second: Int, look: Int }

// Each of `count` liquids is in exactly one of `count` bottles.
pub spec fn is_labeling(labeling: [Int], count: Int) -> Bool {
  labeling.size == count
    and every liquid in labeling { 0 <= liquid < count }
    and labeling.all_distinct(liquid => liquid)
}

pub proof fn uses_every_liquid(labeling: [Int], liquid: Int) {
  require is_labeling(labeling, labeling.size), 0 <= liquid < labeling.size
  claim labeling.has(liquid)

  pigeonhole_in_range(labeling, held => held, 0, labeling.size)
}

pub spec fn explains(table: Table, labeling: [Int], tube: Tube) -> Bool {
  0 <= tube.first < labeling.size
    and 0 <= tube.second < labeling.size
    and table.could_show(labeling[tube.first], labeling[tube.second], tube.look)
}

pub spec fn fits(table: Table, tubes: [Tube], labeling: [Int]) -> Bool {
  is_labeling(labeling, table.size()) and every tube in tubes { explains(table, labeling, tube) }
}

// The same test as `fits`, for use at run time.
pub fn is_fit(table: Table, tubes: [Tube], labeling: [Int]) -> Bool {
  claim result == fits(table, tubes, labeling)

  count = table.size()
  if labeling.size != count { return false }
  for bottle, liquid in labeling {
    if not (0 <= liquid < count) or labeling[..bottle].has(liquid) { return false }
  }

  tubes.all(tube => {
    0 <= tube.first < count
      and 0 <= tube.second < count
      and table.could_show(labeling[tube.first], labeling[tube.second], tube.look)
  })
}

// Stricter than `explains`, since the table has to list this very look.
pub spec fn is_faithful(table: Table, labeling: [Int], tube: Tube) -> Bool {
  0 <= tube.first < tube.second < labeling.size
    and table.mix(labeling[tube.first], labeling[tube.second]) == tube.look
}

// The tube may be pictured, since it's faithful and its liquids aren't marked unsafe to mix.
pub spec fn is_available(table: Table, labeling: [Int], tube: Tube) -> Bool {
  is_faithful(table, labeling, tube)
    and not table.is_unsafe(labeling[tube.first], labeling[tube.second])
}

// Every test that's available, for bottles that are filled in this way.
pub fn all_tubes(table: Table, labeling: [Int]) -> List<Tube> {
  claim every tube in result { is_available(table, labeling, tube) }
  claim every tube: Tube {
    if is_available(table, labeling, tube) { result.has(tube) }
  }

  var tubes = List<Tube>()
  for second in 0..labeling.size {
    for first in 0..second {
      invariant every tube: Tube {
        if is_available(table, labeling, tube) and (tube.second, tube.first) < (second, first) {
          tubes.has(tube)
        }
      }

      if table.is_unsafe(labeling[first], labeling[second]) { continue }
      look = table.mix(labeling[first], labeling[second]) else continue
      tubes.push(Tube { first, second, look })
    }
  }

  tubes
}

// The same, with liquid 0 in bottle 0 and so on.
pub fn every_test(table: Table) -> List<Tube> {
  claim every labeling: List<Int> {
    fits(table, result, labeling) == passes_every_test(table, labeling)
  }

  in_order = List.filled_by(table.size(), liquid => Int(liquid))
  tubes = all_tubes(table, in_order)
  prove every second in 0..table.size() {
    every first in 0..second {
      if table.mix(first, second) is some(look) and not table.is_unsafe(first, second) {
        tubes.has(Tube { first, second, look })
      }
    }
  }

  tubes
}

// If each liquid n were labeled as `labeling[n]`, no available test would give that away.
pub spec fn passes_every_test(table: Table, labeling: [Int]) -> Bool {
  is_labeling(labeling, table.size()) and every second in 0..table.size() {
    every first in 0..second {
      if table.mix(first, second) is some(look) and not table.is_unsafe(first, second) {
        table.could_show(labeling[first], labeling[second], look)
      }
    }
  }
}
