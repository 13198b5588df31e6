import ./fig { Ledger }
import ./land { Land, Spot }
import ./roots { Roots }

pub const blank_ledger = Ledger {
  water: 0,
  thirst: 0,
  made: 0,
  upkeep: 0,
  growth: 0,
  starved: 0,
  leaf_change: 0,
  leaves: 0,
  sugar: 0,
}

// A land that's small enough to work out by hand. Every crack is 50 long.
//
//     1 - 0 - 2    the trunk, with topsoil on each side
//         3        deep soil
//         4        limestone
//         5        the cave's roof
//         6        air
//         7        the pool
pub fn well() -> Land {
  var land = Land {
    spots: [
      Spot { x: 0.0, y: 0.0, ground: :soil },
      Spot { x: -50.0, y: 0.0, ground: :soil },
      Spot { x: 50.0, y: 0.0, ground: :soil, layer: 1 },
      Spot { x: 0.0, y: 50.0, ground: :soil, layer: 2 },
      Spot { x: 0.0, y: 100.0, ground: :rock, layer: 5, seep: 50 },
      Spot { x: 0.0, y: 150.0, ground: :roof },
      Spot { x: 0.0, y: 200.0, ground: :air },
      Spot { x: 0.0, y: 250.0, ground: :pool },
    ],
  }

  for beside in 1..=3 { land.join(0, beside) }
  for below in 4..=7 { land.join(below - 1, below) }
  land
}

// Roots in the well's spots up to `last`. Each has the same number as its spot.
pub fn well_roots(last: Size) -> Roots {
  var roots = Roots()
  for spot in 1..=last {
    parent = if spot <= 3 { 0 } else { spot - 1 }
    _ = roots.extend(parent, well().crack_between(parent, spot) else panic("the well has it"))
  }

  roots
}
