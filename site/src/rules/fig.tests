import ./samples { well, well_roots }

fn fig_in_well(last_root: Size, sugar: Size, leaves: Size = 8) -> Fig {
  Fig { roots: well_roots(last_root), tips: [], sugar, leaves }
}

test "a season of storms, worked by hand" {
  // The four spots in the soil supply 5,000, 4,242, 3,652 and 3,031 drops.
  var fig = fig_in_well(3, 1)
  fig.guide(3, [4, 5])
  ledger = fig.live_season(well(), :storm)
  expect ledger == Ledger {
    water: 15,
    thirst: 8,
    made: 8,
    upkeep: 1,
    growth: 8,
    starved: 0,
    leaf_change: 7,
    leaves: 15,
    sugar: 0,
  }

  expect fig.sugar == 0 and fig.leaves == 15 and fig.roots.living() == [1, 2, 3, 4, 5]
}

test "upkeep comes before growth" {
  var fig = fig_in_well(3, 5, leaves: 20)
  fig.guide(3, [4])
  ledger = fig.live_season(well(), :drought)
  expect ledger == Ledger {
    water: 0,
    thirst: 29,
    made: 0,
    upkeep: 1,
    growth: 0,
    starved: 0,
    leaf_change: -10,
    leaves: 10,
    sugar: 4,
  }

  expect fig.sugar == 4
}

test "when upkeep can't be paid, the idlest roots starve, and no more than need to" {
  // Five threads and a rope need eight sixths of a unit, and the fig is left with one unit.
  var fig = fig_in_well(6, 4)
  expect fig.thicken(3) and fig.thicken(3)
  fig.guide(6, [7])
  ledger = fig.live_season(well(), :drought)
  expect ledger.starved == 2 and ledger.upkeep == 1 and fig.sugar == 0
  expect fig.roots.living() == [1, 2, 3, 4] and fig.tips.is_empty()
}

test "with no sugar at all, only the trunk is left" {
  var fig = fig_in_well(6, 0)
  expect fig.live_season(well(), :drought).starved == 6
  expect fig.sugar == 0 and not fig.is_alive()
}

test "thickening is paid in full, or not done at all" {
  var fig = fig_in_well(5, 8)
  expect fig.thicken(5) and fig.sugar == 5
  expect fig.price_to_thicken(5) == 6 and not fig.thicken(5)
  expect fig.thicken(4) and fig.sugar == 1
  expect fig.roots.all[1..].map(root => root.girth) == [:thread, :thread, :rope, :rope, :cord]
}

test "leaves open twelve at most, and fall by a third of what's missing" {
  expect [99, 3, 0, -1, -4, -99].map(spare => leaves_after(10, spare)) == [22, 13, 10, 9, 8, 0]
  expect leaves_after(89, 9) == 90
}

test "a fig lives with four leaves, and not with three" {
  expect fig_in_well(3, 0, leaves: 4).is_alive() and not fig_in_well(3, 0, leaves: 3).is_alive()
}
