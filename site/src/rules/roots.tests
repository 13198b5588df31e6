import ./samples { well_roots }

test "a cut kills everything beyond it, and frees its spots" {
  var roots = well_roots(7)
  roots.cut(4)
  expect roots.all.map(root => root.is_living)
    == [true, true, true, true, false, false, false, false]
  expect roots.ending_at(3) == 3 and roots.ending_at(4) is none
  expect roots.extend(3, Crack { to: 4, length: 50 }) == 8
  expect roots.ending_at(4) == 8 and not roots.is_living(5)
}

test "a cut spares younger roots on other branches" {
  var roots = well_roots(7)
  roots.cut(1)
  expect roots.living() == [2, 3, 4, 5, 6, 7]
}

test "upkeep is a sixth for each living thread, rounded up" {
  expect [0, 1, 6, 7].map(last => well_roots(last).upkeep()) == [0, 1, 1, 2]
  var roots = well_roots(7)
  roots.cut(7)
  expect roots.upkeep() == 1
  roots.thicken(3)
  expect roots.upkeep() == 2
}

test "the bottleneck is the thinnest part of the way to the trunk" {
  var roots = well_roots(5)
  expect roots.bottleneck(5) == [5, 4, 3]
  roots.thicken(3)
  expect roots.bottleneck(5) == [5, 4] and roots.bottleneck(3) == [3]
  roots.thicken(3)
  roots.thicken(3)
  expect roots.bottleneck(3).is_empty() and roots.bottleneck(trunk).is_empty()
}

test "six stretches need 1 sugar as threads, 2 as cords, 3 as ropes and 5 as pillars" {
  var roots = well_roots(6)
  for upkeep in [1, 2, 3, 5] {
    expect roots.upkeep() == upkeep
    for at in 1..=6 { roots.thicken(at) }
  }
}
