import ./land { Dampness, Ground, Spot }
import ./samples { well, well_roots }

fn switch_off(land: Land, weather: Weather) -> Conditions {
  Conditions { land, weather, keeps_out_of_rock: false }
}

fn switch_on(land: Land, weather: Weather) -> Conditions {
  Conditions { land, weather, keeps_out_of_rock: true }
}

// Grows tips in the well for a season, and gives the spots that they filled and the cost.
fn season(
  take tips: List<Tip>,
  last_root: Size,
  sugar: Int,
  weather: Weather,
) -> (List<Size>, Int) {
  var roots = well_roots(last_root)
  spent = grow(edit tips, edit roots, sugar, switch_off(well(), weather))
  (roots.all[last_root + 1..].map(root => root.spot), spent)
}

test "an unguided tip goes for the topsoil in the rain, and dives in the dry season" {
  expect season([Tip { root: 0 }], 0, 99, :rain) == ([1], 2)
  expect season([Tip { root: 0 }], 0, 99, :dry) == ([3], 2)
}

test "an unguided tip passes over a crack that's already filled" {
  expect season([Tip { root: 0 }], 1, 99, :rain) == ([2], 2)
}

test "a guided tip follows its course two cracks a season, as far as the sugar goes" {
  diver = Tip { root: 0, course: [3, 4, 5] }
  expect season([diver], 0, 99, :rain) == ([3, 4], 7)
  expect season([diver], 0, 7, :rain) == ([3, 4], 7)
  expect season([diver], 0, 6, :rain) == ([3], 2)
  expect season([diver], 0, 1, :rain) == ([], 0)
}

test "a guided tip stops at its goal for the season" {
  expect season([Tip { root: 0, course: [3] }], 0, 99, :rain) == ([3], 2)
}

test "every unguided tip is served, down to the last of the sugar" {
  tips = List.filled(3, Tip { root: 0 })
  expect season(tips, 0, 6, :rain) == ([1, 2, 3], 6)
  expect season(tips, 0, 5, :rain) == ([1, 2], 4)
}

test "a tip that can't pay for the rock doesn't hold up one that can pay for the soil" {
  var roots = Roots(), tips: List<Tip> = [Tip { root: 1 }, Tip { root: 0 }]
  _ = roots.extend(0, Crack { to: 3, length: 50 })
  expect grow(edit tips, edit roots, 4, switch_off(well(), :rain)) == 2
  expect tips == [Tip { root: 1 }] and roots.fills(1)
}

test "of two cracks that are equally damp, a tip takes the one that it can pay for" {
  var land = well(), roots = Roots(), tips: List<Tip> = [Tip { root: 0 }]
  land.spots[1].ground = :pocket
  land.spots[2].layer = 0
  expect land.spots[1].dampness(:rain) == land.spots[2].dampness(:rain)
  expect grow(edit tips, edit roots, 4, switch_off(land, :rain)) == 2 and roots.fills(2)
}

test "guided tips are fed first" {
  expect season([Tip { root: 0 }, Tip { root: 0, course: [3] }], 0, 2, :rain) == ([3], 2)
}

test "tips that share a course pay for it once, and become one" {
  var roots = Roots(), tips = List.filled(2, Tip { root: 0, course: [3, 4] })
  expect grow(edit tips, edit roots, 99, switch_off(well(), :rain)) == 7
  expect tips == [Tip { root: 2 }]
}

test "a tip at a dead end stops being a tip" {
  var roots = well_roots(6), tips: List<Tip> = [Tip { root: 6 }]
  expect grow(edit tips, edit roots, 99, switch_off(well(), :rain)) == 5
  expect tips.is_empty()
}

// Where a tip on the trunk grows in one season, if it does.
fn crack_taken(land: Land, sugar: Int, weather: Weather, is_on: Bool) -> Size? {
  var roots = Roots(), tips: List<Tip> = [Tip { root: 0 }]
  _ = grow(edit tips, edit roots, sugar, Conditions { land, weather, keeps_out_of_rock: is_on })
  roots.all.get(1)?.spot
}

test "a tip that's kept out of rock waits beside damper rock, but takes soil that's as damp" {
  var land = well()
  land.spots[1].ground = each(Ground.rock, :pocket)
  expect crack_taken(land, 99, :rain, false) == 1 and crack_taken(land, 99, :rain, true) is none
  land.spots[2].layer = 0
  expect crack_taken(land, 99, :rain, false) == 2 and crack_taken(land, 99, :rain, true) == 2
}

type Layer = Size where it < 10

test "on any ground, the switch only stops a tip that would enter rock, and never turns one" (
  beside: List<(Ground, Layer, Dampness)>,
  sugar: u8,
  weather: Weather,
) {
  var land = Land { spots: [Spot { x: 0.0, y: 0.0, ground: :soil }] }
  for (ground, layer, seep) in beside {
    spot = land.add(Spot { x: 0.0, y: 50.0, ground, layer, seep })
    land.join(0, spot)
  }

  free = crack_taken(land, sugar, weather, false)
  is_rock = free is some(spot) and land.spots[spot].ground is :rock | :pocket
  expect crack_taken(land, sugar, weather, true) == if is_rock { none } else { free }
}

test "a tip that's kept out of rock, with only rock beside it, spends nothing and is still a tip" {
  var land = well(), roots = well_roots(3), tips: List<Tip> = [Tip { root: 3 }]
  land.spots[4].ground = each(Ground.rock, :pocket)
  expect grow(edit tips, edit roots, 99, switch_on(land, :rain)) == 0
  expect tips == [Tip { root: 3 }] and roots == well_roots(3)
}

test "a tip that's kept out of rock still enters the cave's roof, its air and the pool" {
  last = each(4, 5, 6)
  var roots = well_roots(last), tips: List<Tip> = [Tip { root: last }]
  _ = grow(edit tips, edit roots, 99, switch_on(well(), :rain))
  expect roots.fills(last + 1)
}
