import ./calendar { Weather }

test "a seed always carves the same land, and another seed a different one" {
  expect carve(1) == carve(1)
  expect carve(1) != carve(2)
}

test "every spot can be reached from the trunk, and the cave takes 12 or 13 cracks" (seed: Int) {
  land = carve(seed)
  steps = land.spread([trunk_spot], 100)
  expect steps.size == land.spots.size
  expect land.spots_of(:roof).filter_map(at => steps.get(at)).min() is some(12 | 13)
}

test "cracks run both ways, and just two lead into the cave" {
  land = carve(each(0..10))
  for at, spot in land.spots {
    expect spot.cracks.all(crack => land.crack_between(crack.to, at)?.length == crack.length)
  }

  from_roof = land.spots_of(:roof).flat_map(at => land.spots[at].cracks)
  expect from_roof.count(crack => land.spots[crack.to].ground == :rock) == 2
}

test "the rock is damper beside the cave than far from any water" {
  land = carve(each(0..10))
  steps = land.spread(land.spots_of(:roof) + land.spots_of(:pocket), 6)
  for at in land.spots_of(:rock) {
    if steps.get(at) == 1 { expect land.spots[at].dampness(:drought) > 50 }
    if not steps.has(at) { expect land.spots[at].dampness(:drought) == 0 }
  }
}

// So the price of the ground never decides where a tip goes in a real game.
test "cracks that are equally damp from one spot cost the same" (seed: Int, weather: Weather) {
  land = carve(seed)
  for spot in land.spots {
    ends = spot.cracks.map(crack => land.spots[crack.to])
    for a in ends {
      expect ends.all(
        b => a.dampness(weather) != b.dampness(weather) or a.ground.toll == b.ground.toll
      )
    }
  }
}
