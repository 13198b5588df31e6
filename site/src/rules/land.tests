import ./samples { well }

test "rain wets the top of the soil most, and the dry season leaves the bottom dampest" {
  (top, bottom) =
    (Spot { x: 0.0, y: 0.0, ground: :soil }, Spot { x: 0.0, y: 0.0, ground: :soil, layer: 2 })
  expect Weather.all.map(weather => top.dampness(weather)) == [80, 100, 50, 14, 0]
  expect Weather.all.map(weather => bottom.dampness(weather)) == [48, 68, 38, 30, 6]
}

test "the cenote and its seep outlast any weather" (weather: Weather) {
  expect Spot { x: 0.0, y: 0.0, ground: :pool }.dampness(weather) == 100
  expect Spot { x: 0.0, y: 0.0, ground: :rock, layer: 8, seep: 40 }.dampness(weather) == 40
}

test "a pocket drains in a drought, rain soaks the shallow rock, and the cave stays damp" {
  (pocket, rock) = (
    Spot { x: 0.0, y: 0.0, ground: :pocket },
    Spot { x: 0.0, y: 0.0, ground: :rock, layer: 3, seep: 18 },
  )
  expect Weather.all.map(weather => pocket.dampness(weather)) == [80, 100, 85, 60, 15]
  expect Weather.all.map(weather => rock.dampness(weather)) == [20, 40, 18, 18, 18]
  expect Weather.all.all(
    weather => well().spots[5..].map(spot => spot.dampness(weather)) == [80, 90, 100]
  )
}

test "a crack runs both ways, and the ground at each end has its toll" {
  expect well().crack_between(3, 4) == Crack { to: 4, length: 50 }
  expect well().crack_between(4, 3) == Crack { to: 3, length: 50 }
  expect well().crack_between(0, 4) is none
  expect well().toll(4) == 5 and well().toll(3) == 2
}

test "a spread counts cracks from the nearest start, and stops at its limit" {
  steps = well().spread([0, 7], 1)
  expect steps.keys().sorted() == [0, 1, 2, 3, 6, 7]
  expect steps.get(7) == 0 and steps.get(6) == 1
}

test "each ground has its toll and its yield" {
  expect Ground.all == [:soil, :rock, :pocket, :roof, :air, :pool]
  expect Ground.all.map(ground => ground.toll) == [2, 5, 5, 3, 5, 5]
  expect Ground.all.map(ground => ground.yield) == [50, 2, 140, 0, 0, 400]
}
