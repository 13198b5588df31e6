import ./samples { well, well_roots }

test "a route lists the spots to grow through, and what they'll cost" {
  expect find_route([0], 5, Roots(), well()) == Route { root: 0, course: [3, 4, 5], cost: 10 }
}

test "it never runs through a living root, or ends on one" {
  expect find_route([1], 4, well_roots(3), well()) is none
  expect find_route([0], 3, well_roots(3), well()) is none
  expect find_route([0, 1, 2, 3], 4, well_roots(3), well())?.root == 3
}

test "it goes round by the soil when that's cheaper than the rock" {
  var land = well()
  for (a, b) in [(1, 4), (4, 2), (1, 3), (3, 2)] { land.join(a, b) }
  expect find_route([1], 2, well_roots(1), land)?.course == [3, 2]
}

test "rock that no root has been near is hidden, and no route crosses it" {
  var land = well()
  land.spots[5].ground = :rock
  land.spots[6].ground = :rock
  expect known_spots(Roots(), land).has(4) and not known_spots(Roots(), land).has(5)
  expect find_route([0], 5, Roots(), land) is none
  expect find_route([3], 5, well_roots(3), land) is not none
  expect find_route([3], 6, well_roots(3), land) is none
}
