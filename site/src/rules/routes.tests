import ./land { Spot }
import ./players { play_through }
import ./sample_games { Season }
import ./samples { well, well_roots }

test "a route lists the spots to grow through, and what they'll cost" {
  expect find_route([0], 5, Roots(), well()) == Route { root: 0, course: [3, 4, 5], cost: 10 }
}

test "a route never runs through a living root, or ends on one" {
  expect find_route([1], 4, well_roots(3), well()) is none
  expect find_route([0], 3, well_roots(3), well()) is none
  expect find_route([0, 1, 2, 3], 4, well_roots(3), well())?.root == 3
}

test "a route goes round by the soil when that's cheaper than the rock" {
  var land = well()
  for (a, b) in [(1, 4), (4, 2), (1, 3), (3, 2)] { land.join(a, b) }
  expect find_route([1], 2, well_roots(1), land)?.course == [3, 2]
}

test "a tie between courses is always settled the same way, since a saved game has only the goal" {
  // From spot 1 to spot 4, the two ways round a square cost the same.
  var land = Land { spots: List.filled(5, Spot { x: 0.0, y: 0.0, ground: :soil }) }
  for (a, b) in [(0, 1), (1, 2), (1, 3), (2, 4), (3, 4)] { land.join(a, b) }
  expect find_route([0], 4, Roots(), land)?.course == [1, 2, 4]
}

test "rock that no root has been near is hidden, and no route crosses it" {
  var land = well()
  land.spots[5].ground = :rock
  land.spots[6].ground = :rock
  expect known_spots(Roots(), land).has(4) and not known_spots(Roots(), land).has(5)
  expect find_route([0], 5, Roots(), land) is none
  expect find_route([3], 5, well_roots(3), land) is not none
  expect find_route([3], 6, well_roots(3), land) is none
}

// What a player can see, worked out one spot at a time.
fn is_known(at: Size, roots: Roots, land: Land) -> Bool {
  near = [at] + land.spots[at].cracks.map(crack => crack.to)
  felt = near + near.flat_map(spot => land.spots[spot].cracks.map(crack => crack.to))
  near.any(spot => land.spots[spot].ground is :soil | :air)
    or roots.all.any(root => felt.has(root.spot))
}

// The least that it costs to get to each open spot, by lowering the costs until none will go lower.
fn least_costs(starts: [Size], roots: Roots, land: Land) -> Map<Size, Int> {
  known = known_spots(roots, land)
  var costs: Map<Size, Int> = Map.of(starts, root => (roots.all[root].spot, 0))
  loop {
    before = copy costs
    for from, cost in before {
      for crack in land.spots[from].cracks {
        if not known.has(crack.to) or roots.fills(crack.to) { continue }
        costs[crack.to] =
          min(costs.get(crack.to) else 9999, cost + land.spots[crack.to].ground.toll)
      }
    }

    if costs == before { break }
  }

  costs.retain((spot, _) => not roots.fills(spot))
  costs
}

test "a root senses two cracks ahead, and the soil and the cave are in plain sight" (
  seed: Int,
  season: Season,
) {
  (game, _) = play_through(:hasty, seed, last_season: season)
  known = known_spots(game.fig.roots, game.land)
  for at in 0..game.land.spots.size {
    expect known.has(at) == is_known(at, game.fig.roots, game.land)
  }
}

test "a route is found whenever there is one, and it's a cheapest way through known, empty spots" (
  seed: Int,
  season: Season,
  pick: Size?,
) {
  var (game, _) = play_through(:patient, seed, last_season: season)
  _ = game.play(:abandon(seed.floor_mod(40)))
  (roots, land) = (game.fig.roots, game.land)
  living: List<Size> = [0] + roots.living()
  from = pick.map(number => living[number % living.size])
  costs = least_costs(if from is some(root) { [root] } else { living }, roots, land)
  for goal in 0..land.spots.size {
    found = game.route(from, goal)
    expect found?.cost == costs.get(goal)
    route = found else continue
    expect route.cost == route.course.sum(spot => land.spots[spot].ground.toll)
    way = [roots.all[route.root].spot] + route.course
    for step in 1..way.size {
      expect costs.has(way[step])
        and land.spots[way[step - 1]].cracks.any(crack => crack.to == way[step])
    }
  }
}
