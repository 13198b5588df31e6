import ./picture/brush { point }
import ./rules/players { play_through }
import ./rules/samples { well }

test "a caption gives a route's whole cost and how long it takes" {
  game = Game(well())
  expect aim_at(game, 4, none).caption() == "Grow here: 5 sugar, 1 season"
  expect aim_at(game, 6, none).caption() == "Grow here: 13 sugar, 2 seasons"
  expect describe_spot(game, 3) == "In soil, 48% damp"
}

test "the pointer and the arrow keys can each get to every known spot, and to no hidden one" {
  (game, _) = play_through(:patient, each(1..=6), last_season: each(0, 9))
  known = known_spots(game.fig.roots, game.land)
  for at, spot in game.land.spots {
    expect (spot_near(game, place_of(spot)) == at) == known.has(at)
  }

  var visited = Set<Size>(), waiting: List<Size> = [0]
  while waiting.pop() is some(spot) {
    if visited.has(spot) { continue }
    visited.add(spot)
    for heading in [point(1.0, 0.0), point(-1.0, 0.0), point(0.0, 1.0), point(0.0, -1.0)] {
      if spot_toward(game, spot, heading) is some(next) { waiting.push(next) }
    }
  }

  expect visited == known
}
