import random
import ./picture/brush { mix, point }
import ./picture/strands { width_of }
import ./rules/karst { pool_y }
import ./rules/players { play_through }
import ./rules/sample_games { Season, left_alone, well_grown_game }

test "the pointer can get to every known spot, and to no hidden one" {
  (game, _) = play_through(:patient, each(1..=6), last_season: each(0, 9))
  known = known_spots(game.fig.roots, game.land)
  for at, spot in game.land.spots {
    expect (spot_near(game, place_of(spot)) == at) == known.has(at)
  }
}

// A disk of a living root as it's drawn, outline and all, and the spot where its stretch ends.
data Slice { spot: Size, center: Point, radius: F64 }

fn slices_of(game: Game) -> List<Slice> {
  (roots, strands) = (game.fig.roots.all, strands_of(game))
  var slices = List<Slice>()
  for at in game.fig.roots.living() {
    (path, width) = (strands[at].path(), width_of(roots[at].girth))
    first = min(width_of(roots[roots[at].parent].girth), 1.6 * width)
    last = if strands[at].to.y > pool_y { 1.7 } else { width }
    for step in 0..=120 {
      center = path[step / 10].mix(path[step.ceil_div(10)], F64(step % 10) / 10.0)
      radius = 1.0 + mix(first, last, F64(step) / 120.0) / 2.0
      slices.push(Slice { spot: roots[at].spot, center, radius })
    }
  }

  slices
}

fn distance(game: Game, spot: Size, place: Point) -> F64 {
  game.land.spots[spot].distance_to(place.x, place.y)
}

test "a point on a living root means a stretch that's drawn there, or a spot that it's right on" (
  seed: Int,
  season: Season,
) {
  game = well_grown_game(seed, season)
  slices = slices_of(game)
  var rng = random.new(seed)
  for slice in rng.sample(slices, 60) {
    angle = 6.3 * rng.float()
    place =
      slice.center + point(angle.cos(), angle.sin()) * (0.95 * slice.radius * rng.float().sqrt())
    spot = spot_near(game, place) else panic("a root didn't answer")
    expect distance(game, spot, place) <= 5.0
      or slices.any(
        other => other.spot == spot and (other.center - place).length() < other.radius + 0.2
      )
  }
}

test "a point on no root means the nearest known spot or living root, if one is near" (
  seed: Int,
  season: Season,
) {
  game = well_grown_game(seed, season)
  known = known_spots(game.fig.roots, game.land)
  slices = slices_of(game)
  var rng = random.new(seed)
  for _ in 0..30 {
    place = point(mix(-400.0, 400.0, rng.float()), mix(200.0, 1000.0, rng.float()))
    if slices.any(slice => (slice.center - place).length() < slice.radius + 0.2) { continue }
    var gaps = slices.map(slice => (slice.spot, (slice.center - place).length()))
    for spot in known { gaps.push((spot, distance(game, spot, place))) }

    // The slices are up to a pixel or so apart, so a gap can be a little too long.
    least = gaps.map(gap => gap.1).min() else panic("the trunk is known")
    match spot_near(game, place) {
      some(found) =>
        expect gaps.any(((spot, gap)) => spot == found and gap < min(least, 36.0) + 0.2)
      none => expect least > 36.0
    }
  }
}

test "a click within a pixel or two of a known spot means it, even where roots meet" (
  seed: Int,
  season: Season,
) {
  game = well_grown_game(seed, season)
  var rng = random.new(seed)
  for spot in known_spots(game.fig.roots, game.land) {
    slip = point(mix(-2.0, 2.0, rng.float()), mix(-2.0, 2.0, rng.float()))
    expect spot_near(game, place_of(game.land.spots[spot]) + slip) == spot
  }
}

test "a click on the trunk, above where its roots begin, means the trunk" {
  expect spot_near(left_alone(0), point(each(-3.0, 0.0, 3.0), each(215.0, 226.5, 238.0))) == 0
}
