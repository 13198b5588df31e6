import random
import ./rules/land { Spot }
import ./rules/players { play_through }
import ./rules/sample_games { Season, well_grown_game }

// Each arrow goes its own way, to a known spot, and some lead from any known spot to any other.
fn expect_arrows_link_known_spots(game: Game) {
  (spots, known) = (game.land.spots, known_spots(game.fig.roots, game.land))
  var steps = List<(Size, Size)>()
  for (from, arrow), to in arrow_steps(game) {
    expect known.has(to) and match arrow {
      :left => spots[to].x < spots[from].x
      :right => spots[to].x > spots[from].x
      :up => spots[to].y < spots[from].y
      :down => spots[to].y > spots[from].y
    }

    if known.has(from) { steps.push((from, to)) }
  }

  // Each spot can be got to from the trunk, and has a way back to it.
  for links in [steps, steps.map(((from, to)) => (to, from))] {
    var visited = Set<Size>(), waiting: List<Size> = [0]
    while waiting.pop() is some(spot) {
      if visited.add(spot) {
        waiting.extend(links.filter(link => link.0 == spot).map(link => link.1))
      }
    }

    expect visited == known
  }
}

test "the arrows get to every known spot, and to no hidden one" {
  expect_arrows_link_known_spots(play_through(:patient, each(1..=6), last_season: each(0, 9)).0)
}

test "on any land and in any season, the arrows link the known spots" (seed: Int, season: Season) {
  expect_arrows_link_known_spots(well_grown_game(seed, season))
}

// A small grid gives many spots that are level, or on a diagonal, or equally near.
test "the arrows link spots that are scattered anyhow" (seed: Int) {
  var rng = random.new(seed)
  side = rng.between(3, 30)
  cells = rng.sample(List.filled_by(side * side, cell => cell), rng.between(1, 2 * side))
  spots = cells.map(cell => Spot { x: F64(cell % side), y: F64(cell / side), ground: :soil })
  expect_arrows_link_known_spots(Game(Land { spots }))
}

test "an arrow keeps its best step, unless a spot would be left out" {
  (seed, expected) = each((2, 0), (1077, 1))
  (game, _) = play_through(:patient, seed, last_season: 0)
  known = known_spots(game.fig.roots, game.land).keys()
  shortened =
    arrow_steps(game).count(((from, arrow), to) => best_step(from, arrow, known, game.land) != to)
  expect shortened == expected
}
