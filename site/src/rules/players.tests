// Simple players, which see no more of the rock than a person does, and moves made on a whim.
import random { Rng }
import ./game { Game, Move }
import ./karst { carve }
import ./routes { known_spots }

pub type Player = idle | shallow | hasty | patient

// Plays until the game ends or reaches `last_season`, and gives it with the moves that were made.
pub fn play_through(player: Player, seed: Int, last_season: Int = 24) -> (Game, List<Move>) {
  var game = Game(carve(seed)), moves = List<Move>()
  while not game.is_over() and game.season() < last_season {
    for move in choose_moves(player, game) + [:pass_season] {
      if game.play(move) { moves.push(move) }
    }
  }

  (game, moves)
}

pub fn choose_moves(player: Player, game: Game) -> List<Move> {
  match player {
    :idle => []
    :shallow => tend_rain_roots(game)
    :hasty => dive(game)
    :patient => if game.season() < 4 { tend_rain_roots(game) } else { dive(game) }
  }
}

fn tend_rain_roots(game: Game) -> List<Move> {
  if game.season() > 10 { return [:rest_unguided] }
  if game.season() % 2 == 0 { return [] }
  game.fig.tips.map(tip => :thicken(game.fig.roots.all[tip.root].parent))
}

fn dive(game: Game) -> List<Move> {
  var moves: List<Move> = [:rest_unguided]
  pool = game.land.spots_of(:pool)
  if pool.filter_map(spot => game.fig.roots.ending_at(spot)).min() is some(first) {
    moves.push(:thicken(first))
    if game.fig.roots.all[first].girth is :thread | :cord { return moves }
  }

  if game.fig.tips.any(tip => tip.is_guided()) and game.fig.sugar < 30 { return moves }

  if game.route(none, pool[0]) is not none or game.curtain() > 0 {
    free = pool.filter(spot => not game.has_subject(:call_off(spot)))
    if free.min_by(spot => game.route(none, spot)?.cost else 999) is some(goal) {
      moves.push(:reach(goal))
    }
  } else if most_promising_rock(game) is some(goal) {
    moves.push(:reach(goal))
  }

  moves
}

// Deep, damp and cheap rock that leads on into the unknown.
fn most_promising_rock(game: Game) -> Size? {
  known = known_spots(game.fig.roots, game.land)
  frontier = game.land.spots_of(:rock).filter(
    at => known.has(at) and game.land.spots[at].cracks.any(crack => not known.has(crack.to))
  )
  frontier.max_by(at => {
    spot = game.land.spots[at]
    12 * spot.layer + spot.dampness(game.weather()) / 8 - (game.route(none, at)?.cost else 999)
  })
}

// Any move, about roots that may be dead or missing, and spots near the roots or the tips' goals.
pub fn whim(game: Game, edit rng: Rng) -> Move {
  roots = game.fig.roots.all
  root = if rng.chance(0.5) and rng.choice(game.fig.tips) is some(tip) {
    tip.root
  } else {
    rng.below(roots.size + 1)
  }

  nearby = game.land.spread([roots[rng.below(roots.size)].spot], 3).keys()
  goals = if rng.chance(0.3) { game.fig.tips.flat_map(tip => tip.course) } else { nearby }
  goal = rng.choice(goals) else game.land.spots.size
  match rng.below(16) {
    0..=1 => :nudge(root, goal)
    2..=4 => :reach(goal)
    5 => :call_off(goal)
    6 => :abandon(root)
    7 => :rest(root)
    8 => :rest_unguided
    9..=10 => :keep_out_of_rock(rng.chance(0.5))
    else => :thicken(root)
  }
}
