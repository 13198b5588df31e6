// Simple players, which check that the game asks for what it's about: neither the rain roots nor
// the long root is enough alone. They see no more of the rock than a person does.
import ./game { Game, Move }
import ./karst { carve }
import ./routes { known_spots }

pub type Player = idle | shallow | hasty | patient

// Plays until the game ends or reaches `last_season`, and gives it with the moves that were made.
pub fn play_through(player: Player, seed: Int, last_season: Int = 24) -> (Game, List<Move>) {
  var game = Game(carve(seed)), moves = List<Move>()
  while not game.is_over() and game.season() < last_season {
    for move in choose_moves(player, game) + [:pass_season] {
      if game.play(move) { moves.push(move) }
    }
  }

  (game, moves)
}

// An idle game with one late nudge, so that the fig withers with an unguided tip still on it.
pub fn wither_with_a_tip() -> (Game, List<Move>) {
  moves = List.filled(22, Move.pass_season) + [:reach(11), :pass_season]
  var game = Game(carve(2))
  for move in moves { expect game.play(move) }
  expect not game.fig.is_alive() and game.has_subject(:rest_unguided)
  (game, moves)
}

pub fn choose_moves(player: Player, game: Game) -> List<Move> {
  match player {
    :idle => []
    :shallow => tend_rain_roots(game)
    :hasty => dive(game)
    :patient => if game.season() < 4 { tend_rain_roots(game) } else { dive(game) }
  }
}

fn tend_rain_roots(game: Game) -> List<Move> {
  if game.season() > 10 { return [:rest_unguided] }
  if game.season() % 2 == 0 { return [] }
  game.fig.tips.map(tip => :thicken(game.fig.roots.all[tip.root].parent))
}

fn dive(game: Game) -> List<Move> {
  var moves: List<Move> = [:rest_unguided]
  pool = game.land.spots_of(:pool)
  if pool.filter_map(spot => game.fig.roots.ending_at(spot)).min() is some(first) {
    moves.push(:thicken(first))
    if game.fig.roots.all[first].girth is :thread | :cord { return moves }
  }

  if game.fig.tips.any(tip => tip.is_guided()) and game.fig.sugar < 30 { return moves }

  if game.route(none, pool[0]) is not none or game.curtain() > 0 {
    free = pool.filter(spot => not game.has_subject(:call_off(spot)))
    if free.min_by(spot => game.route(none, spot)?.cost else 999) is some(goal) {
      moves.push(:reach(goal))
    }
  } else if most_promising_rock(game) is some(goal) {
    moves.push(:reach(goal))
  }

  moves
}

// Deep, damp and cheap rock that leads on into the unknown.
fn most_promising_rock(game: Game) -> Size? {
  known = known_spots(game.fig.roots, game.land)
  frontier = game.land.spots_of(:rock).filter(
    at => known.has(at) and game.land.spots[at].cracks.any(crack => not known.has(crack.to))
  )
  frontier.max_by(at => {
    spot = game.land.spots[at]
    12 * spot.layer + spot.dampness(game.weather()) / 8 - (game.route(none, at)?.cost else 999)
  })
}

// How many of the first twelve lands the player's fig survives on.
fn survivals(player: Player) -> Int {
  List.filled_by(12, at => at + 1).count(seed => play_through(player, seed).0.fig.is_alive())
}

test "rain roots alone don't outlast the droughts" {
  expect survivals(each(Player.idle, :shallow)) == 0
}

test "the long root usually pays, and more often with rain roots to feed it" {
  expect 0 < survivals(:hasty) < survivals(:patient)
  expect survivals(:patient) >= 9
}
