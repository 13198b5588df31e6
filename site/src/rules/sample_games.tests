// Games on real mazes, which the tests of the rules and of the page share.
import random { Rng }
import ./game { Game, Move }
import ./karst { carve }
import ./players { Player, choose_moves, play_through, whim }

pub type Season = Size where it < 24

pub fn root_at(game: Game, spot: Size) -> Size {
  game.fig.roots.ending_at(spot) else panic("no root ends there")
}

// A game on the first land, after some seasons with no move and then some moves.
pub fn left_alone(seasons: Size, then: List<Move> = []) -> Game {
  var game = Game(carve(2))
  for move in List.filled(seasons, Move.pass_season) + then { expect game.play(move) }
  game
}

// The first land is left alone until its first drought, and then the long root at spot 13 is
// thickened. The third thickening leaves 4 sugar, so six stretches will starve this season.
pub fn starving_moves(thickenings: Size = 3) -> List<Move> {
  thicken = Move.thicken(root_at(left_alone(7), 13))
  List.filled(7, Move.pass_season) + List.filled(thickenings, thicken)
}

pub fn starving_game(thickenings: Size = 3) -> Game {
  left_alone(0, then: starving_moves(thickenings: thickenings))
}

// An idle game with one late nudge, so that the fig withers with an unguided tip still on it.
pub fn wither_with_a_tip() -> (Game, List<Move>) {
  moves = List.filled(22, Move.pass_season) + [:reach(11), :pass_season]
  game = left_alone(0, then: moves)
  expect not game.fig.is_alive() and game.has_subject(:rest_unguided)
  (game, moves)
}

// A player's game with up to four whims a season, which leave it short of sugar and with nudges
// under way. It stops in the middle of the given season, or of the fig's last.
pub fn unruly_game(player: Player, seed: Int, season: Size) -> Game {
  var game = Game(carve(seed)), rng = random.new(seed)
  loop {
    for move in choose_moves(player, game) { _ = game.play(move) }
    play_whims(edit game, rng.below(5), edit rng)
    next = game.after(:pass_season) else panic("the game isn't over")
    if game.season() == season or next.is_over() { return game }
    game = next
  }
}

// The patient player's game, with whims in only its latest season. It gets to the cave far more
// often than an unruly one does, and can still have dead roots.
pub fn well_grown_game(seed: Int, season: Season) -> Game {
  var (game, _) = play_through(:patient, seed, last_season: season)
  var rng = random.new(seed)
  play_whims(edit game, 4, edit rng)
  _ = game.play(:pass_season)
  game
}

fn play_whims(edit game: Game, count: Size, edit rng: Rng) {
  for _ in 0..count { _ = game.play(whim(game, edit rng)) }
}
