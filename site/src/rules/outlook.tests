import ./game { Move }
import ./karst { carve }
import ./players { Player, play_through }

// A game on the first land, after some seasons with no move and then some moves.
pub fn left_alone(seasons: Size, then: List<Move> = []) -> Game {
  var game = Game(carve(2))
  for move in List.filled(seasons, Move.pass_season) + then { expect game.play(move) }
  game
}

pub fn root_at(game: Game, spot: Size) -> Size {
  game.fig.roots.ending_at(spot) else panic("no root ends there")
}

// Both count from 1, as the page does.
fn season_at(year: Size, part: Size) -> Size { 4 * (year - 1) + part - 1 }

fn figures(game: Game, season: Size) -> List<Int> {
  ledger = outlook_of(game).seasons[season]
  [ledger.water, ledger.thirst, ledger.leaves, ledger.sugar, ledger.starved]
}

test "a new fig dies at the end of year 4, or a season sooner if its tips rest" {
  game = left_alone(0)
  expect outlook_of(game).verdict == :dies(season_at(4, 4)) and outlook_of(game).seasons.size == 16
  expect figures(game, 0) == [13, 12, 13, 19, 0]
  expect figures(game, season_at(2, 4)) == [0, 26, 8, 83, 0]
  expect outlook_of(left_alone(0, then: [:rest_unguided])).verdict == :dies(season_at(4, 3))
}

test "after ten seasons, the outlook has what happened and what's to come" {
  game = left_alone(10)
  expect outlook_of(game).verdict == :dies(season_at(6, 3))
  expect figures(game, season_at(2, 4)) == [2, 32, 13, 56, 0]
  expect figures(game, season_at(4, 4)) == [2, 21, 5, 122, 0]
  expect figures(left_alone(16), season_at(4, 4)) == [2, 21, 5, 122, 0]
}

test "thickening a root in the pool saves the fig, and abandoning the long root dooms it again" {
  var (game, _) = play_through(:patient, 2, last_season: 11)
  expect game.fig.sugar == 51 and game.curtain() == 2
  expect outlook_of(game).verdict == :dies(season_at(6, 3))
  expect game.play(:thicken(root_at(game, 143)))
  expect outlook_of(game).verdict == :lives(3, 5) and figures(game, 23) == [9, 17, 5, 126, 0]

  // The last season ended before the thickening was paid for.
  expect outlook_of(game).seasons[10].sugar == 51
  expect game.play(:abandon(root_at(game, 43)))
  expect outlook_of(game).verdict == :dies(season_at(6, 3))
}

test "the last season can kill the fig, and four leaves are enough to outlive it" {
  expect outlook_of(play_through(:shallow, 2, last_season: 23).0).verdict == :dies(23)
  expect outlook_of(play_through(:patient, 18, last_season: 23).0).verdict is :lives(_, 4)
}

type Season = Size where it < 24

test "played as the outlook assumes, every figure comes true" (
  player: Player,
  seed: Int,
  start: Season,
) {
  var (game, _) = play_through(player, seed, last_season: start)
  if game.is_over() { return }
  outlook = outlook_of(game)
  expect outlook.seasons[..start] == game.history

  var leaves = List<Int>()
  for season in start..24 {
    if season > start { _ = game.play(:rest_unguided) }
    expect outlook_of(game).seasons == outlook.seasons
    expect game.play(:pass_season)
    foretold = outlook.seasons[season]
    expect game.history.last() == foretold
    expect (foretold.leaves, foretold.sugar) == (game.fig.leaves, game.fig.sugar)
    leaves.push(game.fig.leaves)
    if game.fig.leaves < 4 {
      expect outlook.verdict == :dies(season) and outlook.seasons.size == season + 1
      return
    }
  }

  in_pool = game.land.spots_of(:pool).count(spot => game.fig.roots.fills(spot))
  expect outlook.verdict is :lives(curtain, fewest)
    and curtain == in_pool
    and leaves.min() == fewest
}
