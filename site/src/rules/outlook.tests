import random
import ./game { Move }
import ./land { Land }
import ./players { Player, play_through, whim }
import ./routes { known_spots }
import ./sample_games { Season, left_alone, root_at, starving_game, unruly_game }

// Both count from 1, as the page does.
fn season_at(year: Size, part: Size) -> Size { 4 * (year - 1) + part - 1 }

fn figures(game: Game, season: Size) -> List<Int> {
  ledger = outlook_of(game).seasons[season]
  [ledger.water, ledger.thirst, ledger.leaves, ledger.sugar, ledger.starved]
}

test "a new fig dies at the end of year 4, or a season sooner if its tips rest" {
  game = left_alone(0)
  expect outlook_of(game).verdict == :dies(season_at(4, 4)) and outlook_of(game).seasons.size == 16
  expect figures(game, 0) == [13, 12, 13, 19, 0]
  expect figures(game, season_at(2, 4)) == [0, 26, 8, 83, 0]
  expect outlook_of(left_alone(0, then: [:rest_unguided])).verdict == :dies(season_at(4, 3))
}

test "after ten seasons, the outlook has what happened and what's to come" {
  game = left_alone(10)
  expect outlook_of(game).verdict == :dies(season_at(6, 3))
  expect figures(game, season_at(2, 4)) == [2, 32, 13, 56, 0]
  expect figures(game, season_at(4, 4)) == [2, 21, 5, 122, 0]
  expect figures(left_alone(16), season_at(4, 4)) == [2, 21, 5, 122, 0]
}

test "thickening a root in the pool saves the fig, and abandoning the long root dooms it again" {
  var (game, _) = play_through(:patient, 2, last_season: 11)
  expect game.fig.sugar == 51 and game.curtain() == 2
  expect outlook_of(game).verdict == :dies(season_at(6, 3))
  expect game.play(:thicken(root_at(game, 143)))
  expect outlook_of(game).verdict == :lives(3, 5) and figures(game, 23) == [9, 17, 5, 126, 0]

  // The last season ended before the thickening was paid for.
  expect outlook_of(game).seasons[10].sugar == 51
  expect game.play(:abandon(root_at(game, 43)))
  expect outlook_of(game).verdict == :dies(season_at(6, 3))
}

test "the last season can kill the fig, and four leaves are enough to outlive it" {
  expect outlook_of(play_through(:shallow, 2, last_season: 23).0).verdict == :dies(23)
  expect outlook_of(play_through(:patient, 18, last_season: 23).0).verdict is :lives(_, 4)
}

test "played as the outlook assumes, every figure comes true" (
  player: Player,
  seed: Int,
  last: Season,
) {
  var game = unruly_game(player, seed, last)
  start = copy game.season()
  outlook = outlook_of(game)
  expect outlook.seasons[..start] == game.history

  var leaves = List<Int>()
  for season in start..24 {
    if season > start { _ = game.play(:rest_unguided) }
    expect outlook_of(game).seasons == outlook.seasons
    expect game.play(:pass_season)
    foretold = outlook.seasons[season]
    expect game.history.last() == foretold
    expect (foretold.leaves, foretold.sugar) == (game.fig.leaves, game.fig.sugar)
    leaves.push(game.fig.leaves)
    if game.fig.leaves < 4 {
      expect outlook.verdict == :dies(season) and outlook.seasons.size == season + 1
      return
    }
  }

  in_pool = game.land.spots_of(:pool).count(spot => game.fig.roots.fills(spot))
  expect outlook.verdict is :lives(curtain, fewest)
    and curtain == in_pool
    and leaves.min() == fewest
}

// Plays a season at a time until a root fills the goal or the game is over. Gives the wait, and
// the first thing that went wrong on the way, if anything did.
fn plain_wait(nudged: Game, goal: Size) -> (Wait, Wait?) {
  var game = nudged, reasons = List<Wait>()
  for count in 1..=24 {
    if count > 1 { _ = game.play(:rest_unguided) }
    root = game.fig.tips.first_where(tip => tip.course.last() == goal)?.root
    expect game.play(:pass_season)
    if game.fig.roots.ending_at(goal) is not none { return (:seasons(count), reasons.first()) }
    if root is some(at) and not game.fig.roots.all[at].is_living { reasons.push(:root_starves) }
    if game.fig.leaves < 4 { reasons.push(:fig_dies) }
    if game.history.size == 24 { reasons.push(:game_ends) }
    if game.is_over() { break }
  }

  (reasons[0], reasons[0])
}

// Tries a nudge toward every seventh spot that a click could send one to, and gives the plain
// answers.
fn compare_waits(game: Game, first_goal: Size) -> List<(Wait, Wait?)> {
  var answers = List<(Wait, Wait?)>()
  for goal in first_goal..game.land.spots.size by 7 {
    if game.has_subject(:call_off(goal)) { continue }
    nudged = game.after(:reach(goal)) else continue
    plain = plain_wait(nudged, goal)
    expect wait_for(nudged, goal) == plain.0
    answers.push(plain)
  }

  answers
}

test "a nudge's wait is what playing it out gives" (player: Player, seed: Int, season: Season) {
  _ = compare_waits(unruly_game(player, seed, season), seed.floor_mod(7))
}

test "long waits, and each reason for never getting there, are what playing a nudge out gives" {
  answers = List
    .filled_by(72, seed => unruly_game(:patient, seed, seed % 24))
    .flat_map(game => compare_waits(game, 0))
  for reason in [Wait.root_starves, :fig_dies, :game_ends] { expect answers.has((reason, reason)) }
  expect answers.any(((wait, _)) => wait is :seasons(count) and count > 4)
}

test "a goal that another root fills has a wait, though the root that was sent starves" {
  // The nudge to spot 12 goes by way of spot 11.
  var game = starving_game()
  expect game.play(:reach(12)) and game.play(:nudge(root_at(game, 32), 11))
  expect plain_wait(game, 11) == (:seasons(2), :root_starves) and wait_for(game, 11) == :seasons(2)
}

// The same game, with its hidden rock either sealed off, or full of water and short cuts.
fn with_other_rock(game: Game, is_sealed: Bool) -> Game {
  known = known_spots(game.fig.roots, game.land)
  var land = Land { spots: game.land.spots }, last_hidden: Size? = none
  for at in 0..land.spots.size {
    if is_sealed {
      land.spots[at].cracks.retain(crack => known.has(at) and known.has(crack.to))
    }

    if is_sealed or known.has(at) { continue }
    land.spots[at].ground = :pocket
    land.spots[at].seep = 100
    if last_hidden is some(other) { land.join(at, other) }
    last_hidden = at
  }

  expect known_spots(game.fig.roots, land) == known
  Game { ..game, land: Frozen.of(land) }
}

test "hidden rock changes no outlook, promise or wait" (
  player: Player,
  seed: Int,
  season: Season,
  is_sealed: Bool,
) {
  game = unruly_game(player, seed, season)
  twin = with_other_rock(game, is_sealed)
  outlook = outlook_of(game)
  expect outlook_of(twin) == outlook

  // A nudge to the edge of what's known is the likeliest to give something away.
  known = known_spots(game.fig.roots, game.land)
  edge = known.keys().filter(at => game.land.spots[at].cracks.any(crack => not known.has(crack.to)))
  var rng = random.new(seed)
  for move in rng.sample(edge, 3).map(goal => Move.reach(goal))
      + List.filled_by(3, _ => whim(game, edit rng)) {
    expect changed_verdict(twin, move, outlook.verdict)
      == changed_verdict(game, move, outlook.verdict)
    (some(after), some(twin_after)) = (game.after(move), twin.after(move)) else continue
    expect outlook_of(twin_after) == outlook_of(after)
    if move is :reach(goal) | :nudge(_, goal) {
      expect wait_for(twin_after, goal) == wait_for(after, goal)
    }
  }
}

test "hidden rock does change the game if the unguided tips are left to wander" {
  var (game, _) = play_through(:patient, 2, last_season: 7)
  var twin = with_other_rock(game, false)
  for _ in 0..6 { expect game.play(:pass_season) and twin.play(:pass_season) }
  expect game.history != twin.history
}
