import random
import ./karst { carve }
import ./players { play_through, whim }
import ./sample_games { left_alone, wither_with_a_tip }
import ./samples { blank_ledger, well }
import ./tips { Tip }

test "a seedling has three roots with tips, and sugar to start on" {
  game = Game(carve(each(0..5)))
  expect game.fig.roots.living().size == 3 and game.fig.tips.size == 3 and game.fig.sugar == 14
}

test "a second nudge turns the tip, and a second reach adds a shoot" {
  var game = Game(well())
  expect game.play(:nudge(3, 4)) and game.play(:nudge(3, 5))
  expect game.fig.tips.map(tip => tip.course) == [[4, 5]]
  expect game.play(:reach(4))
  expect game.fig.tips.map(tip => tip.course.size) == [2, 1]
  expect game.play(:call_off(5)) and not game.play(:call_off(5))
  expect game.fig.tips.map(tip => tip.course) == [[4]]
}

test "of roots that are equally near, an unguided tip goes first, and then the trunk" {
  // Once its root is abandoned, spot 1 is one crack from the trunk and from the tip in spot 3.
  var land = well()
  land.join(1, 3)
  var game = Game(land)
  expect game.play(:abandon(1)) and game.route(none, 1)?.root == 3
  expect game.play(:nudge(3, 4)) and game.route(none, 1)?.root == trunk
}

test "resting the unguided tips leaves a guided one to grow" {
  var game = Game(well())
  expect game.play(:reach(5))
  game.fig.guide(trunk, [])
  expect game.play(:rest_unguided) and not game.play(:rest_unguided)
  expect game.fig.tips == [Tip { root: 3, course: [4, 5] }]
  expect game.play(:pass_season) and game.fig.roots.fills(5)
}

test "the trunk can't be abandoned, and a dead root can't be used" {
  var game = Game(well())
  expect not game.play(:abandon(trunk))
  expect game.play(:abandon(3))
  expect not game.play(each(Move.abandon(3), :thicken(3), :nudge(3, 4), :rest(3)))
}

test "an abandoned root's water is gone for good, even when a new root takes its crack" {
  var game = Game(well())
  expect game.play(:reach(7)) and game.play(:pass_season) and game.play(:pass_season)
  expect game.flow().supplied[7] > 0 and game.play(:abandon(4))
  expect game.flow().supplied[4..] == [0, 0, 0, 0] and game.fig.roots.living() == [1, 2, 3]

  expect game.play(:reach(4)) and game.play(:pass_season) and game.fig.roots.ending_at(4) == 8
  expect game.flow().supplied[4..8] == [0, 0, 0, 0] and game.flow().supplied[8] > 0
}

test "once the last season has passed, every kind of move is refused" {
  var game = Game(well())
  expect game.play(:reach(4))
  game.fig.guide(trunk, [])
  move = each(
    Move.nudge(3, 5),
    :reach(5),
    :call_off(4),
    :thicken(3),
    :abandon(3),
    :rest(3),
    :rest_unguided,
    :keep_out_of_rock(true),
    :pass_season,
  )

  expect Game { ..game, history: List.filled(23, blank_ledger) }.after(move) is not none
  expect Game { ..game, history: List.filled(24, blank_ledger) }.after(move) is none
}

test "a fig that has withered can't be tended" {
  (game, _) = wither_with_a_tip()
  move = each(Move.abandon(1), :thicken(1), :rest_unguided, :keep_out_of_rock(true), :pass_season)
  expect game.has_subject(move) and game.after(move) is none
}

test "a branch starves from its end, even if rounding has a stretch above carry a drop less" {
  var game = Game(carve(1))
  for move in [
    Move.reach(33), :pass_season, :thicken(4), :thicken(1), :thicken(3), :pass_season, :thicken(8),
    :pass_season, :thicken(8), :thicken(9), :thicken(10), :thicken(11), :pass_season, :thicken(7),
    :pass_season, :thicken(14), :thicken(15), :thicken(16), :rest(18), :pass_season, :thicken(21),
    :pass_season, :thicken(20), :thicken(21), :thicken(16), :pass_season,
  ] {
    expect game.play(move)
  }

  expect game.history.last()?.starved == 3
}

test "only living roots count toward the curtain" {
  var game = Game(well())
  expect game.play(:reach(7)) and game.play(:pass_season) and game.curtain() == 0
  expect game.play(:pass_season) and game.curtain() == 1
  expect game.play(:abandon(3)) and game.curtain() == 0
}

test "whatever is played, roots keep to the cracks, one to a spot" (moves: List<Move>) {
  var game = Game(well())
  for move in moves { _ = game.play(move) }
  roots = game.fig.roots
  for at in roots.living() {
    root = roots.all[at]
    expect game.land.crack_between(roots.all[root.parent].spot, root.spot) is not none
    expect roots.ending_at(root.spot) == at
  }

  expect game.fig.tips.all(tip => roots.is_living(tip.root))
}

test "in a whole game that's left alone, no tip passes over a damper crack" (seed: Int) {
  var game = Game(carve(seed))
  if each(false, true) { expect game.play(:keep_out_of_rock(true)) }
  while game.after(:pass_season) is some(next) {
    (roots, spots, weather) = (next.fig.roots, next.land.spots, game.weather())
    for root in roots.all[game.fig.roots.all.size..] {
      passed_over =
        spots[roots.all[root.parent].spot].cracks.filter(crack => not roots.fills(crack.to))
      expect passed_over.all(
        crack => spots[crack.to].dampness(weather) <= spots[root.spot].dampness(weather)
      )
    }

    game = next
  }
}

fn tip_spots(game: Game) -> List<Size> {
  game.fig.tips.map(tip => game.fig.roots.all[tip.root].spot)
}

test "keeping out of rock is off at first, stays as set, and leaves the rain roots alone" {
  expect not left_alone(0).fig.keeps_out_of_rock
  expect left_alone(0).after(:keep_out_of_rock(false)) is none
  game = left_alone(0, then: [:keep_out_of_rock(true), :pass_season])
  expect tip_spots(game) == [5, 8, 18] and game.fig.sugar == 19 and game.fig.keeps_out_of_rock
  expect game.history == left_alone(1).history
}

test "a tip that's kept out of rock waits, and grows on once it's let in" {
  var game = left_alone(0, then: [:reach(44), :pass_season])
  expect tip_spots(game) == [44, 5, 8] and game.fig.sugar == 14
  for move in [Move.keep_out_of_rock(true), :pass_season, :pass_season] { expect game.play(move) }
  expect tip_spots(game) == [44, 3, 10] and game.fig.sugar == 31
  expect game.play(:keep_out_of_rock(false)) and game.play(:pass_season)
  expect tip_spots(game) == [57, 15, 22] and game.fig.sugar == 27
}

test "a tip that's kept out of rock goes on from the cave's roof to the pool" {
  var (game, _) = play_through(:patient, 2, last_season: 8)
  for move in [Move.rest_unguided, :keep_out_of_rock(true), :reach(141)] { expect game.play(move) }
  expect game.play(:pass_season) and not game.fig.roots.fills(141)
  for spot in [141, 142, 143] {
    expect game.play(:pass_season) and game.fig.roots.all.last()?.spot == spot
  }

  expect game.fig.sugar == 81
}

test "in a whole game with the switch on, no root is in rock that no nudge led through" (
  seed: Int,
) {
  var game = Game(carve(seed)), rng = random.new(seed), nudged = Set<Size>()
  expect game.play(:keep_out_of_rock(true))
  while not game.is_over() {
    for move in List.filled_by(2, _ => whim(game, edit rng)) + [:pass_season] {
      if move != :keep_out_of_rock(false) { _ = game.play(move) }
      for spot in game.fig.tips.flat_map(tip => tip.course) { _ = nudged.add(spot) }
    }
  }

  for root in game.fig.roots.all {
    expect nudged.has(root.spot) or game.land.spots[root.spot].ground is not :rock | :pocket
  }
}
