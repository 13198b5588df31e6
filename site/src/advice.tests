import test_tabs
import ./rules/game { Move }
import ./rules/players { play_through }
import ./rules/samples { blank_ledger, well }
import ./steps { open_game, pass_season }

test "the advice follows a root on its way down" {
  var game = Game(well()), heard = List<Advice>()
  for move in [
    Move.reach(4), :pass_season, :reach(5), :pass_season, :reach(7), :pass_season, :thicken(7),
    :thicken(7),
  ] {
    expect game.play(move)
    heard.push(advice_for(game))
  }

  expect heard == [:begin, :search, :search, :drop, :drop, :thicken, :thicken, :weave]
  expect game.play(:abandon(4)) and advice_for(game) == :spread
  expect game.play(:pass_season) and advice_for(game) == :dive
}

test "a warning counts the roots that will starve" {
  expect warning_for(Ledger { ..blank_ledger, leaves: 4, starved: 3 })
    == "Sugar won't cover the upkeep, so 3 stretches of root will starve."
}

test "a fig that will have three leaves is warned of its death, whatever starves" {
  expect warning_for(Ledger { ..blank_ledger, leaves: 3, starved: each(0, 3) })
    == "The fig will die this season without more water."
  expect warning_for(Ledger { ..blank_ledger, leaves: 4 }) is none
}

test "the page warns of the season that will kill the fig, and not before" with test_tabs {
  (_, moves) = play_through(:idle, 2)
  tab = open_game(moves: moves[..moves.size - 2])
  expect not tab.is_visible("The fig will die this season without more water.")
  pass_season(tab)
  expect tab.is_visible("The fig will die this season without more water.")
  pass_season(tab)
  expect tab.is_visible("The fig has withered")
}
