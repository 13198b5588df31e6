import test_tabs { css, role, wait }
import ../rules/game { Move }
import ../rules/players { play_through }
import ../steps { figure, gauges, open_game, pass_season, saved_moves }

with test_tabs

test "a patient player's last season ends with a curtain, which can be saved as a picture" {
  (game, moves) = play_through(:patient, 2)
  tab = open_game(moves: moves[..moves.size - 1])
  pass_season(tab)
  expect tab.is_visible("A curtain of roots") and not tab.is_visible("Let the season pass")

  // All the sugar that was made has been spent or is still in store, apart from the seedling's 14.
  thickening = game.fig.roots.all[1..].sum(root => [0, 1, 3, 7][Int(root.girth)])
  spent = game.history.sum(ledger => ledger.upkeep + ledger.growth) + thickening
  made = spent + game.fig.sugar - 14
  expect gauges(tab) == ["13", "in the pool", "40", "still green", "{made}", "made in all"]

  // The first season brought 13 water, and the first drought 1.
  expect tab.count(css(".chart li")) == 24
  (first, driest) = (css(".chart li:nth-child(1)"), css(".chart li:nth-child(8)"))
  expect tab.attribute(driest, "aria-label") == "Year 2, Drought: 1 water"
  expect (tab.bounding_box(first).height / tab.bounding_box(driest).height).round() == 13.0

  tab.click("Save the picture")
  wait(1s)
  expect tab.downloads().size == 1
}

test "an ending's title and figures follow the roots in the pool, and whether the fig lived" {
  (seed, heading, roots, leaves, made, opening) = each(
    (18, "A lifeline", "2", "4", "364", "Three droughts have come and gone."),
    (14, "A fringe of roots", "3", "15", "425", "Three droughts have come and gone."),
    (
      12,
      "The fig has withered",
      "2",
      "0",
      "342",
      "It died in year 6, with the cenote in its grasp.",
    ),
  )
  tab = open_game(moves: play_through(:patient, seed).1, seed: seed)
  expect tab.texts(css(".ending h2")) == [heading]
  expect gauges(tab) == [roots, "in the pool", leaves, "still green", made, "made in all"]
  expect tab.texts(css(".ending p")) is [told] and told.starts_with(opening)
}

test "a fig that's left alone withers, and the same ground can be tried again" {
  tab = open_game(moves: play_through(:idle, 2).1)
  expect tab.is_visible("The fig has withered") and tab.screen().contains("It died in year 6")
  tab.click("Try this ground again")
  expect tab.is_visible("Year 1 · First rains") and saved_moves(tab).is_empty()
  expect tab.stored(:local, "game")?.contains(`"seed":2,`) == true
}

test "a fig that dies in a year's last season died in that year, and new ground is new" {
  tab = open_game(moves: [:rest_unguided, :abandon(3)] + List.filled(8, Move.pass_season))
  expect tab.count(css(".chart li")) == 8 and tab.screen().contains("It died in year 2")
  expect figure(tab, "Leaves") == "0"
  tab.click("Plant on new ground")
  expect tab.stored(:local, "game")?.contains(`"seed":2,`) == false
}

test "the ending's water chart can be read without a mouse" {
  tab = open_game(moves: play_through(:idle, 2).1)
  for key in ["tab", "right"] { tab.press(key) }
  wait(1s)
  expect tab.texts(role(:tooltip)) == ["Year 1, Storms: 24 water"]
}

test "starting over asks first, and then carves new ground" {
  tab = open_game(moves: [:pass_season])
  tab.click("Start over")
  tab.click("Cancel")
  expect tab.is_visible("Year 1 · Storms")
  tab.click("Start over")
  tab.click("Give it up")
  expect tab.is_visible("Year 1 · First rains")
  expect tab.stored(:local, "game")?.contains(`"seed":2,`) == false
}
