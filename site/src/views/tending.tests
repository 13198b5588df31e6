import test_tabs { BrowserTab, css, wait }
import ../rules/samples { well }
import ../steps {
  budget, click_spot, color_at, far_left, gauges, land, left_root, left_tip, open_game, pass_season,
}

test "a long root's buttons count every stretch that they'd change" {
  var game = Game(well())
  expect game.play(:reach(7)) and game.play(:pass_season) and game.play(:pass_season)

  // In the mists, the five threads down to the pool deliver 6.17 units, and five cords 17.99.
  expect thickening_effect(game, 7) == "5 sugar makes a cord: +11.8 water"
  expect game.after(:abandon(3)) is some(after)
    and abandoning_effect(game, after) == "5 stretches: −6.2 water, −1 upkeep"
}

test "thickening costs what it says, and brings the water that it says" with test_tabs {
  // The root is 39 long in soil that offers 4 units. A thread passes 90% of that, and a cord 98%.
  tab = open_game()
  click_spot(tab, left_tip)
  expect tab.is_visible("A thread in soil")
  expect tab.is_visible("It carries 3.6 water, and feels 89% of the leaves' pull.")
  expect tab.texts(css(".deed span"))[..2]
    == ["1 sugar makes a cord: +0.3 water", "1 stretch: −3.6 water"]
  tab.click("Thicken")
  expect tab.is_visible("A cord in soil") and gauges(tab)[0] == "14" and gauges(tab)[4] == "13"
  tab.click("Thicken")
  tab.click("Thicken")
  expect tab.is_disabled("Thicken") and tab.is_visible("It's as thick as it gets")
  expect gauges(tab)[4] == "7"
}

test "a tree with no sugar can't thicken" with test_tabs {
  tab = open_game(moves: [
    :thicken(2), :thicken(2), :thicken(2), :thicken(3), :thicken(3), :thicken(3),
  ])
  click_spot(tab, left_tip)
  expect gauges(tab)[4] == "0" and tab.is_disabled("Thicken") and tab.is_visible("Needs 1 sugar")
}

// Looks just beside the root's end, where a pillar is wide enough to be and the water's pulse is
// faint.
fn shows_left_pillar(tab: BrowserTab) -> Bool {
  wait(1500ms)
  color = color_at(tab, land.spots[left_tip].x - 4.0, land.spots[left_tip].y)
  color.r > 200 and color.g > 170
}

test "an abandoned root gives no water and leaves the picture, until it's undone" with test_tabs {
  tab = open_game(moves: [
    :thicken(left_root),
    :thicken(left_root),
    :thicken(left_root),
    :rest_unguided,
  ])
  expect shows_left_pillar(tab)
  click_spot(tab, left_tip)
  tab.click("Abandon")
  expect gauges(tab)[..4] == ["10", "12 needed", "12", "1 will fall"] and budget(tab)[0] == "+10"
  expect not tab.is_visible("Abandon") and not shows_left_pillar(tab)
  tab.click("Undo")
  expect gauges(tab)[0] == "14" and shows_left_pillar(tab)
}

test "resting tips cost nothing, this season or the next" with test_tabs {
  tab = open_game()
  click_spot(tab, left_tip)
  tab.click("Rest")
  expect budget(tab)[2] == "−4"
  click_spot(tab, left_tip)
  expect tab.is_visible("Stop 2 unguided tips to save sugar")
  tab.click("Rest tips")
  pass_season(tab)
  expect gauges(tab)[4] == "25" and budget(tab)[2] == "−0"
}

test "resting the tips spares the one that's been nudged" with test_tabs {
  tab = open_game(moves: [:reach(far_left)])
  expect tab.is_visible("Stop 2 unguided tips to save sugar") and budget(tab)[2] == "−8"
  tab.click("Rest tips")
  expect not tab.is_visible("Rest tips") and budget(tab)[2] == "−4"
}

test "a root carries its children's water as well as its own" with test_tabs {
  // In the storms it's offered 5 units, and its child passes it 3.9 more. It lets 80% through.
  tab = open_game(moves: [:pass_season])
  click_spot(tab, left_tip)
  expect tab.is_visible("It carries 7.2 water, and feels 80% of the leaves' pull.")
}
