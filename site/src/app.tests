import test_tabs { css, wait }
import ./rules/game { Move }
import ./steps {
  budget, caption_in, click_spot, color_at, effect_of, far_right, figure, gauges, left_tip,
  open_game, pass_season, point_at, sugar, verdict,
}

with test_tabs

test "the picture has red soil above a turquoise pool" {
  tab = open_game()
  (soil, pool) = (color_at(tab, -390.0, 300.0), color_at(tab, 0.0, 930.0))
  expect soil.r > soil.g and soil.g > soil.b
  expect pool.g > pool.r + 50 and pool.b > pool.r + 50
}

test "the first season's forecast adds up, and comes true" {
  // The trunk drinks 4 units and the three threads about 9.6. Each tip grows 2 sugar into the soil.
  tab = open_game()
  expect tab.is_visible("Year 1 · First rains")
  expect tab.is_visible("A 1-season drought begins in 7 seasons.")
  expect gauges(tab) == ["13", "12 needed", "12", "1 will open", "14", "in store"]
  expect budget(tab) == ["+12", "−1", "−6", "19"]
  pass_season(tab)
  expect tab.is_visible("Year 1 · Storms")
  expect figure(tab, "Leaves") == "13" and sugar(tab) == "19"
}

test "the example in README.md runs as shown" {
  tab = open_game()
  expect gauges(tab) == ["13", "12 needed", "12", "1 will open", "14", "in store"]
  expect budget(tab) == ["+12", "−1", "−6", "19"]
  expect verdict(tab) == "Outlook: the fig dies in the fourth season of year 4."

  point_at(tab, far_right)
  expect caption_in(tab) == "Grow here: 6 sugar, 2 seasons. In soil, 80% damp."
  click_spot(tab, far_right)
  expect gauges(tab) == ["13", "12 needed", "12", "1 will open", "14", "in store"]
  expect budget(tab) == ["+12", "−1", "−8", "17"]

  click_spot(tab, left_tip)
  expect effect_of(tab, "Thicken") == "1 sugar makes a cord: +0.3 water"
  tab.click("Thicken")
  expect gauges(tab) == ["14", "12 needed", "12", "2 will open", "13", "in store"]
  expect budget(tab) == ["+12", "−1", "−8", "16"]

  pass_season(tab)
  expect tab.is_visible("Year 1 · Storms")
  expect gauges(tab) == ["27", "14 needed", "14", "12 will open", "16", "in store"]
  expect budget(tab) == ["+14", "−2", "−6", "22"]
  expect verdict(tab) == "Outlook: the fig dies in the fourth season of year 4."
}

test "a double click passes one season" {
  tab = open_game()
  tab.double_click("Let the season pass")
  wait(1s)
  expect tab.is_visible("Year 1 · Storms")
}

test "random clicks and keys never break the page" {
  set_time_limit(120s)
  open_game().run_random_steps(40)
}

test "in a drought the heat adds to the thirst, and the calendar marks the season" {
  // With its first three roots alone, the fig has had 12, 13, 17, 14, 9, 13, 17 and 11 leaves.
  tab = open_game(moves: [:rest_unguided] + List.filled(7, Move.pass_season))
  expect gauges(tab) == ["0", "20 needed", "11", "7 will fall", "69", "in store"]
  expect tab.attribute(css(".almanac .now"), "data-tip")
    == "Year 2: Drought. Outlook: 0 water, 20 needed, ending with 4 leaves and 68 sugar."
  expect tab.count(css(".almanac .past")) == 7
}
