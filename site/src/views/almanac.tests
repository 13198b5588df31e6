import test_tabs { BrowserTab, css, role, wait }
import ../rules/game { Move }
import ../rules/sample_games { starving_moves }
import ../steps { open_game, pass_season, season_figures }

with test_tabs

fn top_of(tab: BrowserTab, selector: Str) -> F64 { tab.bounding_box(css(selector)).y }

test "a new game is charted as far as the fig's death, and later seasons have only their weather" {
  tab = open_game()
  expect season_figures(tab, 0)
    == "Year 1: First rains. Outlook: 13 water, 12 needed, ending with 13 leaves and 19 sugar."
  expect season_figures(tab, 7)
    == "Year 2: Drought. Outlook: 0 water, 26 needed, ending with 8 leaves and 83 sugar."
  expect season_figures(tab, 15)?.ends_with(" The fig dies.") == true
  expect season_figures(tab, 16) == "Year 5: First rains"
    and season_figures(tab, 23) == "Year 6: Drought"
  expect tab.count(css(".foliage")) == 16 and tab.count(css("#season-15 .foliage")) == 1
  expect tab.count(css(".calendar svg")) == 1 and tab.is_visible(css("#season-15 svg"))
  expect tab.count(css(".sky > div")) == 24 and tab.count(css(".sky .weather-drought")) == 7

  // The bars for 13 and 8 leaves are over the line, and the last one is under it.
  expect top_of(tab, "#season-0 .foliage")
    < top_of(tab, "#season-7 .foliage")
    < top_of(tab, ".lifeline")
    < top_of(tab, "#season-15 .foliage")
}

test "a season with four leaves is as high as the line" {
  tab = open_game(moves: [:rest_unguided])
  expect season_figures(tab, 7)?.contains("with 4 leaves") == true
  expect (top_of(tab, "#season-7 .foliage") - top_of(tab, ".lifeline")).abs() < 0.1
}

test "a past season has what happened, which is what the outlook said" {
  tab = open_game(moves: List.filled(10, Move.pass_season))
  expect season_figures(tab, 7)
    == "Year 2: Drought. Past: 2 water, 32 needed, ending with 13 leaves and 56 sugar."
  expect tab.count(css(".past .foliage")) == 10 and tab.count(css(".foliage")) == 23
  expect season_figures(tab, 15)
    == "Year 4: Drought. Outlook: 2 water, 21 needed, ending with 5 leaves and 122 sugar."
  for _ in 0..6 { pass_season(tab) }
  expect season_figures(tab, 15)
    == "Year 4: Drought. Past: 2 water, 21 needed, ending with 5 leaves and 122 sugar."
}

test "a season counts the stretches that starve in it" {
  tab = open_game(moves: starving_moves())
  expect season_figures(tab, 7)
    == "Year 2: Drought. Outlook: 2 water, 32 needed, ending with 13 leaves and 0 sugar. 6 stretches will starve."
  pass_season(tab)
  expect season_figures(tab, 7)?.ends_with("0 sugar. 6 stretches starved.") == true
}

fn shown(tab: BrowserTab) -> Text {
  wait(1s)
  tab.texts(role(:tooltip)).join(" | ")
}

test "the mouse and the keys show a season's figures" {
  tab = open_game()
  tab.hover(css("#season-7"))
  expect shown(tab) == season_figures(tab, 7)
  tab.hover(css("h1"))
  tab.press_in(css("#season-0"), "right")
  expect shown(tab) == season_figures(tab, 1)
}

test "a finger shows a season's figures, slides along the calendar, and puts them away" {
  tab = open_game()
  tab.resize(360, 640)
  for season in [0, 7, 23] {
    tab.tap(css("#season-{season}"))
    expect shown(tab) == season_figures(tab, season)
  }

  tab.finger_down(css("#season-2"), 5.0, 20.0)
  tab.finger_move(css("#season-15"), 5.0, 20.0)
  tab.finger_up()
  expect shown(tab) == season_figures(tab, 15)
  tab.tap(css(".verdict"))
  expect shown(tab) == ""
}
