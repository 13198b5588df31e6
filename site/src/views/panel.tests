import test_tabs { BrowserTab, css, wait }
import ../rules/game { Move }
import ../rules/players { play_through }
import ../rules/record { Record }
import ../rules/sample_games { starving_moves }
import ../steps {
  click_spot, has_chosen_root, open_game, open_second_tab, pass_season, save_unheard, sugar,
  tap_spot, verdict,
}

with test_tabs

test "the verdict follows a move, a reload, Undo and another tab" {
  (first, rested) = (
    "Outlook: the fig dies in the fourth season of year 4.",
    "Outlook: the fig dies in the third season of year 4.",
  )
  tab = open_game()
  expect verdict(tab) == first
    and tab.has_text(css(".almanac"), "if this season passes and you then only rest unguided tips")
  expect tab.stored(:local, "game") is none
  tab.click("Rest tips")
  expect verdict(tab) == rested
  tab.reload()
  expect verdict(tab) == rested
  tab.click("Undo")
  expect verdict(tab) == first

  other = open_second_tab()
  other.click("Rest tips")
  wait(500ms)
  expect verdict(tab) == rested
}

test "a tab that has slept shows the new verdict once it catches up" {
  tab = open_game()
  elsewhere = Record { seed: 2, moves: List.filled(10, Move.pass_season) }
  save_unheard(tab, elsewhere)
  tab.click("Rest tips")
  expect tab.is_visible("Year 3 · Cool mists")
    and verdict(tab) == "Outlook: the fig dies in the third season of year 6."
}

test "the verdict is there until the game ends" {
  (_, moves) = play_through(:patient, 2)
  tab = open_game(moves: moves[..moves.size - 1])
  expect verdict(tab)
    == "Outlook: the fig lives, with 13 roots in the pool and 40 leaves at the fewest."
  pass_season(tab)
  expect tab.count(css(".verdict")) == 0
}

test "the page warns of roots that will starve, and lets go of a chosen one once it has" {
  warning = "Sugar won't cover the upkeep, so 6 stretches of root will starve."
  tab = open_game(moves: starving_moves(thickenings: 0))
  click_spot(tab, 13)
  for _ in 0..3 { tab.press("t") }
  expect has_chosen_root(tab) and sugar(tab) == "4"
  expect tab.texts(css("footer [role=alert]")) == [warning]
  pass_season(tab)
  expect not has_chosen_root(tab) and sugar(tab) == "0"
  expect tab.count(css("footer [role=alert]")) == 0
}

// Whether all of an element is between the panel's top and the given edge.
fn shows_above(tab: BrowserTab, target: Str, edge: F64) -> Bool {
  box = tab.bounding_box(target)
  box.y >= tab.bounding_box(css(".panel")).y and box.y + box.height <= edge
}

// The first has two promises and a warning, and the second has the longest verdict three times.
fn wordy_games() -> List<(List<Move>, Size)> {
  starving: List<Move> = [
    :thicken(3), :abandon(16), :thicken(6), :thicken(18), :thicken(3), :thicken(2), :thicken(18),
    :thicken(3), :thicken(2),
  ]
  [
    (play_through(:hasty, 2, last_season: 15).1 + starving, 140),
    (play_through(:patient, 2, last_season: 13).1, 140),
  ]
}

test "on a phone the verdict and the main buttons show together, and the rest can be scrolled to" {
  set_time_limit(180s)
  (moves, spot) = each(wordy_games())
  tab = open_game(moves: moves)
  for (width, height) in [(390, 800), (360, 640), (844, 390)] {
    tab.resize(width, height)
    tab.press("escape")
    tab.scroll_by(css(".verdict"), 0.0, 1000.0)
    tap_spot(tab, spot)
    expect tab.count(css(".deed small")) == 2
    footer = tab.bounding_box(css(".panel > footer"))
    for button in ["Thicken", "Abandon"] { expect shows_above(tab, button, footer.y) }
    for target in [css(".verdict"), "Let the season pass"] {
      expect shows_above(tab, target, F64(height))
    }

    expect not tab.overflows_horizontally(css("html"))
      and not tab.overflows_horizontally(css(".panel"))

    for part in [".gauges", ".almanac", ".rock-switch", ".budget"] {
      tab.scroll_by(
        css(".verdict"),
        0.0,
        tab.bounding_box(css(part)).y - tab.bounding_box(css(".panel")).y - 2.0,
      )
      expect shows_above(tab, css(part), footer.y + 0.5)
    }
  }
}

test "on a short panel, what the keys get to isn't left behind the footer" {
  tab = open_game()
  tab.resize(844, 390)
  tab.focus(css("#season-0"))
  for control in ["Rest tips", "Keep out of rock"] {
    tab.press("tab")
    expect tab.is_focused(control)
    expect shows_above(tab, control, tab.bounding_box(css(".panel > footer")).y)
  }
}
