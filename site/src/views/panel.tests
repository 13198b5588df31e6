import json
import test_tabs { css, open_tab, wait }
import ../rules/game { Move }
import ../rules/players { play_through }
import ../rules/record { Record }
import ../steps { open_game, pass_season, verdict }

with test_tabs

test "the verdict follows a move, a reload, Undo and another tab" {
  (first, rested) = (
    "Outlook: the fig dies in the fourth season of year 4.",
    "Outlook: the fig dies in the third season of year 4.",
  )
  tab = open_game()
  expect verdict(tab) == first
    and tab.has_text(css(".almanac"), "if this season passes and you then only rest unguided tips")
  expect tab.stored(:local, "game") is none
  tab.click("Rest tips")
  expect verdict(tab) == rested
  tab.reload()
  expect verdict(tab) == rested
  tab.click("Undo")
  expect verdict(tab) == first

  other = open_tab("/")
  other.set_frame_rate(4)
  other.click("Rest tips")
  wait(500ms)
  expect verdict(tab) == rested
}

test "a tab that has slept shows the new verdict once it catches up" {
  tab = open_game()
  elsewhere = Record { seed: 2, moves: List.filled(10, Move.pass_season) }
  tab.store(:local, "game", json.encode(elsewhere), is_heard: false)
  tab.click("Rest tips")
  expect tab.is_visible("Year 3 · Cool mists")
    and verdict(tab) == "Outlook: the fig dies in the third season of year 6."
}

test "the verdict is there until the game ends" {
  (_, moves) = play_through(:patient, 2)
  tab = open_game(moves: moves[..moves.size - 1])
  expect verdict(tab)
    == "Outlook: the fig lives, with 13 roots in the pool and 40 leaves at the fewest."
  pass_season(tab)
  expect tab.count(css(".verdict")) == 0
}
