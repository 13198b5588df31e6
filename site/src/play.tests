import json
import test_tabs { wait }
import ./rules/players { play_through }
import ./steps { open_game, saved_moves }

with test_tabs

test "a tab that slept on an old ending can't plant over the fig that's been raised since" {
  tab = open_game(moves: play_through(:idle, 2).1)
  elsewhere = Record { seed: 7, moves: [:pass_season, :pass_season] }
  tab.store(:local, "game", json.encode(elsewhere), is_heard: false)
  tab.click("Plant on new ground")
  expect saved_moves(tab) == elsewhere.moves
}
