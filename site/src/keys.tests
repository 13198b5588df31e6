import test_tabs { css, wait }
import ./rules/players { wither_with_a_tip }
import ./steps { far_left, left_root, left_tip, open_game, point_at, saved_moves }

with test_tabs

test "a season can be played from the keyboard" {
  tab = open_game()
  tab.focus(css("canvas"))
  for key in ["left", "enter", "t", "left"] { tab.press(key) }
  expect tab.texts(css("#caption")) == ["Grow here: 2 sugar, 1 season. In soil, 80% damp."]
  for key in ["enter", "a", "r", "u", "n"] { tab.press(key) }
  expect saved_moves(tab) == [:thicken(left_root), :nudge(left_root, left_tip - 1), :pass_season]
}

test "a tip that's been rested can be sent off again from the keyboard" {
  tab = open_game(moves: [:rest(left_root)])
  tab.focus(css("canvas"))
  for key in ["left", "space", "left", "enter"] { tab.press(key) }
  expect saved_moves(tab).last() == :nudge(left_root, left_tip - 1)
}

test "Escape drops a drag" {
  tab = open_game()
  point_at(tab, left_tip)
  tab.pointer_down()
  point_at(tab, far_left)
  tab.press("escape")
  tab.pointer_up()
  expect saved_moves(tab).is_empty()
}

test "the keys leave the game alone while the help is open" {
  tab = open_game()
  tab.click("How to play")
  tab.press("n")
  expect saved_moves(tab).is_empty()
  tab.click("Back to the fig")
  tab.press("n")
  expect saved_moves(tab) == [:pass_season]
}

test "the keys leave a game alone once it's over" {
  (_, moves) = wither_with_a_tip()
  tab = open_game(moves: moves)
  tab.focus(css("canvas"))
  for key in ["r", "u", "left", "enter", "a", "n"] { tab.press(key) }
  expect saved_moves(tab) == moves and tab.is_visible("The fig has withered")
}
