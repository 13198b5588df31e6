import random
import test_tabs { BrowserTab, css, wait }
import ./arrows { Arrow, arrow_steps }
import ./rules/game { Game }
import ./rules/land { trunk_spot }
import ./rules/players { play_through }
import ./rules/sample_games { root_at, wither_with_a_tip }
import ./steps {
  begin_drag, caption_in, drag, far_left, left_root, left_tip, open_game, point_at, right_tip,
  saved_moves,
}

with test_tabs

test "a season can be played from the keyboard" {
  tab = open_game()
  tab.focus(css("canvas"))
  for key in ["left", "enter", "t", "left"] { tab.press(key) }
  expect caption_in(tab) == "Grow here: 2 sugar, 1 season. In soil, 80% damp."
  for key in ["enter", "a", "r", "u", "n"] { tab.press(key) }
  expect saved_moves(tab) == [:thicken(left_root), :nudge(left_root, left_tip - 1), :pass_season]
}

test "the keys rest and abandon the chosen root" {
  tab = open_game()
  tab.focus(css("canvas"))
  for key in ["left", "enter", "r", "a"] { tab.press(key) }
  expect saved_moves(tab) == [:rest(left_root), :abandon(left_root)]
}

test "a key that's held down makes one move" {
  tab = open_game()
  tab.focus(css("canvas"))
  for key in ["left", "left"] { tab.press(key) }
  for key in ["enter", "n"] {
    tab.key_down(key)
    wait(1s)
    tab.key_repeat(key)
    tab.key_up(key)
  }

  expect saved_moves(tab) == [:reach(left_tip - 1), :pass_season]
}

test "a tip that's been rested can be sent off again from the keyboard" {
  tab = open_game(moves: [:rest(left_root)])
  tab.focus(css("canvas"))
  for key in ["left", "space", "left", "enter"] { tab.press(key) }
  expect saved_moves(tab).last() == :nudge(left_root, left_tip - 1)
}

test "Space sends the root that it took hold of, and the next root that's only chosen isn't sent" {
  tab = open_game(moves: [:rest_unguided])
  tab.focus(css("canvas"))
  for key in ["left", "space", "left", "space"] { tab.press(key) }
  for key in ["escape", "right", "enter", "right", "enter"] { tab.press(key) }
  expect saved_moves(tab)[1..] == [:nudge(left_root, left_tip - 1), :reach(right_tip + 1)]
}

// Presses the fewest arrow keys that take the cursor from one spot to another.
fn walk(tab: BrowserTab, game: Game, from: Size, to: Size) {
  steps = arrow_steps(game)
  var ways = Map<Size, List<Arrow>>()
  ways[from] = []
  while not ways.has(to) {
    found = ways.size
    for spot, way in copy ways {
      for arrow in Arrow.all {
        next = steps.get((spot, arrow)) else continue
        if not ways.has(next) { ways[next] = way + [arrow] }
      }
    }

    expect ways.size > found
  }

  for arrow in ways[to] { tab.press(arrow.name) }
}

test "the arrows get to spots that lie between those they'd rather go to, and Enter acts there" {
  set_time_limit(120s)
  (seed, season, spot) = each((1077, 0, 15), (1109, 0, 11), (1035, 5, 16), (1040, 14, 91))
  (game, moves) = play_through(:patient, seed, last_season: season)
  tab = open_game(moves: moves, seed: seed)
  tab.focus(css("canvas"))
  walk(tab, game, trunk_spot, spot)
  for key in ["enter", "a"] { tab.press(key) }
  expect saved_moves(tab)
    == moves + [if spot == 16 { :abandon(root_at(game, 16)) } else { :reach(spot) }]
}

test "the keys can do whatever a drag can, from any root" {
  set_time_limit(120s)
  (game, moves) = play_through(:patient, 2, last_season: 2)
  tab = open_game(moves: moves)
  empty_soil = game.land.spots_of(:soil).filter(spot => not game.fig.roots.fills(spot))
  var rng = random.new(1)
  for root in game.fig.roots.all {
    goal = empty_soil[rng.below(empty_soil.size)]
    drag(tab, root.spot, goal)
    dragged = saved_moves(tab)
    expect dragged.size == moves.size + 1
    for key in ["u", "escape"] { tab.press_in(css("canvas"), key) }

    walk(tab, game, trunk_spot, root.spot)
    tab.press("space")
    walk(tab, game, root.spot, goal)
    tab.press("enter")
    expect saved_moves(tab) == dragged
    tab.press("u")
  }
}

test "the keys can get to everything that has a tooltip, during a game and after it" {
  set_time_limit(120s)
  tab = open_game(moves: play_through(:patient, 2, last_season: each(5, 24)).1)
  var unvisited = tab.bounding_boxes(css("[data-tip]"))
  tab.focus(css("canvas"))

  // Along each stop of Tab's, it goes from Home to the right for as long as the focus moves.
  for _ in 0..6 {
    for key in ["tab", "home"] { tab.press(key) }
    while tab.count(css("[data-tip]:focus")) == 1 {
      at = unvisited.find(tab.bounding_box(css(":focus"))) else break
      _ = unvisited.remove(at)
      tab.press("right")
    }
  }

  expect unvisited.size == 0
}

test "Escape drops a drag" {
  tab = open_game()
  begin_drag(tab, left_tip, far_left)
  tab.press("escape")
  tab.pointer_up()
  expect saved_moves(tab).is_empty()
}

test "the keys leave the game alone while the help is open" {
  tab = open_game()
  tab.click("How to play")
  tab.press("n")
  expect saved_moves(tab).is_empty()
  tab.click("Back to the fig")
  tab.press("n")
  expect saved_moves(tab) == [:pass_season]
}

test "the keys leave a game alone once it's over" {
  (_, moves) = wither_with_a_tip()
  tab = open_game(moves: moves)
  tab.focus(css("canvas"))
  for key in ["r", "k", "u", "left", "enter", "a", "n"] { tab.press(key) }
  expect saved_moves(tab) == moves and tab.is_visible("The fig has withered")
}

test "the trunk can be chosen and let go, but not thickened, abandoned or rested" {
  tab = open_game()
  tab.press_in(css("canvas"), "up")
  expect caption_in(tab) == "Choose the trunk. In soil, 80% damp."
  tab.press("enter")
  expect caption_in(tab).starts_with("Let go.") and tab.is_visible("The trunk")
  for deed in ["Thicken", "Abandon", "Rest"] { expect not tab.is_visible(deed) }
  for key in ["t", "a", "r"] { tab.press(key) }
  expect saved_moves(tab).is_empty()

  tab.press("enter")
  expect caption_in(tab).starts_with("Choose the trunk.") and not tab.is_visible("The trunk")
  point_at(tab, 143)
  expect caption_in(tab) == "No known crack leads here. In the cenote, 100% damp."
}
