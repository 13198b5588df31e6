import test_tabs { css }
import ./rules/game { Move }
import ./rules/players { play_through }
import ./rules/sample_games { root_at }
import ./steps {
  begin_drag, caption_in, click_at, click_spot, drag, effect_of, far_left, far_right, figure,
  growth, has_chosen_root, land, left_root, left_tip, next_sugar, open_game, open_phone, point_at,
  right_root, right_tip, saved_game, saved_moves, trunk_x, verdict,
}

with test_tabs

test "a click sends the nearest tip there, and a second click calls it off" {
  tab = open_game()
  click_spot(tab, far_left)
  expect saved_moves(tab) == [:reach(far_left)]

  // The guided tip grows two stretches, and the other two tips one each.
  expect growth(tab) == "−8"
  click_spot(tab, far_left)
  expect growth(tab) == "−4"
  tab.click("Undo")
  expect growth(tab) == "−8"
}

test "a nudge can be called off after another root has beaten it to its goal" {
  // The left tip wanders into the goal, while the right one is still on its way.
  goal = left_tip - 1
  tab = open_game(moves: [:nudge(right_root, goal), :pass_season])
  click_spot(tab, goal)
  expect saved_moves(tab).last() == :call_off(goal)
  click_spot(tab, goal)
  expect tab.is_visible("A thread in soil")
}

test "a drag nudges the root that it began on, even if another is nearer" {
  tab = open_game()
  drag(tab, right_tip, far_left)
  expect saved_moves(tab) == [:nudge(right_root, far_left)]
}

test "a drag from a root that's boxed in sends the nearest root, as its caption says" {
  tab = open_game()
  begin_drag(tab, trunk_spot, far_right)
  expect caption_in(tab) == "Grow here: 6 sugar, 2 seasons. In soil, 80% damp."
  tab.pointer_up()
  expect saved_moves(tab) == [:reach(far_right)]
  game = saved_game(tab)
  expect game.fig.tips.first_where(tip => tip.root == root_at(game, 7))?.course == [8, 9, 10]
  expect growth(tab) == "−8" and next_sugar(tab) == "17"
}

test "abandoning the chosen root lets go of it, and Undo has it chosen again" {
  tab = open_game()
  click_spot(tab, left_tip)
  tab.press("a")
  expect not has_chosen_root(tab) and figure(tab, "Water") == "10"
  expect caption_in(tab) == "Grow here: 2 sugar, 1 season. In soil, 80% damp."
  tab.press("u")
  expect has_chosen_root(tab) and figure(tab, "Water") == "13"
  expect tab.is_visible("A thread in soil") and caption_in(tab).starts_with("Let go.")
}

test "a chosen root that's also a nudge's goal offers to let go, and then to call off the nudge" {
  // The left tip wanders into the goal, and only Space can take hold of a root there.
  goal = left_tip - 1
  tab = open_game(moves: [:nudge(right_root, goal), :pass_season])
  point_at(tab, goal)
  tab.press_in(css("canvas"), "space")
  expect has_chosen_root(tab) and caption_in(tab).starts_with("Let go.")
  tab.press("enter")
  expect not has_chosen_root(tab) and caption_in(tab).starts_with("Call off this nudge.")
  expect saved_moves(tab).size == 2
}

test "a chosen tip goes where the next click is, and is then let go" {
  tab = open_game()
  for spot in [left_tip, far_right, far_left] { click_spot(tab, spot) }
  expect saved_moves(tab) == [:nudge(left_root, far_right), :reach(far_left)]
}

test "a drag does nothing if it starts on bare soil, or ends on a root or in the sky" {
  tab = open_game()
  drag(tab, far_left, far_right)
  drag(tab, left_tip, right_tip)
  point_at(tab, left_tip)
  tab.pointer_down()
  tab.point_at(css("canvas"), 100.0, 50.0)
  tab.pointer_up()
  expect saved_moves(tab).is_empty()
  click_spot(tab, far_right)
  expect saved_moves(tab) == [:reach(far_right)]
}

test "the pool can't be aimed for until a way to it is known" {
  tab = open_game()
  click_spot(tab, land.spots_of(:pool)[8])
  expect tab.is_visible("Feel your way there first. A root senses two cracks ahead.")
  expect saved_moves(tab).is_empty()
}

test "on a phone, the page fits and a finger nudges a root" {
  tab = open_phone(385, 900)
  expect not tab.overflows_horizontally(css("html"))
    and not tab.overflows_horizontally(css(".panel"))

  // The land is drawn at half size.
  (from, to) = (land.spots[right_tip], land.spots[far_right])
  tab.finger_down(css("canvas"), 192.5 + from.x / 2.0, from.y / 2.0)
  tab.finger_move(css("canvas"), 192.5 + to.x / 2.0, to.y / 2.0)
  tab.finger_up()
  expect saved_moves(tab) == [:nudge(right_root, far_right)]
}

test "lifting one finger doesn't act for another that's still down" {
  tab = open_game()
  for (finger, spot) in [(1, far_left), (2, far_right)] {
    tab.finger_down(css("canvas"), trunk_x + land.spots[spot].x, land.spots[spot].y, finger: finger)
  }

  tab.finger_up(finger: 1)
  expect saved_moves(tab).is_empty()
}

test "a click on bare rock lets go of the chosen root, but a right click doesn't" {
  tab = open_game()
  click_spot(tab, left_tip)
  tab.right_click(css("canvas"))
  expect tab.is_visible("Thicken")
  tab.click(css("canvas"))
  expect not tab.is_visible("Thicken")
}

test "making a nudge and calling it off each give the verdict that their captions promised" {
  tab = open_game(moves: List.filled(3, Move.pass_season))
  first = verdict(tab)
  point_at(tab, 2)
  expect caption_in(tab)
    == "Grow here: 2 sugar, 1 season. Then the fig dies in the fourth season of year 4. In soil, 14% damp."
  expect saved_moves(tab).size == 3 and verdict(tab) == first
  click_spot(tab, 2)
  expect verdict(tab) == "Outlook: the fig dies in the fourth season of year 4."
    and verdict(tab) != first

  // Calling it off doesn't give the unguided tip back, so the verdict stays and none is promised.
  expect caption_in(tab) == "Call off this nudge. In soil, 14% damp."
  click_spot(tab, 2)
  expect verdict(tab) == "Outlook: the fig dies in the fourth season of year 4."
}

test "calling off a root that's bound for the pool promises one fewer there" {
  (game, moves) = play_through(:patient, 2, last_season: 11)
  tab = open_game(moves: moves + [:thicken(root_at(game, 143))])
  point_at(tab, 137)
  expect caption_in(tab).starts_with(
    "Call off this nudge. Then the fig lives, with 2 roots in the pool and 4 leaves at the fewest."
  )
  click_spot(tab, 137)
  expect verdict(tab)
    == "Outlook: the fig lives, with 2 roots in the pool and 4 leaves at the fewest."
}

test "a nudge can be made though the fig will die before it gets there" {
  tab = open_game(moves: List.filled(22, Move.pass_season))
  point_at(tab, 49)
  expect caption_in(tab).starts_with("Grow here: 9 sugar, but the fig dies before it gets there.")
  click_spot(tab, 49)
  expect saved_moves(tab).last() == :reach(49)
}

test "a click or a tap partway down a root in the cave chooses it, and makes no nudge" {
  (game, moves) = play_through(:patient, 2, last_season: 18)
  tab = open_game(moves: moves)
  if each(false, true) {
    tab.finger_down(css("canvas"), 369.0, 775.0)
    tab.finger_up()
  } else {
    click_at(tab, 369.0, 775.0)
  }

  expect saved_moves(tab) == moves and growth(tab) == "−5"
  tab.click("Abandon")
  expect saved_moves(tab) == moves + [:abandon(root_at(game, 148))]
}

test "a root in the cave can be dragged from partway down, and the spot beside it still answers" {
  (game, moves) = play_through(:patient, 2, last_season: 18)
  tab = open_game(moves: moves)
  click_spot(tab, 149)
  tab.point_at(css("canvas"), 369.0, 775.0)
  expect caption_in(tab) == "Choose this root. In the cave's air, 90% damp."
  tab.pointer_down()
  point_at(tab, 149)
  tab.pointer_up()
  expect saved_moves(tab) == moves + [:call_off(149), :nudge(root_at(game, 148), 149)]
  for _ in 0..2 { tab.click("Undo") }
  click_at(tab, 391.0, 785.0)
  expect saved_moves(tab) == moves + [:reach(151)] and growth(tab) == "−13"
}

test "a click on a root that hangs into the pool chooses it, and not its neighbor" {
  (game, moves) = play_through(:patient, 2, last_season: 20)
  tab = open_game(moves: moves)
  click_at(tab, 390.0, 819.0)
  expect effect_of(tab, "Abandon").starts_with("1 stretch:")
  tab.press("a")
  expect saved_moves(tab) == moves + [:abandon(root_at(game, 152))]
}
