// "Keep out of rock", played on the page.
import test_tabs { BrowserTab, css, wait }
import ./rules/players { play_through }
import ./rules/record { Record }
import ./steps {
  caption_in, click_spot, effect_of, growth, land, left_tip, next_sugar, open_game, open_phone,
  open_second_tab, pass_season, point_at, save_unheard, saved_game, saved_moves, season_figures,
  shows_arrow, sugar, verdict,
}

with test_tabs

const rock_switch = "Keep out of rock"

// The knob and the words beside it have to agree.
fn is_on(tab: BrowserTab) -> Bool {
  is_checked = tab.is_checked(rock_switch)
  expect tab.texts(css(".rock-switch span"))
    == [if is_checked { "On: only nudges enter it" } else { "Off: any tip may enter it" }]
  is_checked
}

fn promise(tab: BrowserTab) -> Text? { tab.texts(css(".rock-switch small")).first() }

fn unguided_spots(tab: BrowserTab) -> List<Size> {
  fig = saved_game(tab).fig
  fig.tips.filter(tip => not tip.is_guided()).map(tip => fig.roots.all[tip.root].spot)
}

// A new game, a season after a click on the limestone at spot 44.
fn open_at_the_rock() -> BrowserTab {
  tab = open_game()
  click_spot(tab, 44)
  pass_season(tab)
  tab
}

test "the switch is off in a new game, and stays on through a reload and a season" {
  tab = open_game()
  expect not is_on(tab) and promise(tab) is none
  tab.click(rock_switch)
  tab.reload()
  expect is_on(tab)
  pass_season(tab)
  expect unguided_spots(tab) == [5, 8, 18] and sugar(tab) == "19"
  expect is_on(tab) and tab.is_disabled("Undo")
  for button in ["Start over", "Give it up"] { tab.click(button) }
  expect not is_on(tab)
}

test "the sum and the arrows follow the switch and Undo, and a held tip grows on once it's off" {
  tab = open_at_the_rock()
  expect unguided_spots(tab) == [44, 5, 8] and sugar(tab) == "14"
  expect growth(tab) == "−9" and next_sugar(tab) == "16" and shows_arrow(tab, 44, 57)
  tab.click(rock_switch)
  expect growth(tab) == "−4" and next_sugar(tab) == "21" and sugar(tab) == "14"
  expect not shows_arrow(tab, 44, 57) and shows_arrow(tab, 5, 4)
  tab.click("Undo")
  expect not is_on(tab)
    and growth(tab) == "−9"
    and next_sugar(tab) == "16"
    and shows_arrow(tab, 44, 57)

  tab.click(rock_switch)
  for _ in 0..2 { pass_season(tab) }
  expect unguided_spots(tab) == [44, 3, 10] and sugar(tab) == "31"
  tab.click(rock_switch)
  pass_season(tab)
  expect unguided_spots(tab) == [57, 15, 22] and sugar(tab) == "27"
}

test "with the switch on, a tip waits while rock is dampest, and takes the soil once that's damper" {
  tab = open_game(moves: [:pass_season, :pass_season])
  click_spot(tab, 30)
  pass_season(tab)

  // The rock at 43 is 36% damp, and the soil at 29 and 31 is 30%.
  expect sugar(tab) == "34"
    and growth(tab) == "−9"
    and next_sugar(tab) == "31"
    and shows_arrow(tab, 30, 43)
  expect promise(tab) == "Then the fig dies in the fourth season of year 4"
  tab.click(rock_switch)
  expect growth(tab) == "−4" and next_sugar(tab) == "36"
  for beside in [43, 29, 31] { expect not shows_arrow(tab, 30, beside) }

  // The rains bring the soil to 48%.
  pass_season(tab)
  expect unguided_spots(tab) == [30, 15, 22] and sugar(tab) == "36"
  expect is_on(tab) and growth(tab) == "−6" and next_sugar(tab) == "43" and shows_arrow(tab, 30, 29)
  pass_season(tab)
  expect unguided_spots(tab) == [29, 2, 21]
}

test "Rest tips counts and stops a tip that the switch holds, and turning it off wakes none" {
  tab = open_game(moves: [:pass_season, :pass_season])
  click_spot(tab, 30)
  pass_season(tab)
  tab.click(rock_switch)
  expect effect_of(tab, "Rest tips") == "Stop 3 unguided tips to save sugar"
  expect unguided_spots(tab).has(30)
  tab.click("Rest tips")
  expect growth(tab) == "−0" and next_sugar(tab) == "40"
  tab.click(rock_switch)
  expect not is_on(tab) and growth(tab) == "−0" and next_sugar(tab) == "40"
  pass_season(tab)
  expect growth(tab) == "−0" and next_sugar(tab) == "54"
}

test "with the switch on, a nudge still goes through rock, and its tip is held where it ends" {
  tab = open_at_the_rock()
  tab.click(rock_switch)
  point_at(tab, 58)
  expect caption_in(tab).starts_with("Grow here: 10 sugar, 1 season.")
  click_spot(tab, 58)
  pass_season(tab)
  game = saved_game(tab)
  expect game.fig.roots.fills(57) and game.fig.roots.fills(58) and sugar(tab) == "11"
  expect growth(tab) == "−4"
  pass_season(tab)
  grown = saved_game(tab).fig.roots.all[game.fig.roots.all.size..]
  expect grown.map(root => land.spots[root.spot].ground) == [:soil, :soil]
}

test "turning the switch on leaves the seasons that have passed as they were" {
  tab = open_at_the_rock()
  pass_season(tab)
  tab.click(rock_switch)
  tab.reload()
  expect is_on(tab) and growth(tab) == "−4" and next_sugar(tab) == "26"
  expect season_figures(tab, 1) is some(tip) and tip.ends_with(" 16 sugar.")
  click_spot(tab, 57)
  expect tab.is_visible("A thread in limestone")
}

test "the switch promises the verdict that follows, each way, when it keeps a tip from a pocket" {
  tab = open_game(moves: [:pass_season, :pass_season])
  tab.click("Rest tips")
  click_spot(tab, 43)
  for _ in 0..2 { pass_season(tab) }
  (late, early) =
    ("the fig dies in the third season of year 6", "the fig dies in the fourth season of year 4")
  expect unguided_spots(tab) == [42] and shows_arrow(tab, 42, 54)
  expect verdict(tab) == "Outlook: {late}." and promise(tab) == "Then {early}"
  expect tab.attribute(rock_switch, "aria-description") == "Off: any tip may enter it. Then {early}"
  tab.click(rock_switch)
  expect verdict(tab) == "Outlook: {early}." and promise(tab) == "Then {late}"
  expect growth(tab) == "−0" and next_sugar(tab) == "46"
}

test "with the switch on, the cave stays open to an unguided tip" {
  tab = open_game(moves: play_through(:patient, 2, last_season: 8).1)
  for control in ["Rest tips", rock_switch] { tab.click(control) }
  click_spot(tab, 141)
  for _ in 0..2 { pass_season(tab) }
  expect unguided_spots(tab) == [141]
  for _ in 0..2 { pass_season(tab) }
  expect saved_game(tab).fig.roots.fills(143) and sugar(tab) == "81"
}

test "the switch is offered with no unguided tip, and with a root chosen" {
  tab = open_game(moves: [:rest_unguided])
  tab.click(rock_switch)
  expect is_on(tab)
  click_spot(tab, left_tip)
  tab.click(rock_switch)
  expect not is_on(tab) and tab.is_visible("Thicken")
}

test "tabs share the switch, and one that's behind shows the game's and not its own click" {
  tab = open_game()
  other = open_second_tab()
  other.click(rock_switch)
  wait(500ms)
  expect is_on(tab)

  elsewhere = Record { seed: 2, moves: [:keep_out_of_rock(true), :pass_season] }
  save_unheard(tab, elsewhere)
  tab.click(rock_switch)
  expect is_on(tab) and saved_moves(tab) == elsewhere.moves
}

test "Space flips the switch, and the shortcuts work while it has the focus" {
  tab = open_game()
  tab.focus(rock_switch)
  tab.press("space")
  expect is_on(tab) and tab.is_focused(rock_switch)
  tab.press("u")
  expect not is_on(tab)
  for key in ["space", "n"] { tab.press(key) }
  expect saved_moves(tab) == [:keep_out_of_rock(true), :pass_season]
}

test "K flips the switch each way, as the help says" {
  tab = open_game()
  tab.press("k")
  expect is_on(tab)
  tab.press("k")
  expect not is_on(tab)
  tab.click("How to play")
  expect tab.is_visible("Keep out of rock, on or off")
  expect tab.has_text(css(".help"), "unguided tips stay out of limestone and rain pockets")
  expect tab.has_text(css(".help"), "waits, and doesn't take a drier one")
}

test "a finger flips the switch, anywhere along its row" {
  tab = open_phone(360, 640)
  tab.tap(rock_switch)
  expect is_on(tab)
  tab.tap(css(".rock-switch span"))
  expect saved_moves(tab) == [:keep_out_of_rock(true), :keep_out_of_rock(false)]
}
