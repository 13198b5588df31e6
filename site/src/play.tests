// Saving the game, and sharing it between tabs.
import json
import test_tabs { BrowserTab, css, wait }
import ./rules/players { play_through }
import ./steps {
  click_spot, far_left, left_tip, open_game, open_second_tab, pass_season, save_unheard,
  saved_moves, sugar,
}

with test_tabs

test "the game is still there after a reload, but a season can't be undone" {
  tab = open_game()
  pass_season(tab)
  tab.reload()
  expect tab.is_visible("Year 1 · Storms") and tab.is_disabled("Undo")
}

test "two tabs that act together change the same game" {
  first = open_game(moves: [:thicken(1), :thicken(2)])
  second = open_second_tab()
  first.click("Undo")
  second.click("Undo")
  wait(500ms)
  expect sugar(first) == "14" and sugar(second) == "14"
}

test "a save that's damaged or impossible starts a fresh tree" {
  tab = open_game(moves: [:abandon(0), :nudge(900, 2), :reach(9000), :thicken(77)])
  expect sugar(tab) == "14"
  tab.store(:local, "game", "\{not json")
  tab.reload()
  expect sugar(tab) == "14"
  pass_season(tab)
  expect tab.is_visible("Year 1 · Storms")
}

test "the game goes on when it can't be saved, and is saved whole once it can be" {
  tab = open_game()
  tab.set_storage_full(true)
  pass_season(tab)
  expect tab.is_visible("Year 1 · Storms")
  pass_season(tab)
  tab.set_storage_full(false)
  pass_season(tab)
  tab.reload()
  expect tab.is_visible("Year 1 · Dry season")
}

test "a tab that slept on an old ending can't plant over the fig that's been raised since" {
  tab = open_game(moves: play_through(:idle, 2).1)
  elsewhere = Record { seed: 7, moves: [:pass_season, :pass_season] }
  save_unheard(tab, elsewhere)
  tab.click("Plant on new ground")
  expect saved_moves(tab) == elsewhere.moves
  expect tab.is_visible("The game has moved on in another tab. Here it is as it stands.")
}

// Each way that the page changes the saved game.
type Change =
  | nudge
  | abandon
  | rest_tips
  | flip_switch
  | undo
  | pass_season
  | start_over
  | try_again

fn Change.make(self, tab: BrowserTab) {
  match self {
    :nudge => click_spot(tab, far_left)
    :abandon => {
      if not tab.is_visible("Abandon") { click_spot(tab, left_tip) }
      tab.click("Abandon")
    }
    :rest_tips => tab.click("Rest tips")
    :flip_switch => tab.click("Keep out of rock")
    :undo => tab.click("Undo")
    :pass_season => tab.click("Let the season pass")
    :start_over => for button in ["Start over", "Give it up"] { tab.click(button) }
    :try_again => tab.click("Try this ground again")
  }

  wait(1s)
}

test "a tab only changes the game that it shows, and catches up if it's behind" {
  set_time_limit(120s)
  change = each(Change.all)
  tab = open_game(
    moves: if change == :try_again { play_through(:idle, 2).1 } else { [:thicken(2)] }
  )
  elsewhere = Record { seed: 2, moves: [:thicken(2), :pass_season, :thicken(3)] }
  save_unheard(tab, elsewhere)
  change.make(tab)
  expect tab.stored(:local, "game") == json.encode(elsewhere) and tab.is_visible("Year 1 · Storms")

  if change == :try_again { return }
  change.make(tab)
  expect tab.stored(:local, "game") != json.encode(elsewhere)
}

test "Undo does nothing in a tab that's behind and has nothing to undo" {
  tab = open_game()
  elsewhere = Record { seed: 2, moves: [:pass_season, :thicken(1)] }
  save_unheard(tab, elsewhere)
  tab.press("u")
  wait(1s)
  expect tab.is_visible("Year 1 · First rains") and tab.count(css(".toast")) == 0
  expect saved_moves(tab) == elsewhere.moves
}

const unread_notice = "Your saved game couldn't be read, so this is a new one."

fn open_with_save(text: Str) -> BrowserTab {
  tab = open_game()
  tab.store(:local, "game", text, is_heard: false)
  tab.reload()
  wait(500ms)
  tab
}

test "a save that can't be read gives a notice until the first move, and its text is kept" {
  set_time_limit(120s)
  text = each("not json", `{"seed":2,"moves":["pass_se`)
  tab = open_with_save(text)
  expect sugar(tab) == "14" and tab.is_visible(unread_notice)
  wait(1m)
  expect tab.is_visible(unread_notice)
  pass_season(tab)
  expect not tab.is_visible(unread_notice) and tab.stored(:local, "game.unread") == text
  tab.reload()
  wait(500ms)
  expect sugar(tab) == "19" and not tab.is_visible(unread_notice)
}

test "there's a notice just when something is saved that isn't a game" {
  set_time_limit(120s)
  tab = open_game()
  expect not tab.is_visible(unread_notice)
  whole = json.encode(Record { seed: 7, moves: [:thicken(1), :pass_season] })
  cut_short = List.filled_by(4, quarter => "{whole.first_bytes(whole.size * quarter / 4)}")
  misshapen: List<Text> = [
    "null",
    `{}`,
    `{"seed":2,"moves":["fly"]}`,
    `{"seed":2,"moves":[{"rest":-1}]}`,
  ]
  games: List<Text> = [whole, `{"seed":2}`, `{"seed":2,"moves":[{"abandon":0}]}`]
  for text in cut_short + misshapen + games {
    tab.store(:local, "game", text, is_heard: false)
    tab.reload()
    wait(500ms)
    expect tab.is_visible(unread_notice) == not games.has(text)
  }
}

test "a screen reader hears of an unread save, in a live region that's already there" {
  tab = open_with_save("not json")
  tab.reload()
  expect tab.attribute(css(".toasts"), "aria-live") == "polite" and tab.count(css(".toast")) == 0
  wait(500ms)
  expect tab.has_text(css(".toasts"), unread_notice)
}

test "an unread save's notice outlasts all that isn't a move, and stays away once it's dismissed" {
  tab = open_with_save("not json")
  click_spot(tab, left_tip)
  for key in ["escape", "u", "t", "a"] { tab.press(key) }
  for button in ["How to play", "Back to the fig"] { tab.click(button) }
  expect tab.is_visible(unread_notice)
  tab.click(each("OK", "Dismiss"))
  wait(1s)
  expect not tab.is_visible(unread_notice) and tab.stored(:local, "game") == "not json"
}

test "dismissing the notice leaves an unread save alone, so a reload gives the notice again" {
  tab = open_with_save("not json")
  tab.click("OK")
  wait(1s)
  expect not tab.is_visible(unread_notice)
  tab.reload()
  wait(500ms)
  expect tab.is_visible(unread_notice)
  expect tab.stored(:local, "game") == "not json" and tab.stored(:local, "game.unread") is none
}

test "any move ends an unread save's notice for good, even if it can't be saved and is undone" {
  set_time_limit(120s)
  change = each(Change.all.filter(kind => kind is not :undo | :try_again))
  tab = open_with_save("not json")
  expect tab.is_visible(unread_notice)
  tab.set_storage_full(true)
  change.make(tab)
  expect not tab.is_visible(unread_notice)
  tab.press("u")
  wait(1s)
  expect not tab.is_visible(unread_notice)
}

test "a fig that's showing isn't called new when its save is damaged, and the next move saves it" {
  tab = open_game(moves: [:pass_season])
  tab.store(:local, "game", "not json")
  wait(1s)
  expect tab.is_visible("Year 1 · Storms") and not tab.is_visible(unread_notice)
  pass_season(tab)
  expect saved_moves(tab) == [:pass_season, :pass_season]
}
