import test_tabs { BrowserTab, css, wait }
import ../rules/game { Move }
import ../rules/players { play_through }
import ../rules/sample_games { left_alone, root_at, starving_game }
import ../rules/samples { well }
import ../steps {
  click_spot, color_at, effect_of, far_left, figure, gauges, growth, land, left_root, left_tip,
  open_game, pass_season, season_figures, sugar, verdict,
}

test "a long root's buttons count every stretch that they'd change" {
  var game = Game(well())
  expect game.play(:reach(7)) and game.play(:pass_season) and game.play(:pass_season)

  // In the mists, the five threads down to the pool deliver 6.17 units, and five cords 17.99.
  expect thickening_effect(game, 7) == "5 sugar makes a cord: +11.8 water"
  expect game.after(:abandon(3)) is some(after)
    and abandoning_effect(game, after) == "5 stretches: −6.2 water, −1 upkeep"
}

test "thickening costs what it says, and brings the water that it says" with test_tabs {
  // The root is 39 long in soil that offers 4 units. A thread passes 90% of that, and a cord 98%.
  tab = open_game()
  click_spot(tab, left_tip)
  expect tab.is_visible("A thread in soil")
  expect tab.is_visible("It carries 3.6 water, and feels 89% of the leaves' pull.")
  expect tab.texts(css(".deed b")) == ["Thicken", "Abandon", "Rest"]
  expect effect_of(tab, "Thicken") == "1 sugar makes a cord: +0.3 water"
  expect effect_of(tab, "Abandon") == "1 stretch: −3.6 water"
  tab.click("Thicken")
  expect tab.is_visible("A cord in soil") and figure(tab, "Water") == "14" and sugar(tab) == "13"
  tab.click("Thicken")
  tab.click("Thicken")
  expect tab.is_disabled("Thicken") and tab.is_visible("It's as thick as it gets")
  expect sugar(tab) == "7"
}

test "a tree with no sugar can't thicken" with test_tabs {
  tab = open_game(moves: [
    :thicken(2), :thicken(2), :thicken(2), :thicken(3), :thicken(3), :thicken(3),
  ])
  click_spot(tab, left_tip)
  expect sugar(tab) == "0" and tab.is_disabled("Thicken") and tab.is_visible("Needs 1 sugar")
  expect promise(tab, "Thicken") is none
}

// Looks just beside the root's end, where a pillar is wide enough to be and the water's pulse is
// faint.
fn shows_left_pillar(tab: BrowserTab) -> Bool {
  wait(1500ms)
  color = color_at(tab, land.spots[left_tip].x - 4.0, land.spots[left_tip].y)
  color.r > 200 and color.g > 170
}

test "an abandoned root gives no water and leaves the picture, until it's undone" with test_tabs {
  tab = open_game(moves: [
    :thicken(left_root),
    :thicken(left_root),
    :thicken(left_root),
    :rest_unguided,
  ])
  expect shows_left_pillar(tab)
  click_spot(tab, left_tip)
  tab.click("Abandon")
  expect gauges(tab) == ["10", "12 needed", "12", "1 will fall", "7", "in store"]
  expect figure(tab, "Made by the leaves") == "+10"
  expect not tab.is_visible("Abandon") and not shows_left_pillar(tab)
  tab.click("Undo")
  expect figure(tab, "Water") == "14" and shows_left_pillar(tab)
}

test "resting tips cost nothing, this season or the next" with test_tabs {
  tab = open_game()
  click_spot(tab, left_tip)
  tab.click("Rest")
  expect growth(tab) == "−4"
  click_spot(tab, left_tip)
  expect tab.is_visible("Stop 2 unguided tips to save sugar")
  tab.click("Rest tips")
  pass_season(tab)
  expect sugar(tab) == "25" and growth(tab) == "−0"
}

test "resting the tips spares the one that's been nudged" with test_tabs {
  tab = open_game(moves: [:reach(far_left)])
  expect tab.is_visible("Stop 2 unguided tips to save sugar") and growth(tab) == "−8"
  tab.click("Rest tips")
  expect not tab.is_visible("Rest tips") and growth(tab) == "−4"
}

test "a root carries its children's water as well as its own" with test_tabs {
  // In the storms it's offered 5 units, and its child passes it 3.9 more. It lets 80% through.
  tab = open_game(moves: [:pass_season])
  click_spot(tab, left_tip)
  expect tab.is_visible("It carries 7.2 water, and feels 80% of the leaves' pull.")
}

fn promise(tab: BrowserTab, deed: Str) -> Text? {
  tab.texts(css(".deed[aria-label='{deed}'] small")).first()
}

test "Rest tips promises an earlier death" with test_tabs {
  tab = open_game()
  expect promise(tab, "Rest tips") == "Then the fig dies in the third season of year 4"
  expect tab.attribute("Rest tips", "aria-description")
    == "Stop 3 unguided tips to save sugar. Then the fig dies in the third season of year 4"
}

test "Thicken promises to save the fig and does, and then Abandon promises its death"
    with test_tabs {
  tab = open_game(moves: play_through(:patient, 2, last_season: 11).1)
  expect sugar(tab) == "51"
    and verdict(tab) == "Outlook: the fig dies in the third season of year 6."
  click_spot(tab, 143)
  expect effect_of(tab, "Thicken") == "12 sugar makes a cord: +4.3 water, +2 upkeep"
  saved = "the fig lives, with 3 roots in the pool and 5 leaves at the fewest"
  expect promise(tab, "Thicken") == "Then {saved}"
  tab.click("Thicken")
  expect verdict(tab) == "Outlook: {saved}."
  expect season_figures(tab, 23)
    == "Year 6: Drought. Outlook: 9 water, 17 needed, ending with 5 leaves and 126 sugar."

  click_spot(tab, 43)
  expect promise(tab, "Abandon") == "Then the fig dies in the third season of year 6"
  tab.click("Abandon")
  expect verdict(tab) == "Outlook: the fig dies in the third season of year 6."
}

test "each button leaves the verdict that it promised, or the same one if it promised none"
    with test_tabs {
  set_time_limit(120s)
  tab = open_game()
  var kept = 0, changed = 0
  for deed in ["Thicken", "Abandon", "Rest"] {
    for root in left_alone(0).fig.roots.all[1..] {
      tab.press("escape")
      click_spot(tab, root.spot)
      (before, promised) = (verdict(tab), promise(tab, deed))
      tab.click(deed)
      if promised is some(text) {
        expect verdict(tab) != before and verdict(tab) == "{text.replace("Then", "Outlook:")}."
        changed += 1
      } else {
        expect verdict(tab) == before
        kept += 1
      }

      tab.click("Undo")
    }
  }

  expect kept > 0 and changed > 0
}

test "Rest promises an earlier death only when stopping the tip would bring one" with test_tabs {
  tab = open_game(moves: List.filled(3, Move.pass_season))
  click_spot(tab, 3)
  expect promise(tab, "Rest") == "Then the fig dies in the fourth season of year 4"
  tab.click("Rest")
  expect verdict(tab) == "Outlook: the fig dies in the fourth season of year 4."
  click_spot(tab, 10)
  expect tab.is_visible("Rest") and promise(tab, "Rest") is none
}

test "Thicken gives the upkeep that it adds, even where starving will keep it from being paid" {
  game = starving_game(thickenings: 2)

  // Eight ropes become pillars, which each need two sixths more.
  expect thickening_effect(game, root_at(game, 13))
    == "32 sugar makes a pillar: +0.0 water, +3 upkeep"
}
