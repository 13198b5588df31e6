import test_tabs { BrowserTab, TestColor, wait }
import ../picture/strands { strands_of }
import ../rules/game { Move }
import ../rules/players { play_through }
import ../rules/sample_games { starving_game, starving_moves }
import ../steps {
  color_at, far_left, far_right, is_green, land, left_tip, open_game, pass_season, point_at,
  right_tip, shows_arrow,
}

with test_tabs

fn color_of(tab: BrowserTab, spot: Size) -> TestColor {
  color_at(tab, land.spots[spot].x, land.spots[spot].y)
}

fn is_blue(color: TestColor) -> Bool { color.b > color.r + 60 }

fn is_gold(color: TestColor) -> Bool { color.r > 240 and color.b < 120 }

fn is_wood(color: TestColor) -> Bool { color.r > 170 and color.r > color.g > color.b }

test "a spot is blue in the rain, and not in a drought" {
  tab = open_game(moves: [:rest_unguided] + List.filled(6, Move.pass_season))
  expect is_blue(color_of(tab, far_right))
  pass_season(tab)
  wait(1s)
  expect tab.is_visible("Year 2 · Drought") and not is_blue(color_of(tab, far_right))
}

test "an unguided tip is green, and goes where its arrow points, which is the wet topsoil" {
  tab = open_game()
  expect is_green(color_of(tab, right_tip))
  expect shows_arrow(tab, right_tip, right_tip + 1)
  pass_season(tab)
  wait(1s)
  expect is_green(color_of(tab, right_tip + 1)) and not is_green(color_of(tab, right_tip))
}

test "a nudged tip is gold, and gets two cracks along its way" {
  tab = open_game(moves: [:reach(far_left)])
  expect is_gold(color_of(tab, left_tip))
  pass_season(tab)
  wait(1s)
  expect is_gold(color_of(tab, left_tip - 2))
}

test "a pocket is hidden until a root has been near it" {
  pockets = land.spots_of(:pocket)
  tab = open_game()
  expect pockets.count(spot => is_blue(color_of(tab, spot))) == 0
  tab.close()
  later = open_game(moves: play_through(:patient, 2, last_season: 9).1)
  expect pockets.count(spot => is_blue(color_of(later, spot))) == 2
}

test "the curtain has a root in the air wherever the game has one, and nowhere else" {
  (game, moves) = play_through(:patient, 2)
  tab = open_game(moves: moves)
  tab.set_reduced_motion(true)
  wait(500ms)
  for at in land.spots_of(:air) {
    spot = land.spots[at]
    is_drawn =
      [-20.0, -8.0, 0.0, 8.0, 20.0].any(below => is_wood(color_at(tab, spot.x, spot.y + below)))
    expect is_drawn == game.fig.roots.fills(at)
  }
}

// How many of a grid of points over the young crown have a leaf on them, after two seasons.
fn leafy_points(first_moves: List<Move>) -> Int {
  tab = open_game(moves: first_moves + [:pass_season, :pass_season])
  colors =
    List.filled_by(60, at => color_at(tab, 15.0 * F64(at % 12) - 80.0, 152.0 + 10.0 * F64(at / 12)))
  tab.close()
  colors.count(color => is_green(color))
}

test "the crown shows how many leaves there are" {
  // The first fig has 25 leaves, and the second has 7.
  expect leafy_points([]) > leafy_points([:abandon(1), :abandon(2), :abandon(3)]) + 8
}

// The spots that end the stretches with a cross on them. It looks at the ends of both strokes.
fn crossed_out(tab: BrowserTab) -> List<Size> {
  wait(1500ms)
  game = starving_game()
  strands = strands_of(game)
  crossed = game.fig.roots.living().filter(at => {
    middle = strands[at].at(0.5)
    [-7.0, 7.0].all(across => {
      color = color_at(tab, middle.x + across, middle.y - 7.0)
      color.r > 240 and color.g < 110
    })
  })

  crossed.map(at => game.fig.roots.all[at].spot).sorted()
}

test "just the stretches that will starve are crossed out, until Undo saves them" {
  tab = open_game(moves: starving_moves())
  expect crossed_out(tab) == [1, 2, 13, 15, 26, 32]
  tab.click("Undo")
  expect crossed_out(tab).is_empty()
}

// Whether there's gold lettering where the middle row of a three-row caption would be.
fn shows_promise(tab: BrowserTab, spot: Size) -> Bool {
  point_at(tab, spot)
  wait(500ms)
  (x, y) = (land.spots[spot].x, land.spots[spot].y - 78.0)
  List
    .filled_by(30, across => color_at(tab, x + F64(across), y))
    .any(color => color.r > 180 and color.b < 100)
}

test "a caption's promise is painted, if it has one" {
  tab = open_game(moves: List.filled(3, Move.pass_season))
  expect shows_promise(tab, 2) and not shows_promise(tab, 3)
}
