import ./aim { aim_at }
import ./rules/outlook { outlook_of }
import ./rules/players { Player, play_through }
import ./rules/sample_games { left_alone, starving_game }
import ./rules/samples { well }

fn caption_at(game: Game, spot: Size) -> Caption {
  caption_for(aim_at(game, spot, none, none), game, outlook_of(game).verdict)
}

test "a caption gives a route's whole cost and how long it takes" {
  game = Game(well())
  expect caption_at(game, 4).title == "Grow here: 5 sugar, 1 season"
  expect caption_at(game, 6).title == "Grow here: 13 sugar, 2 seasons"
  expect describe_spot(game, 3) == "In soil, 48% damp"
}

test "a nudge's wait allows for the sugar that there will be" {
  expect caption_at(left_alone(0), 3).title == "Grow here: 6 sugar, 2 seasons"
  game = starving_game()
  expect caption_at(game, 39).title == "Grow here: 5 sugar, 2 seasons"
  expect caption_at(game, 44).title
    == "Grow here: 5 sugar, but its root starves before it gets there"
}

test "a nudge that the fig or the game won't last for says which" {
  expect caption_at(left_alone(22), 49).title
    == "Grow here: 9 sugar, but the fig dies before it gets there"

  // In the last season, a course of three cracks is too long, and the fig's death counts first.
  for (player, reason) in [(Player.patient, "the game ends"), (Player.shallow, "the fig dies")] {
    (game, _) = play_through(player, 2, last_season: 23)
    far = game.land.spots_of(:soil).first_where(spot => game.route(none, spot)?.course.size == 3)
    title = caption_at(game, far else panic("some soil is that far")).title
    expect title == "Grow here: 6 sugar, but {reason} before it gets there"
  }
}
