import ./samples { well }

test "undo goes back to the start of the season, and no further" {
  var record = Record { seed: 0, moves: [:thicken(1), :pass_season, :abandon(1), :abandon(2)] }
  record.undo()
  expect record.replay(well()).fig.roots.is_living(2)
  expect not record.replay(well()).fig.roots.is_living(1)
  for _ in 0..3 { record.undo() }
  expect record.moves == [:thicken(1), :pass_season]
}

test "a record reads back as it was saved" (moves: List<Move>) {
  record = Record { seed: 5, moves }
  expect json.decode<Record>(json.encode(record)) == record
}

test "undo gives back the very game that there was before the move" (
  moves: List<Move>,
  last: Move,
) {
  var record = Record { seed: 0, moves: moves + [last] }
  with_last = record.replay(well())
  record.undo()
  expect record.replay(well()).history == with_last.history
  expect record.replay(well())
    == if last == :pass_season { with_last } else { Record { seed: 0, moves }.replay(well()) }
}

test "a move that isn't possible is skipped, and those after it still count" {
  game =
    Record { seed: 0, moves: [:abandon(0), :thicken(99), :abandon(1), :pass_season] }.replay(well())
  expect game.season() == 1 and game.fig.roots.living() == [2, 3, 4]
}
