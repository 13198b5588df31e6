import ./samples { well }

test "undo goes back to the start of the season, and no further" {
  var record = Record { seed: 0, moves: [:thicken(1), :pass_season, :abandon(1), :abandon(2)] }
  record.undo()
  expect record.replay(well()).fig.roots.is_living(2)
  expect not record.replay(well()).fig.roots.is_living(1)
  for _ in 0..3 { record.undo() }
  expect record.moves == [:thicken(1), :pass_season]
}

test "a record reads back as it was saved" (moves: List<Move>) {
  record = Record { seed: 5, moves }
  expect json.decode<Record>(json.encode(record)) == record
}
