import ./karst { carve }
import ./samples { well }

test "undo goes back to the start of the season, and no further" {
  var record = Record { seed: 0, moves: [:thicken(1), :pass_season, :abandon(1), :abandon(2)] }
  record.undo()
  expect record.replay(well()).fig.roots.is_living(2)
  expect not record.replay(well()).fig.roots.is_living(1)
  for _ in 0..3 { record.undo() }
  expect record.moves == [:thicken(1), :pass_season]
}

test "a record reads back as it was saved" (moves: List<Move>) {
  record = Record { seed: 5, moves }
  expect json.decode<Record>(json.encode(record)) == record
}

test "undo gives back the very game that there was before the move" (
  moves: List<Move>,
  last: Move,
) {
  var record = Record { seed: 0, moves: moves + [last] }
  with_last = record.replay(well())
  record.undo()
  expect record.replay(well()).history == with_last.history
  expect record.replay(well())
    == if last == :pass_season { with_last } else { Record { seed: 0, moves }.replay(well()) }
}

test "a move that isn't possible is skipped, and those after it still count" {
  game =
    Record { seed: 0, moves: [:abandon(0), :thicken(99), :abandon(1), :pass_season] }.replay(well())
  expect game.season() == 1 and game.fig.roots.living() == [2, 3, 4]
}

// If any test from here on fails, a change has altered the games that people have saved.
test "a saved game of nudges, thickenings and cuts comes out as it always has" {
  record = json.decode<Record>("""
    \{"seed":2,"moves":["pass_season",\{"thicken":1},\{"thicken":2},\{"thicken":3},"pass_season",
    "pass_season",\{"thicken":7},\{"thicken":8},\{"thicken":9},"pass_season",\{"rest":13},
    "rest_unguided",\{"reach":43},"pass_season","rest_unguided",\{"reach":68},"pass_season",
    "rest_unguided",\{"reach":79},"pass_season","rest_unguided",\{"reach":104},"pass_season",
    "rest_unguided",\{"reach":143},"pass_season",\{"reach":140},"pass_season",\{"reach":137},
    "pass_season",\{"thicken":29},\{"abandon":14},\{"reach":134},\{"call_off":134},
    \{"nudge":[2,11]},"pass_season","pass_season","pass_season","pass_season"]}
    """)
  game = record.replay(carve(record.seed))
  expect game.history.map(ledger => ledger.water)
    == [13, 29, 20, 10, 43, 53, 14, 1, 44, 53, 32, 19, 52, 22, 9]
  expect (game.fig.sugar, game.fig.leaves, game.fig.roots.living().size, game.curtain())
    == (64, 23, 39, 3)
}

test "a saved game whose tip wandered in the rock comes out as it always has" {
  record = json.decode<Record>("""
    \{"seed":2,"moves":[\{"reach":44},"pass_season","pass_season",\{"reach":43},"pass_season",
    "pass_season","pass_season","pass_season"]}
    """)
  game = record.replay(carve(record.seed))
  spots = game.fig.roots.all.map(root => root.spot)
  expect spots.filter(at => game.land.spots[at].ground != :soil) == [44, 57, 58, 43, 45, 42, 54]
  expect game.history.map(ledger => ledger.sugar) == [14, 16, 19, 12, 18, 31]
}

test "a saved game that used Keep out of rock comes out as it always has" {
  record = json.decode<Record>("""
    \{"seed":2,"moves":[\{"reach":44},"pass_season",\{"keep_out_of_rock":true},"pass_season",
    "pass_season",\{"reach":58},"pass_season","pass_season",\{"keep_out_of_rock":false},
    "pass_season"]}
    """)
  game = record.replay(carve(record.seed))
  expect game.fig.roots.all.map(root => root.spot)
    == [0, 6, 7, 19, 32, 44, 5, 8, 4, 9, 3, 10, 57, 58, 15, 22, 2, 21, 45, 1, 20]
  expect game.history.map(ledger => ledger.sugar) == [14, 21, 31, 22, 30, 42]
}

// A number that changes if any spot's ground or seep does, or any crack.
fn fingerprint(land: Land) -> Int {
  var total = 0
  for spot in land.spots {
    parts = spot.cracks.flat_map(crack => [crack.to, crack.length])
    for part in [Int(spot.ground), spot.layer, spot.seep] + parts.map(n => Int(n)) {
      total = (31 * total + part) % 1_000_000_007
    }
  }

  total
}

test "a seed carves the land that it always has" {
  expect [2, 1000, 987_654_321].map(seed => fingerprint(carve(seed)))
    == [775551438, 202042965, 249769069]
}
