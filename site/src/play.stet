// The game that's being played, which is saved after every move.
import storage
import ./rules/game { Move }
import ./rules/karst { carve }
import ./rules/record { Record }

// Everyone starts on this land, whose maze is a forgiving one.
pub const first_seed = 2

live saved = storage.slot("game", Record { seed: first_seed })

pub live seed = @saved.value.seed
live land = carve(@seed)
pub live game = @saved.value.replay(@land)
pub live can_undo = @saved.value.can_undo()

// The game as it will be when this season has passed. The forecast is read from it, so it's exact.
pub live next = @game.after(:pass_season)

// Returns false if the move isn't possible.
pub fn make(move: Move) -> ignorable Bool {
  if @game.after(move) is none { return false }
  @saved.change(it => it.moves.push(move))
  true
}

pub fn undo() { @saved.change(it => it.undo()) }

pub action pass_season() {
  skip if running

  make(:pass_season)

  // A season can't be undone, so a double click mustn't spend two.
  await sleep(400ms)
}

pub fn begin(new_seed: Int) { @saved.set(Record { seed: new_seed }) }
