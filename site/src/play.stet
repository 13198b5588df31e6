// The game that's being played, which is saved after every move.
import storage
import widgets/toasts
import ./rules/game { Move }
import ./rules/karst { carve }
import ./rules/outlook { Outlook, outlook_of }
import ./rules/record { Record }

// Everyone starts on this land, whose maze is a forgiving one.
pub const first_seed = 2

live saved = storage.slot("game", Record { seed: first_seed })

pub live seed = @saved.value.seed
live land = carve(@seed)
pub live game = @saved.value.replay(@land)
pub live can_undo = @saved.value.can_undo()

// The game as it will be when this season has passed, for the picture's arrows and crosses.
pub live next = @game.after(:pass_season)

pub live outlook: Outlook? = if @game.is_over() { none } else { outlook_of(@game) }

// A move gives the slot a game of its own, even if it can't be saved. That stops this task, and its
// toast goes with it.
task tell_of_unread_save {
  run while @saved.is_unreadable and @saved.found is none

  // A screen reader passes over a toast that appears together with the page.
  await sleep(300ms)
  notice = "Your saved game couldn't be read, so this is a new one."
  _ = await toasts.show_with_button(notice, "OK", kind: :warning, duration: 0s)
}

// Every change is saved here. A tab that has slept misses what others save, and mustn't act on a
// game that its player hasn't seen.
fn save(record: Record) {
  shown = copy @saved.value
  was_behind = @saved.change(it => {
    if it != shown { return true }
    it = record
    false
  })

  if was_behind {
    toasts.show("The game has moved on in another tab. Here it is as it stands.")
  }
}

// A move that isn't possible does nothing.
pub fn make(move: Move) {
  if @game.after(move) is none { return }
  save(Record { seed: @seed, moves: @saved.value.moves + [move] })
}

pub fn undo() {
  if not @can_undo { return }
  var record = copy @saved.value
  record.undo()
  save(record)
}

pub action pass_season() {
  skip if running

  make(:pass_season)

  // A season can't be undone, so a double click mustn't spend two.
  await sleep(400ms)
}

pub fn begin(new_seed: Int) { save(Record { seed: new_seed }) }
