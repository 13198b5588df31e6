// The keyboard's shortcuts.
import widgets/shortcuts { Command }
import ./hand
import ./play

pub type Order = pass_season | undo | thicken | abandon | rest | keep_out_of_rock | let_go

pub const commands: List<Command<Order>> = [
  Command { id: Order.pass_season, label: "Let the season pass", keys: "n" },
  Command { id: Order.thicken, label: "Thicken the chosen root", keys: "t" },
  Command { id: Order.abandon, label: "Abandon the chosen root", keys: "a" },
  Command { id: Order.rest, label: "Rest the chosen tip, or all unguided tips", keys: "r" },
  Command { id: Order.keep_out_of_rock, label: "Keep out of rock, on or off", keys: "k" },
  Command { id: Order.undo, label: "Undo", keys: "u" },
  Command { id: Order.let_go, label: "Let go", keys: "escape" },
]

var listener = shortcuts.Listener()

pub fn press(event: KeyEvent) {
  // A key that's held down would run through the years.
  if event.repeat { return }
  order = @listener.press(event, commands) else return
  match (order, hand.chosen) {
    (:pass_season, _) => play.pass_season()
    (:undo, _) => play.undo()
    (:keep_out_of_rock, _) => play.make(:keep_out_of_rock(not play.game.fig.keeps_out_of_rock))
    (:let_go, _) => hand.let_go()
    (:thicken, some(root)) => play.make(:thicken(root))
    (:abandon, some(root)) => play.make(:abandon(root))
    (:rest, some(root)) => play.make(:rest(root))
    (:rest, none) => play.make(:rest_unguided)
    (:thicken | :abandon, none) => return
  }
}
