// The keys for a row of bars, whose tooltips show as each gets the focus.
import widgets/list_keys

// Moves the focus from the bar whose id is "`row`-`at`" to another in its row.
pub fn move_along(event: KeyEvent, row: Str, at: Size, count: Size) {
  move = list_keys.move_for(event.key, :row) else return
  event.prevent_default()
  if list_keys.item_after(move, at, count, :stop, _ => true) is some(next) {
    Window.focus("{row}-{next}")
  }
}
