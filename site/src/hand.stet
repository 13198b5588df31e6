// The player's hand: what it's over, what it has hold of, and the root that it has chosen.
import widgets/toasts
import ./aim { Aim, aim_at }
import ./arrows { Arrow, arrow_steps }
import ./captions { Caption, caption_for }
import ./picture/camera { Camera }
import ./play
import ./pointing { spot_near }
import ./rules/land { trunk_spot }

data Press { pointer: Int, spot: Size? }

var cursor: Size? = none
var press: Press? = none
var last_chosen: Size? = none
var is_gripping = false  // Whether the keyboard has hold of the chosen root.

// A root can die while it's chosen or held, so each is looked for again in the game as it is now.
pub live chosen: Size? = if @last_chosen is some(root)
    and play.game.fig.roots.is_living(root)
    and not play.game.is_over() {
  root
} else {
  none
}

live held: Size? = if @press?.spot is some(spot) {
  play.game.fig.roots.ending_at(spot)
} else {
  none
}

// A nudge starts at the root that's being dragged from or gripped, or else at a chosen tip.
live source: Size? = if @held is not none {
  @held
} else if @is_gripping {
  @chosen
} else {
  play.game.fig.tips.first_where(tip => tip.root == @chosen)?.root
}

live aim: Aim? = if @cursor is some(spot) and not play.game.is_over() {
  aim_at(play.game, spot, @chosen, @source)
} else {
  none
}

pub live caption: Caption? = if @aim is some(aim) and play.outlook is some(outlook) {
  caption_for(aim, play.game, outlook.verdict)
} else {
  none
}

pub fn point(event: PointerEvent) {
  if @press is some(press) and press.pointer != event.id { return }
  is_inside = 0.0 <= event.x <= event.width and 0.0 <= event.y <= event.height
  place = Camera(event.width, event.height).land_point(event.x, event.y)
  @cursor = if is_inside { spot_near(play.game, place) } else { none }
}

pub fn put_down(event: PointerEvent) {
  if event.button != 0 { return }
  @press = none
  point(event)
  @press = Press { pointer: event.id, spot: @cursor }
}

// A click acts on its spot, and a drag from a root nudges it. Any other drag does nothing.
pub fn lift(event: PointerEvent) {
  began = @press else return
  if began.pointer != event.id { return }
  point(event)
  if @cursor == began.spot or (@held is not none and @aim?.intent is some(:grow(_, _))) { act() }
  @press = none
  if event.touch { @cursor = none }
}

// The arrow keys stand in for the pointer, starting from the trunk.
pub fn step(arrow: Arrow) {
  from = @cursor else trunk_spot
  @cursor = arrow_steps(play.game).get((from, arrow)) else from
}

// Space stands in for a drag: it takes hold of a root, and at an empty spot it sends that root.
pub fn grip() {
  spot = @aim?.spot else return
  root = play.game.fig.roots.ending_at(spot) else return act()
  @last_chosen = root
  @is_gripping = true
}

pub fn withdraw() {
  @press = none
  @cursor = none
}

pub fn let_go() {
  withdraw()
  @last_chosen = none
}

// Does what the caption at the cursor says.
pub fn act() {
  intent = @aim?.intent else return let_go()
  match intent {
    :choose(root) => {
      @last_chosen = root
      @is_gripping = false
    }
    :let_go => @last_chosen = none
    :grow(move, _) => {
      play.make(move)
      @last_chosen = none
    }
    :call_off(move) => play.make(move)
    :out_of_reach => toasts.show("Feel your way there first. A root senses two cracks ahead.")
  }
}
