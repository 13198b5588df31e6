// The canvas, and the loop that keeps it up to date.
import browser
import ../hand
import ../picture/marks { Marks }
import ../picture/painter { Painter }
import ../picture/scene { Scene }
import ../play

const seconds_a_change = 0.9

fn animate(canvas: HTMLCanvasElement) {
  var painter = Painter.of(canvas) else return
  painter.refit_when_restored()
  var scene = Scene(play.game), changed_at = 0.0
  loop {
    seconds = await Window.next_frame() / 1000.0
    is_calm = Window.matches_media("(prefers-reduced-motion: reduce)")
    if painter.fit() { painter.paint_still(scene) }
    if scene.game != play.game {
      scene.move_to(play.game)
      painter.begin_change(scene)
      changed_at = seconds
    }

    if scene.progress < 1.0 {
      elapsed = (seconds - changed_at) / seconds_a_change
      scene.progress = if is_calm { 1.0 } else { min(elapsed, 1.0) }
      if scene.progress == 1.0 { painter.paint_still(scene) }
    }

    marks = Marks { next: play.next, chosen: hand.chosen, caption: hand.caption }
    painter.paint_frame(scene, marks, if is_calm { 0.0 } else { seconds })
  }
}

// The canvas starts with no width, so that the first frame always fits and paints it.
pub view Stage() {
  <canvas
    id="land"
    width="0"
    role="application"
    tabindex="0"
    aria-label="The ground under the fig. The arrow keys move from spot to spot, Enter acts, and Space takes hold of a root."
    class.aiming={hand.caption is not none}
    on.pointerdown={hand.put_down(event)}
    on.pointermove={hand.point(event)}
    on.pointerup={hand.lift(event)}
    on.pointercancel={hand.withdraw()}
    on.pointerleave={hand.withdraw()}
    on.keydown.left.prevent={hand.step(:left)}
    on.keydown.right.prevent={hand.step(:right)}
    on.keydown.up.prevent={hand.step(:up)}
    on.keydown.down.prevent={hand.step(:down)}
    on.keydown.enter={if not event.repeat { hand.act() }}
    on.keydown.space.prevent={if not event.repeat { hand.grip() }}
    on.mount={await animate(element)}
  ></canvas>
  <p id="caption" class="sr-only" role="status">
    if hand.caption is some(caption) { {caption.spoken()} }
  </p>
}
