// The canvas, and the loop that keeps it up to date.
import browser
import ../picture/painter { Painter }
import ../picture/scene { Scene }
import ../play

const seconds_a_change = 0.9

fn animate(canvas: HTMLCanvasElement) {
  var painter = Painter.of(canvas) else return
  var scene = Scene { before: play.game, game: play.game }
  var changed_at = -seconds_a_change
  loop {
    seconds = await Window.next_frame() / 1000.0
    is_calm = Window.matches_media("(prefers-reduced-motion: reduce)")
    if scene.game != play.game {
      scene = scene.moving_to(play.game)
      changed_at = seconds
    }

    if painter.fit() or scene.progress < 1.0 {
      scene.progress = if is_calm {
        1.0
      } else {
        min((seconds - changed_at) / seconds_a_change, 1.0)
      }

      painter.paint_still(scene)
    }

    painter.paint_frame(scene, if is_calm { 0.0 } else { seconds })
  }
}

pub view Stage() {
  <canvas
    width="0"
    role="img"
    aria-label="The ground under the fig"
    on.mount={await animate(element)}
  ></canvas>
}
