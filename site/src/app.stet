import browser
import ./picture/painter { Painter }
import ./picture/scene { Scene }
import ./rules/game { Game }
import ./rules/karst { carve }

var game = Game(carve(2))

fn animate(canvas: HTMLCanvasElement) {
  var painter = Painter.of(canvas) else return
  loop {
    now = await Window.next_frame()
    if painter.fit() { painter.paint_still(Scene { before: @game, game: @game }) }
    painter.paint_frame(@game, now / 1000.0)
  }
}

view Page() {
  <main class="game dark">
    <canvas
      width="0"
      role="img"
      aria-label="The ground under the fig"
      on.mount={await animate(element)}
    ></canvas>
  </main>
}
