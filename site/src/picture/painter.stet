// Puts the picture together. What seldom changes is kept on canvases of its own, so that most
// frames paint only the few things that move.
import browser
import ../rules/water { Flow }
import ./brush { Pen }
import ./camera { Camera }
import ./cave { paint_cave, paint_cave_life }
import ./cracks { paint_cracks }
import ./crown { paint_crown }
import ./ground { paint_ground }
import ./marks { Marks, paint_marks }
import ./rootwork { paint_dead_roots, paint_roots, paint_water }
import ./scene { Scene }
import ./sky { paint_rain, paint_sky }
import ./strands { Strand, strands_of }

pub type Painter {
  screen: Pen,
  scenery: Pen,  // What never changes.
  still: Pen,    // That, with all that changes only at a move.
  fading: Pen,   // The still picture from before the last move.
  strands: List<Strand> = [],
  flow: Flow = Flow { pull: [], supplied: [], carried: [] },
}

pub fn Painter.of(canvas: HTMLCanvasElement) -> Painter? {
  Painter {
    screen: try canvas.get_context("2d"),
    scenery: try document.create_element("canvas").get_context("2d"),
    fading: try document.create_element("canvas").get_context("2d"),
    still: try document.create_element("canvas").get_context("2d"),
  }
}

fn Painter.pens(self) -> List<Pen> { [@screen, @scenery, @still, @fading] }

// A canvas that the browser has lost comes back blank, with its pen reset, and each comes back in
// its own time. Taking away the screen's width has `fit` set them all up again.
pub fn Painter.refit_when_restored(self) {
  screen = @screen.canvas
  for pen in @pens() { pen.canvas.on_contextrestored(_ => screen.width = 0) }
}

// Gives each canvas a pixel for each of the screen's. Returns true if that wiped the picture.
pub fn Painter.fit(self) -> Bool {
  canvas = @screen.canvas
  sharpness = min(window.device_pixel_ratio, 2.0)
  width = (F64(canvas.client_width) * sharpness).to_int_clamped(1, 8192)
  height = (F64(canvas.client_height) * sharpness).to_int_clamped(1, 8192)
  if canvas.width == width and canvas.height == height { return false }

  camera = Camera(F64(width), F64(height))
  for pen in @pens() {
    pen.canvas.width = width
    pen.canvas.height = height
    pen.translate(camera.origin.x, camera.origin.y)
    pen.scale(camera.scale, camera.scale)
    pen.line_cap = :round
    pen.line_join = :round
  }

  paint_ground(@scenery)
  paint_cave(@scenery)
  true
}

pub fn Painter.paint_still(edit self, scene: Scene) {
  game = scene.game
  @strands = strands_of(game)
  @flow = game.flow()

  paint_sky(@still, game.weather())
  lay_over(@still, @scenery)
  paint_cracks(@still, game)
  paint_dead_roots(@still, game.fig.roots, @strands)
  paint_roots(
    @still,
    scene,
    @strands,
    game.fig.roots.living().filter(at => not scene.is_growing(at)),
  )
  paint_crown(@still, game)
}

pub fn Painter.begin_change(edit self, scene: Scene) {
  lay_over(@fading, @still)
  @paint_still(scene)
}

// The scene's game is the one that was last given to paint_still.
pub fn Painter.paint_frame(self, scene: Scene, marks: Marks, seconds: F64) {
  lay_over(@screen, @still)
  if scene.progress < 1.0 {
    lay_over(@screen, @fading, opacity: (1.0 - scene.progress).powi(2))
  }

  growing = scene.game.fig.roots.living().filter(at => scene.is_growing(at))
  paint_roots(@screen, scene, @strands, growing)
  paint_rain(@screen, scene.game.weather(), seconds)
  paint_cave_life(@screen, seconds)
  paint_water(@screen, scene, @strands, @flow, seconds)

  // The marks wait for new roots to catch up with their tips.
  if growing.all(at => scene.grown_share(at) == 1.0) {
    paint_marks(@screen, scene.game, @strands, marks, seconds)
  }
}

fn lay_over(pen: Pen, layer: Pen, opacity: F64 = 1.0) {
  pen.save()
  pen.global_alpha = opacity
  pen.reset_transform()
  pen.draw_image(layer.canvas, 0, 0)
  pen.restore()
}
