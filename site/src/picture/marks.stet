// The marks over the picture that show what's planned, and what a click would do.
import browser
import ../captions { Caption }
import ../rules/game { Game }
import ./brush { Pen, Point, dot, glow, line, place_of, point, polygon, ring }
import ./strands { Strand, width_of }

const gold = "#ffd45e"
const green = "#b5f58a"
const scorch = "#ff5a3c"

pub data Marks { next: Game?, chosen: Size?, caption: Caption? }

pub fn paint_marks(pen: Pen, game: Game, strands: [Strand], marks: Marks, seconds: F64) {
  next = marks.next else return
  if marks.chosen is some(root) { paint_choice(pen, game, strands, root) }

  for tip in game.fig.tips {
    if tip.is_guided() { paint_course(pen, game, tip.root, tip.course, gold, seconds) }
  }

  paint_coming_growth(pen, game, next)
  for at in game.fig.roots.living() {
    if not next.fig.roots.is_living(at) { paint_starving(pen, strands[at]) }
  }

  for tip in game.fig.tips {
    end = strands[tip.root].to
    glow(pen, end, 15.0 + 3.0 * (3.0 * seconds).sin(), "220 255 150", 0.55)
    dot(pen, end, 4.6, if tip.is_guided() { gold } else { green })
  }

  if marks.caption is some(caption) { paint_aim(pen, game, caption, seconds) }
}

// Rings the spot that's aimed at, under its caption, and shows the way that a nudge would take.
fn paint_aim(pen: Pen, game: Game, caption: Caption, seconds: F64) {
  if caption.aim.intent is :grow(_, route) {
    paint_course(pen, game, route.root, route.course, "white", seconds)
  }

  place = place_of(game.land.spots[caption.aim.spot])
  ring(pen, place, 12.0, 1.5, "white")
  paint_caption(pen, place, caption)
}

// Lights up the stretches that thickening would change.
fn paint_choice(pen: Pen, game: Game, strands: [Strand], root: Size) {
  for at in game.fig.roots.bottleneck(root) {
    line(
      pen,
      strands[at].path(),
      width_of(game.fig.roots.all[at].girth) + 7.0,
      "rgb(255 255 255 / 0.28)",
    )
  }

  ring(pen, strands[root].to, 11.0, 2.5, "white")
}

fn paint_course(pen: Pen, game: Game, root: Size, course: [Size], color: Str, seconds: F64) {
  path = ([game.fig.roots.all[root].spot] + course).map(at => place_of(game.land.spots[at]))
  pen.set_line_dash([2, 6])
  pen.line_dash_offset = -12.0 * seconds
  line(pen, path, 2.2, color)
  pen.set_line_dash(List<Int>())
  ring(pen, path[course.size], 8.0, 2.4, color)
}

// An arrow for each stretch that will grow when this season passes.
fn paint_coming_growth(pen: Pen, game: Game, next: Game) {
  for root in next.fig.roots.all[game.fig.roots.all.size..] {
    from = place_of(game.land.spots[next.fig.roots.all[root.parent].spot])
    to = place_of(game.land.spots[root.spot])
    (head, ahead) = (from.mix(to, 0.6), (to - from).normalize_or_zero() * 5.0)
    color = if game.fig.tips.any(tip => tip.course.has(root.spot)) { gold } else { green }
    line(pen, [from, head], 1.0, color)
    polygon(
      pen,
      [head + ahead, head - ahead + ahead.perpendicular(), head - ahead - ahead.perpendicular()],
      color,
    )
  }
}

// Crosses out a stretch that will starve when this season passes.
fn paint_starving(pen: Pen, strand: Strand) {
  line(pen, strand.path(), 2.4, scorch)
  middle = strand.at(0.5)
  for (width, color) in [(7.5, "#1a0d08"), (3.5, scorch)] {
    for arm in [point(8.0, 8.0), point(8.0, -8.0)] {
      line(pen, [middle - arm, middle + arm], width, color)
    }
  }
}

data Row { text: Text, font: Text, color: Text }

// Breaks text between its words, into rows that are no wider than `room`.
fn wrap(pen: Pen, text: Str, room: F64, font: Str, color: Str) -> List<Row> {
  pen.font = font
  var rows = List<Text>()
  for word in text.words() {
    if rows.last() is some(last) and pen.measure_text("{last} {word}").width <= room {
      rows[rows.size - 1].add(" {word}")
    } else {
      rows.push(word)
    }
  }

  rows.map(row => Row { text: row, font, color })
}

// A caption stays the same size on the screen, however small the land is drawn.
fn paint_caption(pen: Pen, spot: Point, caption: Caption) {
  (screen_width, transform) = (F64(pen.canvas.client_width), pen.get_transform())
  pixel = F64(pen.canvas.width) / screen_width / transform.a
  pen.save()
  (widest, small) = (screen_width - 28.0, "12px system-ui, sans-serif")
  rows = wrap(pen, caption.title, widest, "600 13px system-ui, sans-serif", "#fff6e2")
    + wrap(pen, caption.promise else "", widest, small, gold)
    + wrap(pen, caption.detail, widest, small, "#9fd6f5")
  var width = 0.0
  for row in rows {
    pen.font = row.font
    width = max(width, pen.measure_text(row.text).width + 20.0)
  }

  height = 12.0 + 16.0 * F64(rows.size)
  (room, top) = (max(380.0 - pixel * width / 2.0, 0.0), -transform.f / transform.a)
  pen.translate(spot.x.clamp(-room, room), max(spot.y - 50.0 - height * pixel, top))
  pen.scale(pixel, pixel)

  pen.begin_path()
  pen.round_rect(-width / 2.0, 0, width, height, [8])
  pen.fill_style = "rgb(12 20 22 / 0.85)"
  pen.fill()

  pen.text_align = :center
  for at, row in rows {
    pen.font = row.font
    pen.fill_style = row.color
    pen.fill_text(row.text, 0, 19 + 16 * at)
  }

  pen.restore()
}
