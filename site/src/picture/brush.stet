// The few strokes that the whole picture is made of.
import browser
import math { tau }
import random { Rng }
import vectors { Vec2, vec2 }
import ../rules/land { Spot }

pub type Point = Vec2<F64>
pub type Pen = CanvasRenderingContext2D

pub fn point(x: F64, y: F64) -> Point { vec2(x, y) }

pub fn place_of(spot: Spot) -> Point { point(spot.x, spot.y) }

pub fn mix(from: F64, to: F64, share: F64) -> F64 { from + (to - from) * share }

pub fn between(edit rng: Rng, low: F64, high: F64) -> F64 { mix(low, high, rng.float()) }

// Points along a shape that's given as a function of 0 to 1.
pub fn sample(steps: Size, shape: fn(F64) -> Point) -> List<Point> {
  List.filled_by(steps + 1, step => shape(F64(step) / F64(steps)))
}

pub fn outline(pen: Pen, points: [Point]) {
  pen.begin_path()
  for corner in points { pen.line_to(corner.x, corner.y) }
}

pub fn line(pen: Pen, points: [Point], width: F64, color: Str) {
  outline(pen, points)
  pen.line_width = width
  pen.stroke_style = color
  pen.stroke()
}

pub fn polygon(pen: Pen, points: [Point], color: Str) {
  outline(pen, points)
  pen.fill_style = color
  pen.fill()
}

pub fn oval(pen: Pen, center: Point, across: F64, down: F64, color: Str, turn: F64 = 0.0) {
  pen.begin_path()
  pen.ellipse(center.x, center.y, across, down, turn, 0, tau)
  pen.fill_style = color
  pen.fill()
}

pub fn dot(pen: Pen, center: Point, radius: F64, color: Str) {
  oval(pen, center, radius, radius, color)
}

pub fn ring(pen: Pen, center: Point, radius: F64, width: F64, color: Str, squash: F64 = 1.0) {
  pen.begin_path()
  pen.ellipse(center.x, center.y, radius, radius * squash, 0, 0, tau)
  pen.line_width = width
  pen.stroke_style = color
  pen.stroke()
}

// A soft light. `rgb` is three numbers, such as "255 240 200".
pub fn glow(pen: Pen, center: Point, radius: F64, rgb: Str, strength: F64) {
  light = pen.create_radial_gradient(center.x, center.y, 0, center.x, center.y, radius)
  light.add_color_stop(0, "rgb({rgb} / {strength})")
  light.add_color_stop(1, "rgb({rgb} / 0)")
  pen.fill_style = light
  pen.fill_rect(center.x - radius, center.y - radius, 2.0 * radius, 2.0 * radius)
}

// Fills a shape with colors that are spaced evenly from `top` to `bottom`.
pub fn wash(pen: Pen, points: [Point], top: F64, bottom: F64, colors: [Str]) {
  shades = pen.create_linear_gradient(0, top, 0, bottom)
  for at, color in colors { shades.add_color_stop(F64(at) / F64(colors.size - 1), color) }
  outline(pen, points)
  pen.fill_style = shades
  pen.fill()
}

// The scenery runs this far each way, so that it fills a window of any shape.
pub const horizon = 1800.0

pub fn band(top: F64, bottom: F64) -> List<Point> {
  [point(-horizon, top), point(horizon, top), point(horizon, bottom), point(-horizon, bottom)]
}

// A band whose top edge is at `edge(x)`.
pub fn stratum(bottom: F64, edge: fn(F64) -> F64) -> List<Point> {
  top = sample(
    400,
    share => point(mix(-horizon, horizon, share), edge(mix(-horizon, horizon, share))),
  )
  top + [point(horizon, bottom), point(-horizon, bottom)]
}

// A bumpy line from about -1 to 1, which doesn't visibly repeat.
pub fn bumps(x: F64) -> F64 {
  0.55 * x.sin() + 0.3 * (2.7 * x + 1.0).sin() + 0.15 * (6.3 * x + 2.0).sin()
}

// A line with round ends, whose width changes along its length.
pub fn ribbon(pen: Pen, path: [Point], first_width: F64, last_width: F64, color: Str) {
  last = path.size - 1
  var left = List<Point>(), right = List<Point>()
  for at, center in path {
    heading = (path[min(at + 1, last)] - path[max(at - 1, 0)]).normalize_or_zero()
    side = heading.perpendicular() * (mix(first_width, last_width, F64(at) / F64(last)) / 2.0)
    left.push(center - side)
    right.push(center + side)
  }

  outline(pen, left + right.reversed())
  for (end, width) in [(path[0], first_width), (path[last], last_width)] {
    pen.move_to(end.x, end.y)
    pen.arc(end.x, end.y, width / 2.0, 0, tau)
  }

  pen.fill_style = color
  pen.fill()
}
