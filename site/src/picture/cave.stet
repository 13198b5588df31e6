// The cave and its pool.
import browser
import math { pi }
import random { Rng }
import ../rules/karst { cave_half_width, pool_y, roof_y }
import ./brush {
  Pen, Point, band, between, bumps, dot, glow, line, outline, oval, point, polygon, sample, wash,
}

const far_shore = pool_y - 8.0

pub fn paint_cave(pen: Pen) {
  var rng = random.new(11)
  for blur in 1..=10 {
    line(pen, walls(), 9.0 * F64(blur), "rgb(40 150 150 / 0.014)")
  }

  pen.save()
  outline(pen, walls())
  pen.clip()
  wash(pen, band(660.0, 1000.0), 680.0, pool_y, ["#04121a", "#072530", "#0d4650"])
  glow(pen, point(0.0, pool_y + 20.0), 380.0, "50 220 205", 0.3)
  for _ in 0..46 {
    paint_stalactite(pen, 130.0, "rgb(3 20 28 / 0.22)", edit rng)
  }

  wash(pen, band(far_shore, 1000.0), far_shore, 990.0, ["#35c4bb", "#11899a", "#083f5c"])
  glow(pen, point(0.0, pool_y + 20.0), 260.0, "170 255 235", 0.22)
  line(pen, band(far_shore, 0.0)[..2], 1.2, "rgb(200 255 245 / 0.55)")
  for _ in 0..60 { paint_stalactite(pen, 38.0, "#27393b", edit rng) }
  for blur in 1..=12 { line(pen, walls(), 5.0 * F64(blur), "rgb(4 20 28 / 0.075)") }
  pen.restore()
}

fn walls() -> List<Point> {
  dome = sample(160, share => {
    x = -cave_half_width * (pi * share).cos()
    point(x + 6.0 * bumps(share * 50.0), roof_y(x) - 3.0 + 6.0 * bumps(share * 64.0))
  })

  floor = sample(80, share => {
    depth = 80.0 * (pi * share).sin() + 5.0 * bumps(share * 40.0)
    point(cave_half_width * (pi * share).cos(), pool_y + depth)
  })

  dome + floor
}

fn paint_stalactite(pen: Pen, longest: F64, color: Str, edit rng: Rng) {
  x = between(edit rng, -0.93, 0.93) * cave_half_width
  length = longest * (0.25 + 0.75 * rng.float().powi(2))
  spike = sample(12, share => {
    across = 2.0 * share - 1.0
    spread = x + across * (6.0 + length * 0.14)
    point(spread, roof_y(spread) - 10.0 + (length + 10.0) * (1.0 - across.abs()).pow(1.4))
  })

  polygon(pen, spike, color)
}

// Blind fish, glints on the water, and motes in the air.
pub fn paint_cave_life(pen: Pen, seconds: F64) {
  var rng = random.new(5)
  for _ in 0..26 {
    glint = point(between(edit rng, -390.0, 370.0), between(edit rng, pool_y - 3.0, pool_y + 32.0))
    shine = (seconds * between(edit rng, 0.5, 1.2) + glint.x).sin()
    line(
      pen,
      [glint, glint + point(18.0 + 8.0 * shine, 0.0)],
      1.0,
      "rgb(215 255 248 / {0.16 + 0.16 * shine})",
    )
  }

  for _ in 0..22 {
    drift = seconds * 0.15 + between(edit rng, 0.0, 50.0)
    mote = point(
      between(edit rng, -330.0, 330.0) + 24.0 * bumps(drift),
      825.0 + 60.0 * bumps(drift * 0.6),
    )
    dot(pen, mote, 1.2, "rgb(190 255 235 / {0.3 + 0.3 * (drift * 9.0).sin()})")
  }

  for fish in 0..5 {
    paint_fish(pen, seconds * 0.07 + F64(fish) * 1.9, 944.0 + 4.0 * F64(fish))
  }
}

fn paint_fish(pen: Pen, phase: F64, level: F64) {
  body = point(230.0 * phase.sin(), level + 3.0 * (phase * 7.0).sin())
  heading = (phase.cos() * 5.0).clamp(-1.0, 1.0)
  tail = body - point(13.0 * heading, (phase * 70.0).sin())
  color = "rgb(225 245 240 / 0.55)"
  oval(pen, body, 2.0 + 5.5 * heading.abs(), 2.4, color)
  polygon(
    pen,
    [body - point(7.0 * heading, 0.0), tail + point(0.0, 3.0), tail - point(0.0, 3.0)],
    color,
  )
}
