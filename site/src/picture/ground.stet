// The red soil and the beds of limestone, which never change.
import browser
import random { Rng }
import ../rules/karst { bedrock_y, surface_y }
import ./brush {
  Pen, Point, between, bumps, horizon, line, outline, oval, point, polygon, sample, stratum, wash,
}

const bottom = 1010.0

pub fn paint_ground(pen: Pen) {
  var rng = random.new(3)
  soil = stratum(bottom, x => surface_y + 3.0 * bumps(x / 50.0))
  wash(pen, soil, surface_y, bedrock_y, ["#3a1f16", "#6a3421", "#5a2a1b", "#3f1e15"])
  scatter_grit(pen, surface_y + 8.0, bedrock_y, 2600, edit rng)

  rock = stratum(bottom, x => bedrock_y + 7.0 * bumps(x / 23.0))
  wash(pen, rock, bedrock_y, bottom, ["#9a8a70", "#756a58", "#4a4942", "#252d2f", "#121b1f"])
  for bed in 1..=13 { paint_bed(pen, bed) }
  scatter_grit(pen, bedrock_y + 10.0, bottom, 5000, edit rng)
  for _ in 0..46 { paint_fossil(pen, edit rng) }
  shade_edges(pen, soil)
}

fn paint_bed(pen: Pen, bed: Int) {
  level = bedrock_y + 47.0 * F64(bed) + 14.0 * bumps(F64(bed) * 2.0)
  layer = stratum(bottom, x => level + 9.0 * bumps(x / 130.0 + F64(bed)) + bumps(x / 9.0))
  polygon(pen, layer, if bed % 2 == 0 { "rgb(255 240 210 / 0.035)" } else { "rgb(5 12 16 / 0.11)" })
  line(pen, layer[..layer.size - 2], 1.0, "rgb(20 16 12 / 0.14)")
}

fn scatter_grit(pen: Pen, top: F64, lowest: F64, count: Int, edit rng: Rng) {
  for _ in 0..count {
    center = point(between(edit rng, -horizon, horizon), between(edit rng, top, lowest))
    size = 0.6 + 2.6 * rng.float().powi(4)
    color = if rng.chance(0.4) { "rgb(255 230 190 / 0.09)" } else { "rgb(10 6 4 / 0.15)" }
    oval(pen, center, size * 1.6, size, color, turn: between(edit rng, -0.4, 0.4))
  }
}

// Limestone is an old sea floor, so it has shells in it. They keep clear of the cracks.
fn paint_fossil(pen: Pen, edit rng: Rng) {
  side = if rng.chance(0.5) { 1.0 } else { -1.0 }
  center = point(side * between(edit rng, 410.0, horizon), between(edit rng, 410.0, 900.0))
  (size, turn) = (between(edit rng, 7.0, 15.0), between(edit rng, 0.0, 6.0))
  spiral = sample(50, share => {
    angle = turn + 17.0 * share
    center + point(angle.cos(), angle.sin()) * (size * share.pow(1.5))
  })

  line(pen, spiral, 1.4, "rgb(255 240 210 / 0.2)")
}

// Darkens the ground to each side of where roots can grow.
fn shade_edges(pen: Pen, ground: [Point]) {
  shade = pen.create_linear_gradient(-900, 0, 900, 0)
  for (at, darkness) in [(0.0, 0.78), (0.3, 0.0), (0.7, 0.0), (1.0, 0.78)] {
    shade.add_color_stop(at, "rgb(10 15 18 / {darkness})")
  }

  outline(pen, ground)
  pen.fill_style = shade
  pen.fill()
}
