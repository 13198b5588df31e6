// The roots, with their hairs, the threads that hang in the cave, and the water rising in them.
import browser
import random
import ../rules/karst { pool_y }
import ../rules/land { Ground }
import ../rules/roots { Roots, trunk }
import ../rules/water { Flow, drops_a_unit }
import ./brush { Pen, between, bumps, line, mix, point, ribbon, ring, sample }
import ./scene { Scene }
import ./strands { Strand, outline_width, width_of }

const living_wood = "#efd6a4"
const dead_wood = "rgb(150 140 130 / 0.5)"

// Abandoned roots stay as faint traces.
pub fn paint_dead_roots(pen: Pen, roots: Roots, strands: [Strand]) {
  pen.set_line_dash([5, 5])
  for at, root in roots.all {
    if not root.is_living { line(pen, strands[at].path(), 1.6, dead_wood) }
  }

  pen.set_line_dash(List<Int>())
}

pub fn paint_roots(pen: Pen, scene: Scene, strands: [Strand], shown: [Size]) {
  roots = scene.game.fig.roots.all
  for at in shown {
    ground = scene.game.land.spots[roots[at].spot].ground
    for tuft in 0..=Int(roots[at].girth) {
      paint_hairs(pen, strands[at], ground, 4 * at + tuft, scene.grown_share(at))
    }
  }

  // Each coat goes on every root before the next, so that no outline is drawn across a joint.
  for (margin, color) in [
    (outline_width, "rgb(40 24 12 / 0.45)"),
    (0.0, "#c79f68"),
    (-1.6, living_wood),
  ] {
    for at in shown {
      grown = scene.grown_share(at)
      if grown == 0.0 { continue }
      strand = strands[at]
      ribbon(
        pen,
        strand.path(grown: grown),
        strand.first_width + margin,
        strand.last_width + margin,
        color,
      )
    }
  }

  for at in shown { paint_grain(pen, strands[at], width_of(roots[at].girth)) }
}

fn paint_grain(pen: Pen, strand: Strand, width: F64) {
  if width < 4.0 or strand.to.y > pool_y { return }
  sideways = (strand.to - strand.from).perpendicular().normalize_or_zero()
  for twist in [0.0, 2.5] {
    grain =
      sample(12, share => strand.at(share) + sideways * (0.3 * width * (6.3 * share + twist).sin()))
    line(pen, grain, width * 0.13, "rgb(150 100 52 / 0.5)")
  }
}

// How many hairs a stretch has for each step of girth, how long they are, and how far they spread
// to the side.
table hairs_in(ground: Ground) -> (Int, F64, F64) {
  :soil            => (8, 22.0, 17.0)
  :rock or :pocket => (3, 8.0, 7.0)
  :roof            => (6, 70.0, 2.0)
  :air             => (11, 190.0, 17.0)
  :pool            => (10, 130.0, 14.0)
}

fn paint_hairs(pen: Pen, strand: Strand, ground: Ground, seed: Int, grown: F64) {
  if grown == 0.0 { return }
  var rng = random.new(seed)
  (count, longest, widest) = hairs_in(ground)
  for _ in 0..count {
    start = strand.at(rng.float() * grown)
    room = pool_y + between(edit rng, 10.0, 45.0) - start.y
    (drop, spread) =
      (min(between(edit rng, 0.3, 1.0) * longest, room), between(edit rng, -widest, widest))
    hair = sample(10, share => {
      sway = spread * (1.0 - (1.0 - share).powi(3)) + 1.6 * share * bumps(spread + 5.0 * share)
      start + point(sway, drop * share) * grown
    })

    ribbon(pen, hair, 1.3, 0.4, "rgb(238 212 164 / {between(edit rng, 0.3, 0.7)})")
  }
}

// Pulses of water climb each root that carries any. More water makes them wider and brighter.
pub fn paint_water(pen: Pen, scene: Scene, strands: [Strand], flow: Flow, seconds: F64) {
  game = scene.game
  if not game.fig.is_alive() { return }
  for at, drops in flow.carried {
    if at == trunk or drops < 50 or scene.is_growing(at) { continue }
    strength = (F64(drops) / F64(drops_a_unit)).sqrt()
    width = min(0.9 + 0.5 * strength, 3.6)
    head = 1.0 - 1.4 * (0.5 * seconds + 0.38 * F64(at)).floor_mod(1.0)
    pulse = sample(5, share => strands[at].at((head + 0.4 * share).clamp(0.0, 1.0)))
    ribbon(pen, pulse, width * 3.0, width, "rgb(90 215 255 / {min(0.1 * strength, 0.22)})")
    ribbon(pen, pulse, width, 0.4 * width, "rgb(30 165 225 / {min(0.35 + 0.3 * strength, 0.95)})")

    if game.land.spots[game.fig.roots.all[at].spot].ground == :pool {
      age = (0.3 * seconds + 0.37 * F64(at)).floor_mod(1.0)
      ring(
        pen,
        strands[at].to,
        mix(2.0, 28.0, age),
        1.0,
        "rgb(225 255 250 / {0.7 * (1.0 - age)})",
        squash: 0.22,
      )
    }
  }
}
