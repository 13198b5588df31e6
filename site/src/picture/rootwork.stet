// The roots, with their hairs, the threads that hang in the cave, and the water rising in them.
import browser
import random
import ../rules/game { Game }
import ../rules/karst { pool_y }
import ../rules/land { Ground }
import ../rules/roots { trunk }
import ../rules/water { Flow, drops_a_unit }
import ./brush { Pen, between, bumps, dot, line, mix, point, ribbon, ring, sample }
import ./scene { Scene }
import ./strands { Strand, width_of }

const living_wood = "#efd6a4"
const dead_wood = "rgb(150 140 130 / 0.5)"

pub fn paint_roots(pen: Pen, scene: Scene, strands: [Strand]) {
  roots = scene.game.fig.roots
  pen.set_line_dash([5, 5])
  for at, root in roots.all {
    if not root.is_living { line(pen, strands[at].path(), 1.6, dead_wood) }
  }

  pen.set_line_dash(List<Int>())

  for at in roots.living() {
    ground = scene.game.land.spots[roots.all[at].spot].ground
    paint_hairs(pen, strands[at], ground, roots.all[at].spot, grown_share(scene, at))
  }

  // All the outlines go first, so that none is drawn across a joint.
  for (margin, color) in [(2.2, "#3d2614"), (0.0, living_wood)] {
    for at in roots.living() {
      grown = grown_share(scene, at)
      if grown == 0.0 { continue }
      width = width_in(scene, at)
      flare = min(width_in(scene, roots.all[at].parent), width * 1.6)
      ribbon(pen, strands[at].path(grown: grown), flare + margin, width + margin, color)
    }
  }

  for at in roots.living() { paint_grain(pen, strands[at], width_in(scene, at)) }
}

fn width_in(scene: Scene, at: Size) -> F64 {
  scene.blend(game => width_of(game.fig.roots.all.get(at)?.girth else :thread))
}

// A new root grows in the first half of a change, or in the second if its parent is new too.
fn grown_share(scene: Scene, at: Size) -> F64 {
  old_count = scene.before.fig.roots.all.size
  if at < old_count { return 1.0 }
  delay = if scene.game.fig.roots.all[at].parent < old_count { 0.0 } else { 1.0 }
  (2.0 * scene.progress - delay).clamp(0.0, 1.0)
}

fn paint_grain(pen: Pen, strand: Strand, width: F64) {
  if width < 4.0 { return }
  sideways = (strand.to - strand.from).perpendicular().normalize_or_zero()
  for twist in [0.0, 2.5] {
    grain =
      sample(12, share => strand.at(share) + sideways * (0.3 * width * (6.3 * share + twist).sin()))
    line(pen, grain, width * 0.13, "rgb(150 100 52 / 0.5)")
  }
}

// How many hairs a stretch has, how long they are, and how far they spread to the side.
table hairs_in(ground: Ground) -> (Int, F64, F64) {
  :soil            => (7, 16.0, 14.0)
  :rock or :pocket => (3, 8.0, 7.0)
  :roof            => (6, 70.0, 2.0)
  :air             => (8, 170.0, 17.0)
  :pool            => (7, 120.0, 12.0)
}

fn paint_hairs(pen: Pen, strand: Strand, ground: Ground, seed: Int, grown: F64) {
  if grown == 0.0 { return }
  var rng = random.new(seed)
  (count, longest, widest) = hairs_in(ground)
  for _ in 0..count {
    start = strand.at(rng.float() * grown)
    room = pool_y + between(edit rng, 10.0, 45.0) - start.y
    (drop, spread) =
      (min(between(edit rng, 0.3, 1.0) * longest, room), between(edit rng, -widest, widest))
    hair = sample(10, share => {
      sway = spread * (1.0 - (1.0 - share).powi(3)) + 1.6 * share * bumps(spread + 5.0 * share)
      start + point(sway, drop * share) * grown
    })

    ribbon(pen, hair, 1.3, 0.4, "rgb(238 212 164 / {between(edit rng, 0.3, 0.7)})")
  }
}

// Beads of water climb each root that carries any. More water makes more and larger beads.
pub fn paint_water(pen: Pen, scene: Scene, strands: [Strand], flow: Flow, seconds: F64) {
  game = scene.game
  for at, drops in flow.carried {
    if at == trunk or drops < 50 or grown_share(scene, at) < 1.0 { continue }
    strength = (F64(drops) / F64(drops_a_unit)).sqrt()
    beads = strength.ceil().to_int_clamped(1, 4)
    for bead in 0..beads {
      climbed = (0.55 * seconds + F64(bead) / F64(beads)).floor_mod(1.0)
      (center, radius) = (strands[at].at(1.0 - climbed), min(1.0 + 0.45 * strength, 3.2))
      dot(pen, center, radius + 0.8, "#1590c0")
      dot(pen, center, radius * 0.6, "#d5fbff")
    }

    if game.land.spots[game.fig.roots.all[at].spot].ground == :pool {
      age = (0.3 * seconds + 0.37 * F64(at)).floor_mod(1.0)
      ring(
        pen,
        strands[at].to,
        mix(2.0, 28.0, age),
        1.0,
        "rgb(225 255 250 / {0.7 * (1.0 - age)})",
        squash: 0.22,
      )
    }
  }
}
