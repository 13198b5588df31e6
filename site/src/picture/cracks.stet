// The cracks that the fig knows of, and how damp each spot is.
import browser
import ../rules/game { Game }
import ../rules/land { Spot }
import ../rules/routes { known_spots }
import ./brush { Pen, Point, bumps, dot, glow, oval, place_of, point, ribbon, ring, sample }

const darkness = "#262019"

pub fn paint_cracks(pen: Pen, game: Game) {
  spots = game.land.spots
  clarity = clarity_of_spots(game)
  for at, spot in spots {
    for crack in spot.cracks {
      if not (spot.ground.is_rock() or spots[crack.to].ground.is_rock()) { continue }
      paint_crack(pen, spot, place_of(spots[crack.to]), clarity[at], clarity[crack.to])
    }
  }

  for at, spot in spots {
    pen.global_alpha = clarity[at]
    if spot.ground == :pocket { paint_pocket(pen, spot, spot.dampness(game.weather())) }
    if not game.is_over() and not game.fig.roots.fills(at) {
      paint_open_spot(pen, spot, spot.dampness(game.weather()))
    }
  }

  pen.global_alpha = 1
}

// From 0 for a hidden spot to 1 for a known one. The whole maze shows faintly once the game is
// over.
fn clarity_of_spots(game: Game) -> List<F64> {
  known = known_spots(game.fig.roots, game.land)
  hidden = if game.is_over() { 0.3 } else { 0.0 }
  List.filled_by(game.land.spots.size, at => if known.has(at) { 1.0 } else { hidden })
}

// Paints the half of a crack that's nearer to `spot`. It tapers away if the far end is hidden.
fn paint_crack(pen: Pen, spot: Spot, to: Point, clarity: F64, far_clarity: F64) {
  if clarity == 0.0 { return }
  from = place_of(spot)
  sideways = (to - from).perpendicular().normalize_or_zero()
  path = sample(6, share => {
    along = from.mix(to, 0.51 * share)
    along + sideways * (9.0 * share * (1.0 - share) * bumps(along.x * 0.4 + along.y * 0.3))
  })

  pen.global_alpha = clarity

  // The pool's light leaks into the two cracks that lead to it.
  if spot.ground == :roof { glow(pen, from.mix(to, 0.2), 34.0, "90 240 220", 0.5) }
  width = if spot.ground == :soil { 0.5 } else { 7.5 }
  ribbon(pen, path, width, 4.0 * min(1.0, 4.0 * far_clarity), darkness)
}

fn paint_pocket(pen: Pen, spot: Spot, dampness: Int) {
  center = place_of(spot) + point(0.0, 3.0)
  pen.save()
  oval(pen, center, 21.0, 14.0, darkness)
  pen.clip()
  pen.fill_style = "#2f86a6"
  pen.fill_rect(center.x - 21.0, center.y + 13.0 - 0.2 * F64(dampness), 42, 30)
  pen.restore()
}

// A damp spot is a blue bead, which is larger the damper it is. A dry one is an empty ring.
fn paint_open_spot(pen: Pen, spot: Spot, dampness: Int) {
  (center, share) = (place_of(spot), F64(dampness) / 100.0)
  if spot.ground is :roof | :air | :pool {
    dot(pen, center, 1.8, "rgb(200 255 245 / 0.4)")
  } else if dampness < 10 {
    ring(pen, center, 2.8, 1.2, "rgb(232 196 150 / 0.65)")
  } else {
    glow(pen, center, 8.0 + 20.0 * share, "70 170 235", 0.42 * share)
    dot(pen, center, 1.6 + 3.2 * share, "#7cc9f2")
  }
}
