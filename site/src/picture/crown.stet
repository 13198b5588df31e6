// The fig above ground. It gets taller with age, and its foliage follows its count of leaves.
import random { Rng }
import ../rules/calendar { season_count }
import ../rules/game { Game }
import ../rules/karst { surface_y }
import ./brush { Pen, Point, between, oval, point, ribbon, sample }

const bark = "#6b5540"
const forks = 5

data Limb { from: Point, angle: F64, length: F64, width: F64 }

pub fn paint_crown(pen: Pen, game: Game) {
  size = 0.42 + 0.58 * (F64(game.season()) / F64(season_count)).pow(0.8)
  var rng = random.new(21), twigs = List<Point>()
  foot = point(0.0, surface_y - 4.0)
  for side in [-1.0, -0.4, 0.5, 1.0] {
    buttress =
      sample(8, share => foot + point(side * 30.0 * share.powi(3), 50.0 * share - 44.0) * size)
    ribbon(pen, buttress, 14.0 * size, 5.0 * size, bark)
  }

  paint_limb(
    pen,
    Limb { from: foot, angle: 0.0, length: 62.0 * size, width: 21.0 * size },
    forks,
    edit rng,
    edit twigs,
  )
  if game.fig.is_alive() { paint_foliage(pen, game, twigs, size) }
}

fn paint_limb(pen: Pen, limb: Limb, forks_left: Int, edit rng: Rng, edit twigs: List<Point>) {
  // A fig is wider than it is tall.
  span = point(1.4 * limb.angle.sin(), -0.9 * limb.angle.cos()) * limb.length
  bow = span.perpendicular() * between(edit rng, -0.4, 0.4)
  path = sample(6, share => limb.from + span * share + bow * (share * (1.0 - share)))
  ribbon(pen, path, limb.width, limb.width * 0.68, bark)
  if forks_left <= 2 { twigs.push(limb.from + span) }
  if forks_left == 0 { return }

  turns: List<F64> = if forks_left == forks { [-0.85, 0.05, 0.85] } else { [-0.45, 0.45] }
  for turn in turns {
    branch = Limb {
      from: limb.from + span,
      angle: 0.88 * limb.angle + turn + between(edit rng, -0.2, 0.2),
      length: limb.length * between(edit rng, 0.66, 0.86),
      width: limb.width * 0.6,
    }

    paint_limb(pen, branch, forks_left - 1, edit rng, edit twigs)
  }
}

fn paint_foliage(pen: Pen, game: Game, twigs: [Point], size: F64) {
  hue = leaf_hue(game)
  var rng = random.new(4)
  for _ in 0..24 * game.fig.leaves {
    offset = point(between(edit rng, -19.0, 19.0), between(edit rng, -15.0, 11.0))
    center = twigs[rng.below(twigs.size)] + offset * size

    // The top of each spray catches the light.
    lightness = between(edit rng, 24.0, 36.0) - 0.75 * offset.y
    color = "hsl({hue + offset.y} 48% {lightness}%)"
    oval(pen, center, 3.4 + 3.6 * size, 1.8 + 1.9 * size, color, turn: between(edit rng, -0.9, 0.9))
  }
}

// Leaves turn yellow when some of them have just fallen.
fn leaf_hue(game: Game) -> F64 {
  if (game.history.last()?.leaf_change else 0) < -2 { 72.0 } else { 112.0 }
}
