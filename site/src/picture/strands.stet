// The shape of each stretch of root: a curve that flows out of its parent and into its first child.
import math { pi }
import ../rules/game { Game }
import ../rules/karst { pool_y }
import ../rules/roots { Girth }
import ./brush { Point, bumps, mix, place_of, point, sample }

pub data Strand {
  from: Point,
  to: Point,
  leaving: Point,
  arriving: Point,
  first_width: F64,
  last_width: F64,
}

// What a root's dark outline adds to its width.
pub const outline_width = 2.0

pub table width_of(girth: Girth) -> F64 {
  :thread => 2.4
  :cord   => 4.6
  :rope   => 7.4
  :pillar => 11.0
}

// A strand for each of the fig's roots, in the same order.
pub fn strands_of(game: Game) -> List<Strand> {
  roots = game.fig.roots.all
  ends = roots.map(root => place_of(game.land.spots[root.spot]))
  widths = roots.map(root => width_of(root.girth))
  down = point(0.0, 1.0)
  var strands: List<Strand> = [
    Strand {
      from: ends[0],
      to: ends[0],
      leaving: down,
      arriving: down,
      first_width: widths[0],
      last_width: widths[0],
    },
  ]

  for at in 1..roots.size {
    parent = strands[roots[at].parent]
    heading = (ends[at] - parent.to).normalize_or_zero()
    child = roots.find_where(root => root.parent == at) else at
    onward = (ends[child] - ends[at]).normalize_or_zero()
    strands.push(Strand {
      from: parent.to,
      to: ends[at],
      leaving: (parent.arriving + heading * 0.35).normalize_or_zero(),
      arriving: (heading + onward).normalize_or_zero(),
      first_width: min(widths[roots[at].parent], widths[at] * 1.6),
      last_width: if ends[at].y > pool_y { 1.7 } else { widths[at] },
    })
  }

  strands
}

// The point that's `share` of the way along: a cubic Bézier curve, with a little wander.
pub fn Strand.at(self, share: F64) -> Point {
  (span, rest) = (@to - @from, 1.0 - share)
  handle = 0.3 * span.length()
  smooth = @from * rest.powi(3)
    + (@from + @leaving * handle) * (3.0 * rest * rest * share)
    + (@to - @arriving * handle) * (3.0 * rest * share * share)
    + @to * share.powi(3)
  wander = 2.4 * (pi * share).sin() * bumps(@to.x + 4.0 * share)
  smooth + span.perpendicular().normalize_or_zero() * wander
}

pub fn Strand.path(self, grown: F64 = 1.0) -> List<Point> {
  sample(12, share => @at(share * grown))
}

// `distance` is from the middle line of the strand as it's drawn.
pub data Gap { distance: F64, is_on_strand: Bool }

pub fn Strand.gap_to(self, place: Point) -> Gap {
  path = @path()
  pieces = path.size - 1
  gaps = List.filled_by(pieces, at => {
    (span, offset) = (path[at + 1] - path[at], place - path[at])
    share = (offset.dot(span) / span.length_squared()).clamp(0.0, 1.0)
    distance = (offset - span * share).length()
    width = mix(@first_width, @last_width, (F64(at) + share) / F64(pieces)) + outline_width
    Gap { distance, is_on_strand: distance <= width / 2.0 }
  })

  gaps.min_by(gap => gap.distance) else panic("a path has pieces")
}
