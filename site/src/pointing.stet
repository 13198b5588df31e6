// Which spot a place in the picture means.
import ./picture/brush { Point, place_of }
import ./picture/strands { strands_of }
import ./rules/game { Game }
import ./rules/routes { known_spots }

// How far from a spot or a root a click may land.
const grasp = 36.0

// A click this near a spot is right on it. That takes in the largest bead, and a tip's dot.
const bead_radius = 5.0

// The earlier case wins, whichever is nearer.
type Hit = on_spot | on_root | miss

data Candidate { spot: Size, hit: Hit, distance: F64 }

// The known spot that a place is right on, or else the root that it's on, or else the nearest of
// either. A stretch of root counts as the spot where it ends.
pub fn spot_near(game: Game, place: Point) -> Size? {
  var candidates = List<Candidate>()
  for spot in known_spots(game.fig.roots, game.land) {
    distance = (place - place_of(game.land.spots[spot])).length()
    hit: Hit = if distance <= bead_radius { :on_spot } else { :miss }
    candidates.push(Candidate { spot, hit, distance })
  }

  strands = strands_of(game)
  for root in game.fig.roots.living() {
    (spot, gap) = (game.fig.roots.all[root].spot, strands[root].gap_to(place))
    hit: Hit = if gap.is_on_strand { :on_root } else { :miss }
    candidates.push(Candidate { spot, hit, distance: gap.distance })
  }

  best = try candidates.min_by(candidate => (Int(candidate.hit), candidate.distance))
  if best.distance <= grasp { best.spot } else { none }
}
