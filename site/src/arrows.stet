// Where the arrow keys lead, among spots that lie on no grid.
import ./picture/brush { Point, place_of, point }
import ./rules/game { Game }
import ./rules/land { Land }
import ./rules/routes { known_spots }

pub table Arrow | heading: Point {
  left          | point(-1.0, 0.0)
  right         | point(1.0, 0.0)
  up            | point(0.0, -1.0)
  down          | point(0.0, 1.0)
}

// The known spot that each arrow leads to from each spot, if there's one that way. Hidden spots
// have steps too, since another tab's new game can leave the cursor on one.
pub type Steps = Map<(Size, Arrow), Size>

// Returns steps by which the arrow keys can get from any known spot to any other. Each arrow starts
// with its best step, but those can pass a spot by. So while a spot is stranded from some goal, its
// arrow toward that goal is given a short step instead.
//
// The loop ends because no arrow is shortened twice. A short step lands nearer to the goal, and
// every nearer spot has a way there. So a spot whose arrow was already short wouldn't be stranded.
pub fn arrow_steps(game: Game) -> Steps {
  (land, known) = (game.land, known_spots(game.fig.roots, game.land).keys())
  var steps = Steps()
  for from in 0..land.spots.size {
    for arrow in Arrow.all {
      if best_step(from, arrow, known, land) is some(to) { steps[(from, arrow)] = to }
    }
  }

  while stranded(steps, known, land) is some(Stranded { from, goal }) {
    arrow = arrow_along(offset(from, goal, land))
    steps[(from, arrow)] = short_step(from, arrow, known, land)
  }

  steps
}

fn offset(from: Size, to: Size, land: Land) -> Point {
  place_of(land.spots[to]) - place_of(land.spots[from])
}

// A spot that's straight ahead beats one to the side.
fn best_step(from: Size, arrow: Arrow, known: [Size], land: Land) -> Size? {
  var ahead = List<(F64, Size)>()
  for spot in known {
    way = offset(from, spot, land)
    (along, aside) = (way.dot(arrow.heading), way.cross(arrow.heading).abs())
    if along > 0.5 * aside { ahead.push((along + 2.0 * aside, spot)) }
  }

  (try ahead.min_by(candidate => candidate.0)).1
}

// The arrow that points most nearly along a way. A diagonal counts as up or down.
fn arrow_along(way: Point) -> Arrow {
  if way.x.abs() > way.y.abs() {
    return if way.x < 0.0 { :left } else { :right }
  }

  if way.y < 0.0 { :up } else { :down }
}

// Across and down together. Of two ways that are equally long, the more level counts as shorter.
fn length_of(way: Point) -> (F64, F64) { (way.x.abs() + way.y.abs(), way.y.abs()) }

// Of the spots that an arrow points at, the one that's least far ahead. It goes no further aside
// than ahead, and overshoots none of the others, so by `length_of` it gets nearer to all of them.
fn short_step(from: Size, arrow: Arrow, known: [Size], land: Land) -> Size {
  known
      .filter(spot => spot != from and arrow_along(offset(from, spot, land)) == arrow)
      .min_by(spot => offset(from, spot, land).dot(arrow.heading))
    else panic("the arrow points at a goal")
}

// No run of steps leads from the known spot `from` to the known spot `goal`.
data Stranded { from: Size, goal: Size }

// Returns the first goal that some spot has no way to, with the nearest such spot as `from`.
// Returns none if the steps link all the known spots.
fn stranded(steps: Steps, known: [Size], land: Land) -> Stranded? {
  var comes_from = List.filled(land.spots.size, List<Size>())
  for (from, _), to in steps { comes_from[to].push(from) }

  for goal in known {
    var has_way = List.filled(land.spots.size, false), waiting: List<Size> = [goal]
    while waiting.pop() is some(spot) {
      if has_way[spot] { continue }
      has_way[spot] = true
      waiting.extend(comes_from[spot])
    }

    lost = known.filter(spot => not has_way[spot])
    if lost.min_by(spot => length_of(offset(spot, goal, land))) is some(from) {
      return Stranded { from, goal }
    }
  }

  none
}
