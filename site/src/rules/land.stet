// The ground under the fig, as a network: roots grow from spot to spot, along cracks.
import ./calendar { Weather }

// `yield` is how many drops a root drinks here for each point of dampness, and `toll` is the sugar
// that it takes to grow here.
pub table Ground | label: Str        | yield: Size | toll: Size {
  soil           | "soil"            | 50          | 2
  rock           | "limestone"       | 2           | 5
  pocket         | "a rain pocket"   | 140         | 5
  roof           | "the cave's roof" | 0           | 3
  air            | "the cave's air"  | 0           | 5
  pool           | "the cenote"      | 400         | 5
}

// A rain pocket is a hollow in the limestone. The cave's roof counts as the cave.
pub fn Ground.is_rock(self) -> Bool { self is :rock | :pocket }

pub type Dampness = Int where 0 <= it <= 100

// A way out of a spot. `to` is a position in the land's spots.
pub data Crack { to: Size, length: Size }

pub data Spot {
  x: F64,
  y: F64,
  ground: Ground,
  layer: Size = 0,     // How many rows of spots lie between this one and the rain.
  seep: Dampness = 0,  // The dampness that water nearby gives it in any weather.
  cracks: List<Crack> = [],
}

pub data Land { spots: List<Spot> }

// The spot that the trunk stands on.
pub const trunk_spot = 0

pub fn Spot.dampness(self, weather: Weather) -> Dampness {
  match @ground {
    :soil => (weather.soak + weather.soak_change * @layer).clamp(0, 100)
    :rock => max(@seep, weather.soak - 20 * @layer).clamp(0, 100)
    :pocket => weather.pocket
    :roof => 80
    :air => 90
    :pool => 100
  }
}

pub fn Spot.distance_to(self, x: F64, y: F64) -> F64 { (@x - x).hypot(@y - y) }

pub fn Land.add(edit self, take spot: Spot) -> Size {
  @spots.push(spot)
  @spots.size - 1
}

// Opens a crack that roots can follow in either direction.
pub fn Land.join(edit self, a: Size, b: Size) {
  length = @spots[a].distance_to(@spots[b].x, @spots[b].y).to_int_clamped(1, 1000)
  @spots[a].cracks.push(Crack { to: b, length })
  @spots[b].cracks.push(Crack { to: a, length })
}

pub fn Land.crack_between(self, from: Size, to: Size) -> Crack? {
  @spots[from].cracks.first_where(crack => crack.to == to)
}

// A toll as the claims read it. This answers for any number, so it leaves no call out of a claim.
pub spec fn toll_at(spot: Size, land: Land) -> Int {
  if spot < land.spots.size { land.spots[spot].ground.toll } else { 0 }
}

pub fn Land.toll(self, spot: Size) -> Int {
  // No ground is free to grow in.
  claim result == toll_at(spot, self) and result > 0

  @spots[spot].ground.toll
}

pub fn Land.spots_of(self, ground: Ground) -> List<Size> {
  var found = List<Size>()
  for at, spot in @spots {
    if spot.ground == ground { found.push(at) }
  }

  found
}

// Gives each spot that's within `limit` cracks of one of `starts`, with how many cracks away it is.
pub fn Land.spread(self, starts: [Size], limit: Size) -> Map<Size, Int> {
  var steps: Map<Size, Int> = Map.of(starts, start => (start, 0))
  var edge: List<Size> = starts
  for step in 1..=limit {
    var next = List<Size>()
    for crack in edge.flat_map(at => @spots[at].cracks) {
      if steps.has(crack.to) { continue }
      steps[crack.to] = step
      next.push(crack.to)
    }

    edge = next
  }

  steps
}
