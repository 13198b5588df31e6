// Carves a land from a seed: soft soil, a maze of cracks in the limestone, and the cave below.
// x runs out from the trunk, and y runs down from the top of the sky.
import random { Rng }
import ./land { Land, Spot, trunk_spot }

pub const surface_y = 250.0
pub const bedrock_y = 366.0
pub const pool_y = 905.0
pub const cave_half_width = 470.0

const soil_layers = 3
const layers = 10
const entrance_count = 5
const pocket_count = 4

// A place in the staggered grid that the soil and the rock start from. Each layer has every other
// column, so a cell lies between the two below it.
data Cell { layer: Size, column: Int }

// How high the cave's dome is above a point of the pool.
pub fn roof_y(x: F64) -> F64 {
  across = min(x.abs() / cave_half_width, 1.0)
  pool_y - 222.0 * (1.0 - across.pow(2.6)).sqrt()
}

// Some mazes have a chute straight down and others would take the whole game, so this carves until
// it has one of fair length.
pub fn carve(seed: Int) -> Land {
  var rng = random.new(seed)
  loop {
    land = carve_once(edit rng)
    steps = land.spread([trunk_spot], 13)
    nearest = land.spots_of(:roof).filter_map(at => steps.get(at)).min() else continue
    if nearest >= 12 { return land }
  }
}

fn carve_once(edit rng: Rng) -> Land {
  var land = Land { spots: [Spot { x: 0.0, y: surface_y - 4.0, ground: :soil }] }
  grid = lay_grid(edit land, edit rng)
  loosen_soil(edit land, grid)
  crack_rock(edit land, grid, edit rng)
  open_entrances(edit land, grid, edit rng)
  hollow_cave(edit land, edit rng)
  open_cave(edit land, grid, edit rng)
  fill_pockets(edit land, edit rng)

  // Damp rock hints at water nearby, but doesn't tell a pocket from the cenote.
  add_seep(edit land, land.spots_of(:roof), 6)
  add_seep(edit land, land.spots_of(:pocket), 3)
  land
}

fn lay_grid(edit land: Land, edit rng: Rng) -> Map<Cell, Size> {
  var grid = Map<Cell, Size>()
  for layer in 0..layers {
    is_soil = layer < soil_layers
    level = if is_soil { surface_y + 24.0 + 35.0 * F64(layer) } else { 266.0 + 42.0 * F64(layer) }
    for column in -12..=12 {
      if (column + layer) % 2 == 0 { continue }
      x = 29.0 * F64(column) + 24.0 * (rng.float() - 0.5)
      y = level + 16.0 * (rng.float() - 0.5)
      grid[Cell { layer, column }] =
        land.add(Spot { x, y, ground: if is_soil { :soil } else { :rock }, layer })
    }
  }

  grid
}

// Each pair of spots that are side by side in the grid, or one just below the other.
fn neighbors(grid: Map<Cell, Size>, from_layer: Int, to_layer: Int) -> List<(Size, Size)> {
  var pairs = List<(Size, Size)>()
  for cell, at in grid {
    for (down, across) in [(0, 2), (1, -1), (1, 1)] {
      if cell.layer < from_layer or cell.layer + down > to_layer { continue }
      beside = Cell { layer: cell.layer + down, column: cell.column + across }
      if grid.get(beside) is some(other) { pairs.push((at, other)) }
    }
  }

  pairs
}

fn loosen_soil(edit land: Land, grid: Map<Cell, Size>) {
  for cell, at in grid {
    if cell.layer + cell.column.abs() == 1 { land.join(trunk_spot, at) }
  }

  for (a, b) in neighbors(grid, 0, soil_layers - 1) { land.join(a, b) }
}

// Kruskal's algorithm joins all the rock into one maze. It leans toward cracks that lead down.
fn crack_rock(edit land: Land, grid: Map<Cell, Size>, edit rng: Rng) {
  var ranked = List<(Int, Size, Size)>()
  for (a, b) in neighbors(grid, soil_layers, layers - 1) {
    is_level = land.spots[a].layer == land.spots[b].layer
    ranked.push((rng.below(100) + (if is_level { 20 } else { 0 }), a, b))
  }

  var groups = List.filled_by(land.spots.size, at => at)
  for (_, a, b) in ranked.sorted() {
    (kept, merged) = (groups[a], groups[b])
    if kept == merged { continue }
    land.join(a, b)
    groups = groups.map(group => if group == merged { kept } else { group })
  }
}

fn open_entrances(edit land: Land, grid: Map<Cell, Size>, edit rng: Rng) {
  ways_down = neighbors(grid, soil_layers - 1, soil_layers)
    .filter(((a, b)) => land.spots[a].ground != land.spots[b].ground)
  for stretch in ways_down.chunks(ways_down.size.ceil_div(entrance_count)) {
    (a, b) = rng.choice(stretch) else panic("no chunk is empty")
    land.join(a, b)
  }
}

// Roots can creep along the roof, and drop from any part of it through the air to the pool.
fn hollow_cave(edit land: Land, edit rng: Rng) {
  var last_roof: Size? = none
  for place in -8..=8 {
    x = 34.0 * F64(place) + 12.0 * (rng.float() - 0.5)
    roof = land.add(Spot { x, y: roof_y(x), ground: :roof })
    air_y = roof_y(x) + (pool_y - roof_y(x)) * (0.42 + 0.2 * rng.float())
    air = land.add(Spot { x: x + 6.0 * (rng.float() - 0.5), y: air_y, ground: :air })
    pool = land.add(Spot { x, y: pool_y + 14.0 + 16.0 * rng.float(), ground: :pool })
    land.join(roof, air)
    land.join(air, pool)
    if last_roof is some(beside) { land.join(beside, roof) }
    last_roof = roof
  }
}

// Only two cracks break through to the cave, one on each side.
fn open_cave(edit land: Land, grid: Map<Cell, Size>, edit rng: Rng) {
  for side in [-1, 1] {
    cell = Cell { layer: layers - 1, column: side * 2 * rng.between(1, 4) }
    above = grid.get(cell) else panic("the last layer has the even columns")
    (x, y) = (land.spots[above].x, land.spots[above].y)
    nearest = land.spots_of(:roof).min_by(at => land.spots[at].distance_to(x, y))
    land.join(above, nearest else panic("the cave has a roof"))
  }
}

// Rain collects at dead ends.
fn fill_pockets(edit land: Land, edit rng: Rng) {
  dead_ends = land.spots_of(:rock)
    .filter(at => land.spots[at].cracks.size == 1 and 4 <= land.spots[at].layer <= 7)
  for at in rng.sample(dead_ends, pocket_count) { land.spots[at].ground = :pocket }
}

fn add_seep(edit land: Land, sources: [Size], reach: Size) {
  for at, steps in land.spread(sources, reach) {
    edit spot = land.spots[at]
    spot.seep = max(spot.seep, 72 - 72 * steps / (reach + 1))
  }
}
