import random
import ./karst { carve }
import ./land { Crack }
import ./roots { trunk }
import ./samples { well, well_roots }

test "one thread in wet topsoil, worked by hand" {
  // Each spot offers 5,000 drops. The thread's capacity is 28,000, so it passes 28/33 of its own.
  flow = rise(well_roots(1), well(), :storm)
  expect flow.supplied == [5000, 4242] and flow.carried == [9242, 4242]
  expect flow.water() == 9
}

test "a longer stretch passes less, and a thicker one more" {
  var roots = Roots()
  _ = roots.extend(trunk, Crack { to: 1, length: 200 })
  expect rise(roots, well(), :storm).supplied[1] == 2916
  roots.thicken(1)
  expect rise(roots, well(), :storm).supplied[1] == 4375

  // A rope's capacity is 140,000, so it passes 28/29, and a pillar passes 112/113.
  roots.thicken(1)
  expect rise(roots, well(), :storm).supplied[1] == 4827
  roots.thicken(1)
  expect rise(roots, well(), :storm).supplied[1] == 4955
}

test "a root in the pool gives nothing once the way to it is cut" {
  var roots = well_roots(7)
  expect rise(roots, well(), :drought).water() == 5
  roots.cut(4)
  flow = rise(roots, well(), :drought)
  expect flow.carried[4..] == [0, 0, 0, 0]
  expect flow.supplied[..4] == rise(well_roots(3), well(), :drought).supplied
}

// The textbook's answer, in floats: conductances add in parallel, and resistances add in series.
fn conductance(roots: Roots, land: Land, weather: Weather, at: Size) -> F64 {
  root = roots.all[at]
  spot = land.spots[root.spot]
  var total = F64(spot.dampness(weather) * spot.ground.yield)
  for child in at + 1..roots.all.size {
    if roots.all[child].parent == at and roots.is_living(child) {
      total += conductance(roots, land, weather, child)
    }
  }

  1.0 / (1.0 / total + F64(root.length) / (700_000.0 * F64(root.girth.bore)))
}

test "any network gives what the same circuit would" (seed: Int, weather: Weather) {
  land = carve(1)
  var rng = random.new(seed), roots = Roots()
  for _ in 0..150 {
    at = rng.below(roots.all.size)
    if not roots.is_living(at) { continue }
    crack = rng.choice(land.spots[roots.all[at].spot].cracks) else continue
    if not roots.fills(crack.to) { _ = roots.extend(at, crack) }
    if rng.chance(0.2) { roots.thicken(at) }
    if at != trunk and rng.chance(0.03) { roots.cut(at) }
  }

  // Each root may round away a drop.
  flow = rise(roots, land, weather)
  total = flow.supplied.sum(drops => F64(drops))
  expect (total - conductance(roots, land, weather, trunk)).abs() <= F64(roots.all.size)

  // What a root carries decides whether it starves. It's all that's supplied at or beyond it.
  var beyond: List<Size> = flow.supplied
  for at in reverse 1..roots.all.size { beyond[roots.all[at].parent] += beyond[at] }
  for at, drops in beyond {
    expect (Int(flow.carried[at]) - drops).abs() <= roots.all.size
  }
}
