// What the fig can sense of the ground, and the ways that a tip could take through it.
import ./land { Land }
import ./roots { Roots }

// How many cracks ahead a root can feel into the limestone.
const reach = 2

// `course` has the spots to grow through from `root`, ending with the goal.
pub data Route { root: Size, course: List<Size>, cost: Int }

// The soil, the mouths of the cracks and the cave are plain to see. The rest of the rock is hidden
// until a root has been near it.
pub fn known_spots(roots: Roots, land: Land) -> Set<Size> {
  felt = land.spread(roots.all.map(root => root.spot), reach).keys()
  shallow = land.spread(land.spots_of(:soil), 1).keys()
  cave = land.spread(land.spots_of(:air), 1).keys()
  Set.of(felt + shallow + cave)
}

// The cheapest way to `goal` through known, empty spots, from any of the roots in `starts`. Among
// equals, it begins at the root that's listed first.
pub fn find_route(starts: [Size], goal: Size, roots: Roots, land: Land) -> Route? {
  claim if result is some(route) { starts.has(route.root) and route.course.last() == goal }

  ways = ways_to(goal, roots, land)
  var routes = List<Route>()
  for root in starts {
    for crack in land.spots[roots.all[root].spot].cracks {
      course = ways.get(crack.to) else continue
      routes.push(Route { root, course, cost: cost_of(course, land) })
    }
  }

  routes.min_by(route => route.cost)
}

fn cost_of(course: [Size], land: Land) -> Int { course.sum(spot => land.toll(spot)) }

// The cheapest course to `goal` from each spot that has one, found by working outward from it.
fn ways_to(goal: Size, roots: Roots, land: Land) -> Map<Size, List<Size>> {
  claim every _, course in result { course.last() == goal }

  var open = known_spots(roots, land)
  for root in roots.all {
    if root.is_living { _ = open.swap_remove(root.spot) }
  }

  var ways = Map<Size, List<Size>>(), waiting = Deque<List<Size>>()
  waiting.push_back([goal])
  while waiting.pop_front() is some(course) {
    invariant every queued in waiting { queued.last() == goal }

    first = course[0]
    if not open.has(first) { continue }
    if ways.get(first) is some(best) and cost_of(best, land) <= cost_of(course, land) { continue }
    for crack in land.spots[first].cracks { waiting.push_back([crack.to] + course) }
    ways[first] = course
  }

  ways
}
