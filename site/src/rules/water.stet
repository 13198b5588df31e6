// How water rises. The roots work like a circuit: the crown pulls, each stretch resists, and each
// root drinks in proportion to its spot's dampness and to the pull that's left when it gets there.
import ./calendar { Weather }
import ./land { Land, Spot }
import ./roots { Root, Roots, cut_off_means_dead, is_cut_off }

pub const drops_a_unit = 1000
pub const full_pull = 1_000_000

// A share of the crown's pull, in millionths.
pub type Pull = Int where 0 <= it <= full_pull

// Each list has an entry for each root.
pub data Flow {
  pull: List<Pull>,
  supplied: List<Size>,  // The drops that the root itself sends to the crown.
  carried: List<Size>,   // The drops that pass through it, including its own.
}

pub fn Flow.drops(self) -> Int { @supplied.sum(drops => Int(drops)) }

// The whole units of water that reach the crown.
pub fn Flow.water(self) -> Size {
  // A unit is a thousand of the drops that the roots supply, and part of a unit counts for nothing.
  claim 1000 * result <= @supplied.sum() < 1000 * (result + 1)

  @drops() / drops_a_unit
}

// The drops that the ground holds for the living roots.
pub spec fn drops_in_reach(all: [Root], land: Land, weather: Weather) -> Int {
  all.sum(root => if root.is_living { drops_in(land.spots[root.spot], weather) } else { 0 })
}

spec fn drops_in(spot: Spot, weather: Weather) -> Int { spot.dampness(weather) * spot.ground.yield }

pub fn rise(roots: Roots, land: Land, weather: Weather) -> Flow {
  claim result.supplied.size == roots.all.size and result.carried.size == roots.all.size

  // A root that's cut off from the trunk supplies no water, and passes none on.
  claim every at in 0..roots.all.size {
    if is_cut_off(roots.all, at) { result.supplied[at] == 0 and result.carried[at] == 0 }
  }

  // No root supplies more than its ground holds.
  claim every at in 0..roots.all.size {
    spot = land.spots[roots.all[at].spot]
    result.supplied[at] <= spot.dampness(weather) * spot.ground.yield
  }

  claim result.supplied.sum() <= drops_in_reach(roots.all, land, weather)

  prove every at in 0..roots.all.size {
    is_cut_off(roots.all, at) == not roots.all[at].is_living
  } by {
    cut_off_means_dead(roots, at)
  }

  sips = roots.all.map(root => sip(root, land, weather))
  loads = gather(roots, sips)
  pull = share_pull(roots, loads)
  Flow {
    supplied: List.filled_by(sips.size, at => under_pull(sips[at], pull[at])),
    carried: List.filled_by(sips.size, at => under_pull(loads[at], pull[at])),
    pull,
  }
}

// The drops that a root would drink if nothing resisted.
fn sip(root: Root, land: Land, weather: Weather) -> Size {
  spot = land.spots[root.spot]
  if root.is_living { spot.dampness(weather) * spot.ground.yield } else { 0 }
}

// Each root's load is its own sip, and what its children could pass to it under a full pull.
fn gather(roots: Roots, sips: [Size]) -> List<Size> {
  proved require sips.size == roots.all.size
  proved require every at, root in roots.all { root.is_living or sips[at] == 0 }
  claim result.size == sips.size
  claim every at, root in roots.all { root.is_living or result[at] == 0 }

  var loads: List<Size> = sips
  for at in reverse 1..loads.size {
    root = roots.all[at]
    loads[root.parent] += under_pull(loads[at], pull_past(root, loads[at], full_pull))
  }

  loads
}

fn share_pull(roots: Roots, loads: [Size]) -> List<Pull> {
  var pull: List<Pull> = [full_pull]
  for at in 1..loads.size {
    root = roots.all[at]
    pull.push(pull_past(root, loads[at], pull[root.parent]))
  }

  pull
}

// The pull that's left at the far end of a stretch. A long, thin or crowded one leaves little.
fn pull_past(root: Root, load: Size, pull: Pull) -> Pull {
  capacity = 700_000 * root.girth.bore / root.length
  pull * capacity / (capacity + load)
}

fn under_pull(drops: Size, pull: Pull) -> Size { drops * pull / full_pull }
