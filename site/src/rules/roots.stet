// The branching network of roots. Each Root is one stretch, which fills one crack.
import ./land { Crack, Land, toll_at, trunk_spot }

// `bore` is how easily water passes, `upkeep` is in sixths of a unit of sugar each season, and
// `price` is the sugar that it takes to thicken one stretch to this girth.
pub table Girth | bore: Int | upkeep: Size | price: Size {
  thread        | 2         | 1            | 0
  cord          | 10        | 2            | 1
  rope          | 40        | 3            | 2
  pillar        | 160       | 5            | 4
}

pub table thicker(girth: Girth) -> Girth {
  :thread          => :cord
  :cord            => :rope
  :rope or :pillar => :pillar
}

pub data Root {
  spot: Size,    // Where it ends.
  parent: Size,  // The root that it grew from.
  length: Size,
  girth: Girth = :thread,
  is_living: Bool = true,
}

// The first root stands for the foot of the trunk, and is its own parent.
pub const trunk = 0

// A root is known by its position in `all`, so dead roots stay in the list.
pub type Roots { pub readonly all: List<Root> }
  claim @all.size > 0 and @all[trunk].is_living
  // A root comes after its parent, so following parents always ends at the trunk.
  claim every at in 1..@all.size { @all[at].parent < at }
  // Nothing lives beyond a cut.
  claim every at in 1..@all.size {
    if @all[at].is_living { @all[@all[at].parent].is_living }
  }

pub fn Roots.new() -> Roots {
  Roots { all: [Root { spot: trunk_spot, parent: trunk, length: 0, girth: :pillar }] }
}

// Whether there's a dead stretch anywhere between this root and the trunk.
pub spec fn is_cut_off(all: [Root], at: Int) -> Bool {
  decreases at

  if not 0 <= at < all.size or not all[at].is_living { return true }
  all[at].parent < at and is_cut_off(all, all[at].parent)
}

pub proof fn cut_off_means_dead(roots: Roots, at: Int) {
  require 0 <= at < roots.all.size
  claim is_cut_off(roots.all, at) == not roots.all[at].is_living
  decreases at

  if at != trunk { cut_off_means_dead(roots, roots.all[at].parent) }
}

// Whether the way from a root up to the trunk starts at `stretch`, or passes through it.
pub spec fn hangs_from(all: [Root], at: Int, stretch: Int) -> Bool {
  decreases at

  if not 0 <= at < all.size { return false }
  at == stretch or (all[at].parent < at and hangs_from(all, all[at].parent, stretch))
}

// Whether `after` is `before` with one stretch dead, along with all that hangs from it.
pub spec fn is_cut_at(before: [Root], after: [Root], stretch: Int) -> Bool {
  after.size == before.size and every at, was in before {
    after[at] == Root { ..was, is_living: was.is_living and not hangs_from(before, at, stretch) }
  }
}

// Whether each root of `before` still lies where it did, and none has come back to life.
pub spec fn stays_in_place(before: [Root], after: [Root]) -> Bool {
  after.size >= before.size and every at, was in before {
    now = after[at]
    now == Root { ..was, girth: now.girth, is_living: was.is_living and now.is_living }
  }
}

pub fn Roots.is_living(self, at: Size) -> Bool {
  claim result == not is_cut_off(@all, at)

  if at < @all.size {
    proof cut_off_means_dead(self, at)
  }

  at < @all.size and @all[at].is_living
}

pub spec fn is_filled(all: [Root], spot: Size) -> Bool {
  any root in all { root.is_living and root.spot == spot }
}

pub fn Roots.fills(self, spot: Size) -> Bool {
  claim result == is_filled(@all, spot)

  @all.any(root => root.is_living and root.spot == spot)
}

// The living root that ends at a spot.
pub fn Roots.ending_at(self, spot: Size) -> Size? {
  @all.find_where(root => root.is_living and root.spot == spot)
}

// Every living root, apart from the trunk.
pub fn Roots.living(self) -> List<Size> {
  var found = List<Size>()
  for at in 1..@all.size {
    if @all[at].is_living { found.push(at) }
  }

  found
}

// The living roots that no other hangs from.
pub fn Roots.ends(self) -> List<Size> {
  claim every at in result {
    trunk < at < @all.size
      and @all[at].is_living
      and every root in @all { not root.is_living or root.parent != at }
  }

  @living().filter(at => not @all.any(root => root.is_living and root.parent == at))
}

spec fn are_distinct(roots: [Size]) -> Bool {
  every later in 0..roots.size {
    every earlier in 0..later { roots[earlier] != roots[later] }
  }
}

// The stretches that water passes through on its way from this root to the trunk.
pub fn Roots.way_up(self, from: Size) -> List<Size> {
  claim are_distinct(result)

  var way = List<Size>(), at = from
  while at != trunk {
    invariant are_distinct(way) and every passed in way { at < passed }

    way.push(at)
    at = @all[at].parent
  }

  way
}

// The stretches on the way up that hold the water back most, unless they can get no thicker.
pub fn Roots.bottleneck(self, from: Size) -> List<Size> {
  claim are_distinct(result)
  claim every at in result { at < @all.size and @all[at].girth != :pillar }

  way = @way_up(from).filter(at => @all[at].girth != :pillar)
  narrowest = way.map(at => @all[at].girth.bore).min()
  way.filter(at => @all[at].girth.bore == narrowest)
}

// The sugar that the roots need each season, rounded up to a whole unit. The trunk needs none.
pub fn Roots.upkeep(self) -> Int {
  claim result >= 0 and result == upkeep_of(@all)

  @all[1..].sum(root => if root.is_living { Int(root.girth.upkeep) } else { 0 }).ceil_div(6)
}

// The upkeep that README.md promises. It has its own figures, so a slip in the table shows.
pub spec fn upkeep_of(all: [Root]) -> Int {
  require all.size > 0

  (all[1..].sum(sixths_of) + 5) / 6
}

// Whether `sugar` wouldn't be enough to keep the dearest of the dead as well. It may be enough for
// a thinner one that starved first.
pub spec fn starves_no_more_than_needed(before: [Root], after: [Root], sugar: Int) -> Bool {
  after == before
    or (after.size == before.size and any at in 1..after.size {
      before[at].is_living
        and not after[at].is_living
        and after[1..].sum(sixths_of) + sixths_of(before[at]) > 6 * sugar
    })
}

pub proof fn end_dies_alone(before: Roots, after: Roots, end: Size) {
  require trunk < end < before.all.size and is_cut_at(before.all, after.all, end)
  require every root in before.all { not root.is_living or root.parent != end }
  claim after.all[1..].sum(sixths_of) + sixths_of(before.all[end]) == before.all[1..].sum(sixths_of)

  prove every at in 0..before.all.size {
    if before.all[at].is_living and at != end { not hangs_from(before.all, at, end) }
  }
}

spec fn sixths_of(root: Root) -> Int {
  if not root.is_living { return 0 }
  match root.girth {
    :thread => 1
    :cord => 2
    :rope => 3
    :pillar => 5
  }
}

// The sugar that it takes to thicken threads into these roots: 1, then 2 more, and then 4 more.
pub spec fn girth_worth(all: [Root]) -> Int {
  all.sum(root => match root.girth {
    :thread => 0
    :cord => 1
    :rope => 3
    :pillar => 7
  })
}

// The sugar that it took to grow every root there has been.
pub spec fn Roots.worth(self, land: Land) -> Int { @all.sum(root => toll_at(root.spot, land)) }

pub fn Roots.extend(edit self, parent: Size, crack: Crack) -> Size {
  require @is_living(parent)
  proved require not @fills(crack.to)
  claim @all == old @all + [Root { spot: crack.to, parent, length: crack.length }]

  @all.push(Root { spot: crack.to, parent, length: crack.length })
  @all.size - 1
}

pub fn Roots.thicken(edit self, at: Size) { @all[at].girth = thicker(@all[at].girth) }

// Kills a root and all that grew from it.
pub fn Roots.cut(edit self, cut: Size) {
  require trunk < cut < @all.size
  claim is_cut_at(old @all, @all, cut)

  spec before = @all
  prove every at in 0..cut { not hangs_from(before, at, cut) }
  for at in cut..@all.size {
    invariant every other, was in before {
      @all[other] == Root {
        ..was,
        is_living: was.is_living and not (other < at and hangs_from(before, other, cut)),
      }
    }

    if at == cut or not @all[@all[at].parent].is_living { @all[at].is_living = false }
  }
}
