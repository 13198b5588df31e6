// The tree and its sugar. Only this file can change how much sugar it holds.
import ./calendar { Weather }
import ./land { Land }
import ./roots {
  Roots, end_dies_alone, girth_worth, is_cut_at, starves_no_more_than_needed, stays_in_place,
  thicker, trunk, upkeep_of,
}
import ./tips { Conditions, Tip, are_on_living_roots, grow }
import ./turns { carries_tips_over, growth_from, most_stretches }
import ./water { drops_in_reach, rise }

// A fig with fewer leaves than this has died.
pub const fewest_leaves = 4
pub const most_leaves = 90
const most_new_leaves = 12

// What happened in one season.
pub data Ledger {
  water: Int,
  thirst: Int,
  made: Int,
  upkeep: Int,
  growth: Int,
  starved: Int,  // The stretches of root that died because their upkeep couldn't be paid.
  leaf_change: Int,

  // What the fig had at the season's end.
  leaves: Size,
  sugar: Int,
}

pub type Fig {
  pub readonly roots: Roots,
  pub readonly tips: List<Tip>,
  pub readonly sugar: Int,
  pub readonly leaves: Size,
  pub readonly keeps_out_of_rock: Bool = false,
}
  // The tree never spends sugar that it doesn't hold.
  claim @sugar >= 0
  // A root that's cut off doesn't go on growing.
  claim are_on_living_roots(@tips, @roots.all)

// A seedling has put out three short roots, each with a tip.
pub fn Fig.new(land: Land) -> Fig {
  var roots = Roots(), tips = List.filled(3, Tip { root: trunk })
  first_rains = Conditions { land, weather: :rain, keeps_out_of_rock: false }
  _ = grow(edit tips, edit roots, 100, first_rains)
  Fig { roots, tips, sugar: 14, leaves: 12 }
}

pub fn Fig.is_alive(self) -> Bool {
  claim result == (@leaves >= 4)

  @leaves >= fewest_leaves
}

// The rules of sugar, for a season that turned one fig into another.
pub spec fn Ledger.accounts_for(self, before: Fig, after: Fig, land: Land) -> Bool {
  if not stays_in_place(before.roots.all, after.roots.all) { return false }
  held = before.sugar + @made
  older_roots = after.roots.all[..before.roots.all.size]

  // Growth and upkeep never spend more than the tree holds, and every unit is accounted for.
  is_within_means = @upkeep >= 0
    and @growth >= 0
    and @upkeep + @growth <= held
    and after.sugar == held - @upkeep - @growth

  // Nothing comes free: each root is paid for, and each unit of sugar takes one of water.
  is_paid_in_full = @upkeep == upkeep_of(older_roots)
    and after.roots.worth(land) == before.roots.worth(land) + @growth
    and @made == min(@water, before.leaves)

  // No root starves if all can be paid for, and otherwise what's left couldn't keep the dearest
  // of the dead.
  is_spared = (upkeep_of(before.roots.all) > held or older_roots == before.roots.all)
    and starves_no_more_than_needed(before.roots.all, older_roots, held)
  is_within_means and is_paid_in_full and is_spared
}

// The roots drink and the leaves make sugar. Then upkeep is paid, and the tips grow on what's left.
pub fn Fig.live_season(edit self, land: Land, weather: Weather) -> Ledger {
  spec before = (old @roots).all
  claim result.accounts_for(old self, self, land)
  claim result.water == rise(old @roots, land, weather).supplied.sum() / 1000
  claim result.leaves == @leaves and result.sugar == @sugar

  // Whatever the network does, sugar never comes from water that no living root is in.
  claim 1000 * result.made <= drops_in_reach(before, land, weather)

  // Each unguided tip that doesn't starve takes the dampest crack, unless it has to wait.
  // Nothing else grows, apart from the guided tips.
  spec as_it_began = Conditions { land, weather, keeps_out_of_rock: old @keeps_out_of_rock }
  spec start = growth_from(before, result.sugar + result.growth, as_it_began)
  claim start.after(@roots.all, result.growth).serves_every_tip(old @tips, @tips)
  claim start.after(@roots.all, result.growth).is_all_from(old @tips)
  claim carries_tips_over(old @tips, @tips, @roots.all)

  flow = rise(@roots, land, weather)
  (water, thirst) = (flow.water(), @leaves + weather.heat)
  made = min(water, @leaves)
  @sugar += made

  starved = @starve_unaffordable(flow.carried)
  upkeep = @roots.upkeep()
  @sugar -= upkeep

  conditions = Conditions { land, weather, keeps_out_of_rock: @keeps_out_of_rock }
  growth = grow(edit @tips, edit @roots, @sugar, conditions)
  @sugar -= growth

  leaf_change = leaves_after(@leaves, water - thirst) - @leaves
  @leaves += leaf_change
  Ledger {
    water,
    thirst,
    made,
    upkeep,
    growth,
    starved,
    leaf_change,
    leaves: @leaves,
    sugar: @sugar,
  }
}

// Each spare unit of water opens a leaf, and every three that are missing drop one.
fn leaves_after(leaves: Int, spare_water: Int) -> Int {
  change = if spare_water >= 0 {
    min(spare_water, most_new_leaves)
  } else {
    spare_water.floor_div(3)
  }

  (leaves + change).clamp(0, most_leaves)
}

// Lets the roots that carry least die, the youngest first, until it can pay for the rest. Only ends
// are chosen, since rounding can have a stretch carry a drop less than the one beyond it.
fn Fig.starve_unaffordable(edit self, carried: [Size]) -> Int {
  claim @sugar == old @sugar and @leaves == old @leaves
  claim @roots.all.size == old @roots.all.size and stays_in_place((old @roots).all, @roots.all)
  claim every tip in old @tips { @tips.has(tip) == @roots.all[tip.root].is_living }
  claim every tip in @tips { (old @tips).has(tip) }
  claim @tips.sum(most_stretches) <= (old @tips).sum(most_stretches)
  claim if upkeep_of((old @roots).all) <= old @sugar { identical(self, old self) }
  claim starves_no_more_than_needed((old @roots).all, @roots.all, @sugar)

  count_before = @roots.living().size
  while @roots.upkeep() > @sugar {
    idlest =
      @roots.ends().min_by(at => (carried[at], -at)) else panic("only living roots need upkeep")
    spec before = @roots
    @cut(idlest)
    proof end_dies_alone(before, @roots, idlest)
  }

  count_before - @roots.living().size
}

pub fn Fig.cut(edit self, root: Size) {
  claim is_cut_at((old @roots).all, @roots.all, root)
  claim @tips == (old @tips).filter(tip => @roots.all[tip.root].is_living)

  @roots.cut(root)
  @tips = @tips.filter(tip => @roots.is_living(tip.root))
}

pub fn Fig.price_to_thicken(self, root: Size) -> Int {
  @roots.bottleneck(root).sum(at => Int(thicker(@roots.all[at].girth).price))
}

// Thickens the thinnest stretches between a root and the trunk. Returns false if it can't pay.
pub fn Fig.thicken(edit self, root: Size) -> Bool {
  claim result == (old @price_to_thicken(root) <= old @sugar)
  claim if result {
    @sugar == old @sugar - old @price_to_thicken(root)
  } else {
    identical(self, old self)
  }

  // The sugar that's spent is just what the extra girth is worth.
  claim @sugar + girth_worth(@roots.all) == old @sugar + girth_worth((old @roots).all)

  // No stretch goes up by more than one girth.
  claim every at, was in (old @roots).all {
    @roots.all[at].girth == was.girth or @roots.all[at].girth == thicker(was.girth)
  }

  price = @price_to_thicken(root)
  if price > @sugar { return false }
  @sugar -= price
  stretches = @roots.bottleneck(root)
  spec before = @roots.all
  for done, at in stretches {
    invariant @roots.all.size == before.size
    invariant every later in done..stretches.size {
      @roots.all[stretches[later]] == before[stretches[later]]
    }

    invariant girth_worth(@roots.all)
      == girth_worth(before) + stretches[..done].sum(paid => Int(thicker(before[paid].girth).price))

    @roots.thicken(at)
  }

  true
}

// Sends a tip from a root along a course. That's its unguided tip, or else a new side shoot.
pub fn Fig.guide(edit self, root: Size, take course: List<Size>) {
  proved require @roots.is_living(root)

  @tips.retain(tip => tip.root != root or tip.is_guided())
  @tips.push(Tip { root, course })
}

pub fn Fig.keep_out_of_rock(edit self, is_on: Bool) { @keeps_out_of_rock = is_on }

pub fn Fig.rest(edit self, should_rest: fn(Tip) -> Bool) {
  @tips.retain(tip => not should_rest(tip))
}
