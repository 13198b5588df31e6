// What a season owes each tip, in the words that the claims use. None of this runs, and it shares
// nothing with the code that picks a crack but each spot's dampness and toll.
import ./calendar { Weather }
import ./land { Crack, Land, toll_at }
import ./roots { Root, is_filled }
import ./tips { Conditions, Tip }

// A season's growth so far. The roots from `first_new` on are the ones that it has added.
pub spec data Growth { all: [Root], first_new: Int, sugar_left: Int, conditions: Conditions }

// A growth that's about to begin, with this much sugar to spend.
pub spec fn growth_from(all: [Root], sugar: Int, conditions: Conditions) -> Growth {
  Growth { all, first_new: all.size, sugar_left: sugar, conditions }
}

pub spec fn Growth.after(self, all: [Root], spent: Int) -> Growth {
  Growth { ..self, all, sugar_left: @sugar_left - spent }
}

// These three answer for any number, so that a claim needn't say that the land is well made.
spec fn cracks_from(root: Int, all: [Root], land: Land) -> [Crack] {
  if not 0 <= root < all.size or all[root].spot >= land.spots.size { return [] }
  land.spots[all[root].spot].cracks
}

spec fn dampness_at(spot: Size, land: Land, weather: Weather) -> Int {
  if spot < land.spots.size { land.spots[spot].dampness(weather) } else { 0 }
}

pub spec fn is_in_rock(spot: Size, land: Land) -> Bool {
  spot < land.spots.size and land.spots[spot].ground is :rock | :pocket
}

// Whether a crack leads from a root to an empty spot, none leads to a damper one, and none that's
// as damp is cheaper. The switch has no say in this.
spec fn is_dampest(crack: Crack, root: Int, all: [Root], conditions: Conditions) -> Bool {
  (land, weather) = (conditions.land, conditions.weather)
  (cracks, dampness) = (cracks_from(root, all, land), dampness_at(crack.to, land, weather))
  cracks.has(crack) and not is_filled(all, crack.to) and every other in cracks {
    is_filled(all, other.to)
      or dampness_at(other.to, land, weather) < dampness
      or (dampness_at(other.to, land, weather) == dampness
        and toll_at(other.to, land) >= toll_at(crack.to, land))
  }
}

pub spec fn is_boxed_in(root: Int, all: [Root], land: Land) -> Bool {
  every crack in cracks_from(root, all, land) { is_filled(all, crack.to) }
}

// Whether the switch keeps unguided tips out of a spot.
spec fn Growth.bars(self, spot: Size) -> Bool {
  @conditions.keeps_out_of_rock and is_in_rock(spot, @conditions.land)
}

// Whether a root is new, and took the dampest crack that the older ones had left empty, which the
// switch didn't bar.
spec fn Growth.took_dampest(self, at: Int) -> Bool {
  if not 0 <= @first_new <= at < @all.size { return false }
  root = @all[at]
  is_dampest(Crack { to: root.spot, length: root.length }, root.parent, @all[..at], @conditions)
    and not @bars(root.spot)
}

// The only reasons for an unguided tip to stay put: it's boxed in, or its dampest crack is too dear
// or is barred.
spec fn Growth.has_to_wait(self, root: Int) -> Bool {
  land = @conditions.land
  is_boxed_in(root, @all, land) or any crack in cracks_from(root, @all, land) {
    is_dampest(crack, root, @all, @conditions)
      and (toll_at(crack.to, land) > @sugar_left or @bars(crack.to))
  }
}

// Whether an unguided tip was right to go from one root to another, or to stay on the same one.
pub spec fn Growth.is_fair_turn(self, from: Size, to: Size) -> Bool {
  if to == from { return from < @all.size and @has_to_wait(from) }
  @took_dampest(to) and @all[to].parent == from
}

// Each unguided tip on a living root had its turn, and is still a tip unless it's boxed in.
pub spec fn Growth.serves_every_tip(self, before: [Tip], after: [Tip]) -> Bool {
  every tip in before {
    if tip.course.size == 0 and tip.root < @all.size and @all[tip.root].is_living {
      any to: Size {
        @is_fair_turn(tip.root, to)
          and (is_boxed_in(to, @all, @conditions.land)
            or any next in after { next.root == to and next.course.size == 0 })
      }
    }
  }
}

// Whether a root fills the whole of a crack that starts where its parent ends.
spec fn Growth.is_joined(self, at: Int) -> Bool {
  if not 0 <= at < @all.size { return false }
  root = @all[at]
  cracks = cracks_from(root.parent, @all, @conditions.land)
  root.parent < at and cracks.has(Crack { to: root.spot, length: root.length })
}

// Whether a new root is one that this tip may grow: on its course, or else in its dampest crack.
pub spec fn Growth.is_work_of(self, at: Int, tip: Tip) -> Bool {
  if not 0 <= at < @all.size or @all[at].girth != :thread or not @all[at].is_living { return false }
  if tip.course.size > 0 {
    return @is_joined(at) and any spot in tip.course { spot == @all[at].spot }
  }

  @all[at].parent == tip.root and @took_dampest(at)
}

pub spec fn most_stretches(tip: Tip) -> Int {
  if tip.course.size > 0 { 2 } else { 1 }
}

// Nothing grew but what these tips may grow, and no faster than they may.
pub spec fn Growth.is_all_from(self, tips: [Tip]) -> Bool {
  @all.size - @first_new <= tips.sum(most_stretches) and every at in @first_new..@all.size {
    any tip in tips { @is_work_of(at, tip) }
  }
}

// Whether `next` is where a season can leave a tip: one stretch on at most, or along its course.
pub spec fn is_same_tip(tip: Tip, next: Tip, all: [Root]) -> Bool {
  if next == tip { return true }
  if next.root >= all.size { return false }
  if tip.course.size == 0 {
    return next.course.size == 0 and all[next.root].parent == tip.root
  }

  steps = tip.course.size - next.course.size
  1 <= steps <= 2
    and next.course == tip.course[steps..]
    and all[next.root].spot == tip.course[steps - 1]
}

// No tip comes from nowhere, and a nudge on a living root goes on until a root fills its goal.
pub spec fn carries_tips_over(before: [Tip], after: [Tip], all: [Root]) -> Bool {
  (every next in after {
    any tip in before { is_same_tip(tip, next, all) }
  })
    and every tip in before {
      if tip.course.last() is some(goal) and tip.root < all.size and all[tip.root].is_living {
        is_filled(all, goal) or any next in after { is_same_tip(tip, next, all) }
      }
    }
}

// Whether `next` is this growth at a later point, which has only added roots that it could pay for.
pub spec fn Growth.leads_to(self, next: Growth) -> Bool {
  next.all.size >= @all.size
    and next.all[..@all.size] == @all
    and next.sugar_left <= @sugar_left
    and every at in @all.size..next.all.size {
      toll_at(next.all[at].spot, @conditions.land) <= @sugar_left
    }
}
