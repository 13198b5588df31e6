// Growing tips: which crack each one takes, and what that costs.
import ./calendar { Weather }
import ./land { Crack, Land }
import ./roots { Root, Roots }
import ./turns {
  carries_tips_over, growth_from, is_boxed_in, is_in_rock, is_same_tip, most_stretches,
}

// How many cracks a guided tip can grow along in a season. An unguided one takes just one.
const guided_pace = 2

// `course` has the spots that the player has nudged the tip toward, nearest first.
pub data Tip { root: Size, course: List<Size> = [] }

pub fn Tip.is_guided(self) -> Bool {
  claim result == (@course.size > 0)

  not @course.is_empty()
}

// What the tips grow under, for one season. The switch binds only the unguided ones.
pub data Conditions { land: read Land, weather: Weather, keeps_out_of_rock: Bool }

pub spec fn are_on_living_roots(tips: [Tip], all: [Root]) -> Bool {
  every tip in tips { tip.root < all.size and all[tip.root].is_living }
}

// The dampest of the cracks that lead from a spot to one that no living root fills. Among equals,
// it's the cheapest.
pub fn dampest_crack(from: Size, roots: Roots, land: Land, weather: Weather) -> Crack? {
  spec cracks = land.spots[from].cracks
  claim (result is none) == (every crack in cracks { roots.fills(crack.to) })
  claim if result is some(chosen) {
    cracks.has(chosen) and not roots.fills(chosen.to) and every other in cracks {
      roots.fills(other.to)
        or land.spots[other.to].dampness(weather) <= land.spots[chosen.to].dampness(weather)
    }
  }

  open = land.spots[from].cracks.filter(crack => not roots.fills(crack.to))
  open.max_by(crack => (land.spots[crack.to].dampness(weather), -land.toll(crack.to)))
}

// An unguided tip takes the dampest crack that it can reach, or waits until it may and can pay.
// Returns what that cost.
fn Tip.wander(edit self, edit roots: Roots, sugar: Int, conditions: Conditions) -> Int {
  proved require not @is_guided() and @root < roots.all.size and roots.all[@root].is_living
  spec before = (old roots).all
  claim not @is_guided() and @root < roots.all.size and roots.all[@root].is_living
  claim result == 0 or 0 < result <= sugar
  claim roots.worth(conditions.land) == (old roots).worth(conditions.land) + result

  spec from = before[old @root].spot
  claim match dampest_crack(from, old roots, conditions.land, conditions.weather) {
    some(crack) if conditions.keeps_out_of_rock and is_in_rock(crack.to, conditions.land) =>
      roots.all == before
    some(crack) if conditions.land.toll(crack.to) <= sugar =>
      roots.all == before + [Root { spot: crack.to, parent: old @root, length: crack.length }]
    else => roots.all == before
  }

  // These say the same in the words of a whole season, for `grow`.
  spec start = growth_from(before, sugar, conditions)
  claim start.leads_to(start.after(roots.all, result))
  claim start.after(roots.all, result).is_fair_turn(old @root, @root)
  claim every at in before.size..roots.all.size {
    start.after(roots.all, result).is_work_of(at, old self)
  }

  claim is_same_tip(old self, self, roots.all)

  land = conditions.land
  crack = dampest_crack(roots.all[@root].spot, roots, land, conditions.weather) else return 0
  is_barred = conditions.keeps_out_of_rock and land.spots[crack.to].ground.is_rock()
  cost = land.toll(crack.to)
  if is_barred or cost > sugar { return 0 }
  @root = roots.extend(@root, crack)
  cost
}

// A guided tip takes the next crack of its course, if it can pay. Returns what that cost.
fn Tip.follow_course(edit self, edit roots: Roots, sugar: Int, conditions: Conditions) -> Int {
  proved require @is_guided() and @root < roots.all.size and roots.all[@root].is_living
  spec before = (old roots).all
  claim @root < roots.all.size and roots.all[@root].is_living
  claim result == 0 or 0 < result <= sugar
  claim roots.worth(conditions.land) == (old roots).worth(conditions.land) + result
  claim @course == old @course or @course == (old @course)[1..]

  spec start = growth_from(before, sugar, conditions)
  claim start.leads_to(start.after(roots.all, result))
  claim roots.all.size <= before.size + 1
  claim every at in before.size..roots.all.size {
    start.after(roots.all, result).is_work_of(at, old self)
  }

  claim is_same_tip(old self, self, roots.all)

  land = conditions.land
  crack =
    land.crack_between(roots.all[@root].spot, @course[0]) else panic("a course keeps to the cracks")

  // Courses can overlap. A tip that finds its way already grown goes on from there.
  var cost = 0
  if roots.ending_at(crack.to) is some(grown) {
    @root = grown
  } else {
    cost = land.toll(crack.to)
    if cost > sugar { return 0 }
    @root = roots.extend(@root, crack)
  }

  _ = @course.remove(0)
  cost
}

// Moves the tip as far as it goes in a season, and returns what that cost.
fn Tip.take_turn(edit self, edit roots: Roots, sugar: Int, conditions: Conditions) -> Int {
  proved require sugar >= 0 and @root < roots.all.size and roots.all[@root].is_living
  spec before = (old roots).all
  claim @root < roots.all.size and roots.all[@root].is_living
  claim 0 <= result <= sugar
  claim roots.worth(conditions.land) == (old roots).worth(conditions.land) + result

  spec start = growth_from(before, sugar, conditions)
  claim start.leads_to(start.after(roots.all, result))
  claim if not old @is_guided() {
    not @is_guided() and start.after(roots.all, result).is_fair_turn(old @root, @root)
  }

  claim roots.all.size <= before.size + most_stretches(old self)
  claim every at in before.size..roots.all.size {
    start.after(roots.all, result).is_work_of(at, old self)
  }

  claim is_same_tip(old self, self, roots.all)

  if not @is_guided() { return @wander(edit roots, sugar, conditions) }

  var spent = 0
  for _ in 0..min(guided_pace, @course.size) {
    spent += @follow_course(edit roots, sugar - spent, conditions)
  }

  spent
}

// A season's growth. Guided tips are fed first. Returns the sugar that it took.
pub fn grow(edit tips: List<Tip>, edit roots: Roots, sugar: Int, conditions: Conditions) -> Int {
  require sugar >= 0
  proved require are_on_living_roots(tips, roots.all)
  claim are_on_living_roots(tips, roots.all)
  claim 0 <= result <= sugar
  claim roots.worth(conditions.land) == (old roots).worth(conditions.land) + result
  claim roots.all.starts_with((old roots).all)

  // Every unguided tip has its turn, and nothing grows but the tips.
  spec start = growth_from((old roots).all, sugar, conditions)
  claim start.after(roots.all, result).serves_every_tip(old tips, tips)
  claim start.after(roots.all, result).is_all_from(old tips)
  claim carries_tips_over(old tips, tips, roots.all)

  tips.sort_by(tip => not tip.is_guided())
  spec queue = tips
  var spent = 0
  for turn, edit tip in tips {
    // A later tip can't take the crack that an earlier one waits for, since it can't pay either, or
    // is kept out of the rock too.
    invariant every done in 0..turn {
      if queue[done].course.size == 0 {
        tips[done].course.size == 0
          and start.after(roots.all, spent).is_fair_turn(queue[done].root, tips[done].root)
      }
    }

    invariant start.after(roots.all, spent).is_all_from(queue[..turn])
    invariant every done in 0..turn { is_same_tip(queue[done], tips[done], roots.all) }

    spent += tip.take_turn(edit roots, sugar - spent, conditions)
  }

  tips = still_growing(tips, roots, conditions.land)
  spent
}

// A tip stops when it's boxed in by roots, and tips that have met become one. One that's only kept
// out of the rock is still a tip.
fn still_growing(tips: [Tip], roots: Roots, land: Land) -> List<Tip> {
  claim every tip in result { tips.has(tip) }
  claim every tip in tips {
    result.has(tip) or (tip.course.size == 0 and is_boxed_in(tip.root, roots.all, land))
  }

  var kept = List<Tip>()
  for tip in tips {
    has_room = land.spots[roots.all[tip.root].spot].cracks.any(crack => not roots.fills(crack.to))
    if (tip.is_guided() or has_room) and not kept.has(tip) { kept.push(tip) }
  }

  kept
}
