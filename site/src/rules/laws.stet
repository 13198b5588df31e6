// The laws that Game.play is proved to keep, by subject. None of this runs.
import ./calendar { forecast }
import ./game { Game, Move }
import ./roots { girth_worth, hangs_from, is_cut_at, is_cut_off, stays_in_place, thicker, trunk }
import ./tips { Conditions }
import ./turns { carries_tips_over, growth_from, is_in_rock }
import ./water { rise }

// A move that was tried on a game. Each law is given the game that came of it, as `after`.
pub spec data Attempt { before: Game, move: Move, is_made: Bool }

spec fn Attempt.passes_a_season(self) -> Bool { @is_made and @move == :pass_season }

// The brief's first rule: growth and upkeep never spend more sugar than the tree holds. Fig also
// claims that its sugar is never below zero.

// A season adds one ledger, which is what the page shows, and which accounts for all the sugar.
pub spec fn Attempt.accounts_for_a_season(self, after: Game) -> Bool {
  if not @passes_a_season() { return true }
  (ledger, weather) = (after.history.last(), forecast.get(@before.history.size))
  ledger is some(added)
    and weather is some(as_forecast)
    and after.history == @before.history + [added]
    and added.accounts_for(@before.fig, after.fig, after.land)
    and added.leaves == after.fig.leaves
    and added.sugar == after.fig.sugar
    and added.water == rise(@before.fig.roots, after.land, as_forecast).supplied.sum() / 1000
}

// Girth is never free, and only thickening changes the sugar between seasons.
pub spec fn Attempt.spends_only_on_girth_between_seasons(self, after: Game) -> Bool {
  if @move == :pass_season { return true }
  (was, now) = (@before.fig, after.fig)
  now.sugar + girth_worth(now.roots.all) == was.sugar + girth_worth(was.roots.all)
    and (@move is :thicken(_) or now.sugar == was.sugar)
}

// The brief's second rule: unguided tips choose the dampest crack they can reach.

// As a season passes, each unguided tip takes the dampest crack in that season's weather, and
// nothing grows but the tips. turns.stet says what a turn is, and when a tip may wait.
pub spec fn Attempt.gives_each_tip_its_turn(self, after: Game) -> Bool {
  if not @passes_a_season() { return true }
  (was, now) = (@before.fig, after.fig)
  ledger = after.history.last() else return false
  weather = forecast.get(@before.history.size) else return false
  conditions = Conditions { land: after.land, weather, keeps_out_of_rock: now.keeps_out_of_rock }
  start = growth_from(was.roots.all, now.sugar + ledger.growth, conditions)
  growth = start.after(now.roots.all, ledger.growth)
  growth.serves_every_tip(was.tips, now.tips) and growth.is_all_from(was.tips)
}

// The brief's third rule: a root cut off from the trunk supplies no water. `rise` claims that for
// every root that's cut off, and these say which roots those are.

// Abandoning a root kills just what hangs from it. Otherwise a root dies only as a season passes.
pub spec fn Attempt.kills_just_what_is_cut_off(self, after: Game) -> Bool {
  (was, now) = (@before.fig.roots.all, after.fig.roots.all)
  match @move {
    :abandon(root) => not @is_made or is_cut_at(was, now, root)
    :pass_season => true
    else => now.size >= was.size and every at, root in was { now[at].is_living == root.is_living }
  }
}

pub spec fn Attempt.gets_no_water_from_what_is_abandoned(self, after: Game) -> Bool {
  was = @before.fig.roots.all
  if @is_made and @move is :abandon(root) and after.flow() returns flow {
    every at in 0..was.size {
      if hangs_from(was, at, root) { flow.supplied.get(at) == 0 }
    }
  }
}

// So nothing that's cut off ever rejoins.
pub spec fn Attempt.moves_or_revives_no_root(self, after: Game) -> Bool {
  stays_in_place(@before.fig.roots.all, after.fig.roots.all)
}

// Which moves are made.

// A game that's over takes no move. Until then a season can always pass, any living root but the
// trunk can be abandoned, and the switch can be flipped. When the rest are made is only tested.
pub spec fn Attempt.is_made_when_it_should_be(self) -> Bool {
  if @before.is_over() { return not @is_made }
  fig = @before.fig
  match @move {
    :pass_season => @is_made
    :abandon(root) => @is_made == (root != trunk and not is_cut_off(fig.roots.all, root))
    :keep_out_of_rock(is_on) => @is_made == (is_on != fig.keeps_out_of_rock)
    else => true
  }
}

// What each move may change.

// Only a season's passing can grow a root, or change the leaves or the date.
pub spec fn Attempt.ages_only_with_a_season(self, after: Game) -> Bool {
  if @move == :pass_season { return true }
  after.fig.roots.all.size == @before.fig.roots.all.size
    and after.fig.leaves == @before.fig.leaves
    and after.history == @before.history
}

// A thickening takes a stretch up by one girth at most, and no move makes one thinner.
pub spec fn Attempt.changes_girth_only_by_thickening(self, after: Game) -> Bool {
  (was, now) = (@before.fig.roots.all, after.fig.roots.all)
  now.size >= was.size and every at, root in was {
    now[at].girth == root.girth or (@move is :thicken(_) and now[at].girth == thicker(root.girth))
  }
}

// A move stops just the tips that it's about, and a nudge sends one to its goal. A season doesn't
// wake a tip that's been stopped, or forget a nudge.
pub spec fn Attempt.stops_or_sends_just_its_own_tips(self, after: Game) -> Bool {
  if not @is_made { return true }
  (was, now, roots) = (@before.fig.tips, after.fig.tips, after.fig.roots.all)
  match @move {
    :nudge(root, goal) => now.last() is some(sent)
      and sent.root == root
      and sent.course.last() == goal
      and now == was.filter(tip => tip.root != root) + [sent]
    :reach(goal) => now.last() is some(sent)
      and sent.course.last() == goal
      and now == was.filter(tip => tip.root != sent.root or tip.is_guided()) + [sent]
    :call_off(goal) => now == was.filter(tip => tip.course.last() != goal)
    :thicken(_) | :keep_out_of_rock(_) => now == was
    :abandon(_) => now == was.filter(tip => roots[tip.root].is_living)
    :rest(root) => now == was.filter(tip => tip.root != root)
    :rest_unguided => now == was.filter(tip => tip.is_guided())
    :pass_season => carries_tips_over(was, now, roots)
  }
}

// Keep out of rock.

pub spec fn Attempt.moves_the_switch_only_by_a_flip(self, after: Game) -> Bool {
  has_moved = after.fig.keeps_out_of_rock != @before.fig.keeps_out_of_rock
  has_moved == (@is_made and @move is :keep_out_of_rock(_))
}

// While the switch is on, the player never pays for a root in rock that they didn't ask for.
pub spec fn Attempt.enters_barred_rock_only_on_a_course(self, after: Game) -> Bool {
  if not @before.fig.keeps_out_of_rock { return true }
  every at in @before.fig.roots.all.size..after.fig.roots.all.size {
    spot = after.fig.roots.all[at].spot
    if is_in_rock(spot, after.land) {
      any tip in @before.fig.tips { tip.course.has(spot) }
    }
  }
}
