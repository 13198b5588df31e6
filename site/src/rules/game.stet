// A whole game: the moves that a player can make, and how it ends.
import json { Json }
import ./calendar { Weather, forecast, season_count, weather_in }
import ./fig { Fig, Ledger }
import ./land { Land }
import ./roots { girth_worth, hangs_from, is_cut_at, is_cut_off, stays_in_place, thicker, trunk }
import ./routes { Route, find_route }
import ./tips { Conditions }
import ./turns { carries_tips_over, growth_from, is_in_rock }
import ./water { Flow, rise }

// A `root` is a position among the fig's roots, and a `goal` is one among the land's spots.
pub type Move =
  | nudge(root: Size, goal: Size)
  | reach(goal: Size)  // A nudge from whichever root is nearest.
  | call_off(goal: Size)
  | thicken(root: Size)
  | abandon(root: Size)
  | rest(root: Size)
  | rest_unguided
  | keep_out_of_rock(is_on: Bool)
  | pass_season

pub Move is Json

// `history` has a ledger for each season that has passed.
pub data Game { land: Frozen<Land>, fig: Fig, history: List<Ledger> = [] }

pub fn Game.new(take land: Land) -> Game { Game { fig: Fig(land), land: Frozen.of(land) } }

pub fn Game.season(self) -> Size { @history.size }

pub fn Game.weather(self) -> Weather {
  claim if @history.size < 24 { result == forecast[@history.size] }

  weather_in(@season())
}

pub fn Game.is_over(self) -> Bool {
  // The fig dies with fewer than four leaves, and a game is six years of four seasons.
  claim result == (@fig.leaves < 4 or @history.size >= 24)

  not @fig.is_alive() or @season() >= season_count
}

pub fn Game.flow(self) -> Flow { rise(@fig.roots, @land, @weather()) }

// How many living roots hang in the pool.
pub fn Game.curtain(self) -> Int {
  @fig.roots.all.count(root => root.is_living and @land.spots[root.spot].ground == :pool)
}

// The way to a goal from the given root, or else from the nearest, where a tip wins a tie.
pub fn Game.route(self, from: Size?, goal: Size) -> Route? {
  claim if result is some(route) {
    route.course.last() == goal
      and @fig.roots.is_living(route.root)
      and (from is none or from == route.root)
  }

  free_tips = @fig.tips.filter(tip => not tip.is_guided()).map(tip => tip.root)
  starts: List<Size> = if from is some(root) {
    [root]
  } else {
    free_tips + [trunk] + @fig.roots.living()
  }

  find_route(starts.filter(root => @fig.roots.is_living(root)), goal, @fig.roots, @land)
}

// Returns false if the move isn't possible. Moves are read from storage, so it takes any numbers.
pub fn Game.play(edit self, move: Move) -> Bool {
  claim result or identical(self, old self)

  // A game that's over takes no move, and until then a season can always pass.
  claim if old @is_over() { not result }
  claim if move == :pass_season { result == not old @is_over() }

  // Only a season's passing can add sugar, grow a root, or change the leaves or the date.
  claim move == :pass_season or @fig.sugar <= old @fig.sugar
  claim if move != :pass_season {
    @fig.roots.all.size == old @fig.roots.all.size
      and @fig.leaves == old @fig.leaves
      and @history == old @history
  }

  claim identical(@land, old @land)

  // A season adds one ledger, which is what the page shows, and which accounts for all the sugar.
  claim if result and move == :pass_season {
    @history.last() is some(ledger)
      and @history == old @history + [ledger]
      and ledger.accounts_for(old @fig, @fig, @land)
      and ledger.leaves == @fig.leaves
      and ledger.sugar == @fig.sugar
      and ledger.water
        == rise((old @fig).roots, @land, forecast[old @history.size]).supplied.sum() / 1000
  }

  // Any living root but the trunk can be abandoned. That cuts off just what hangs from it.
  spec before = (old @fig).roots.all
  claim if move is :abandon(root) {
    result == (not old @is_over() and root != trunk and not is_cut_off(before, root))
  }

  claim if result and move is :abandon(root) { is_cut_at(before, @fig.roots.all, root) }

  // What the player abandons supplies no water, and nothing that's cut off ever rejoins.
  claim if result and move is :abandon(root) and @flow() returns flow {
    every at in 0..before.size {
      if hangs_from(before, at, root) { flow.supplied[at] == 0 }
    }
  }

  claim stays_in_place(before, @fig.roots.all)

  // No other move kills a root, unless it starves as a season passes.
  claim move is :abandon(_) | :pass_season
    or every at, was in before { @fig.roots.all[at].is_living == was.is_living }

  // Girth is never free, and only thickening spends sugar between seasons.
  claim if move != :pass_season {
    @fig.sugar + girth_worth(@fig.roots.all) == old @fig.sugar + girth_worth(before)
  }

  claim move is :thicken(_) | :pass_season or @fig.sugar == old @fig.sugar

  // No other move changes a root's girth, and none makes a root thinner.
  claim every at, was in before {
    girth = @fig.roots.all[at].girth
    girth == was.girth or (move is :thicken(_) and girth == thicker(was.girth))
  }

  // A move stops just the tips that it's about, and a nudge sends one to its goal. A season
  // doesn't wake a tip that's been stopped, or forget a nudge.
  spec tips = (old @fig).tips
  claim if result {
    match move {
      :nudge(root, goal) => @fig.tips.last() is some(sent)
        and sent.root == root
        and sent.course.last() == goal
        and @fig.tips == tips.filter(tip => tip.root != root) + [sent]
      :reach(goal) => @fig.tips.last() is some(sent)
        and sent.course.last() == goal
        and @fig.tips == tips.filter(tip => tip.root != sent.root or tip.is_guided()) + [sent]
      :call_off(goal) => @fig.tips == tips.filter(tip => tip.course.last() != goal)
      :thicken(_) | :keep_out_of_rock(_) => @fig.tips == tips
      :abandon(_) => @fig.tips == tips.filter(tip => @fig.roots.all[tip.root].is_living)
      :rest(root) => @fig.tips == tips.filter(tip => tip.root != root)
      :rest_unguided => @fig.tips == tips.filter(tip => tip.is_guided())
      :pass_season => carries_tips_over(tips, @fig.tips, @fig.roots.all)
    }
  }

  // As a season passes, each unguided tip takes the dampest crack in that season's weather,
  // and nothing grows but the tips.
  claim if result and move == :pass_season {
    spent = @fig.roots.worth(@land) - (old @fig).roots.worth(@land)
    conditions = Conditions {
      land: @land,
      weather: forecast[old @history.size],
      keeps_out_of_rock: @fig.keeps_out_of_rock,
    }

    growth = growth_from(before, @fig.sugar + spent, conditions).after(@fig.roots.all, spent)
    growth.serves_every_tip(tips, @fig.tips) and growth.is_all_from(tips)
  }

  // The switch can be flipped while the game lasts, and nothing else moves it.
  spec was_on = (old @fig).keeps_out_of_rock
  claim if move is :keep_out_of_rock(is_on) { result == (not old @is_over() and is_on != was_on) }
  claim (@fig.keeps_out_of_rock != was_on) == (result and move is :keep_out_of_rock(_))

  // While it's on, the player never pays for a root in rock that they didn't ask for.
  claim if was_on {
    every at in before.size..@fig.roots.all.size {
      spot = @fig.roots.all[at].spot
      if is_in_rock(spot, @land) {
        any tip in tips { tip.course.has(spot) }
      }
    }
  }

  if @is_over() or not @has_subject(move) { return false }
  match move {
    :nudge(root, goal) => {
      route = @route(root, goal) else return false
      @fig.rest(tip => tip.root == root)
      @fig.guide(root, route.course)
    }
    :reach(goal) => {
      route = @route(none, goal) else return false
      @fig.guide(route.root, route.course)
    }
    :call_off(goal) => @fig.rest(tip => tip.course.last() == goal)
    :thicken(root) => return @fig.thicken(root)
    :abandon(root) => @fig.cut(root)
    :rest(root) => @fig.rest(tip => tip.root == root)
    :rest_unguided => @fig.rest(tip => not tip.is_guided())
    :keep_out_of_rock(is_on) => @fig.keep_out_of_rock(is_on)
    :pass_season => @history.push(@fig.live_season(@land, @weather()))
  }

  true
}

// The game as a move would leave it, or none if the move isn't possible.
pub fn Game.after(self, move: Move) -> Game? {
  var next = self
  if next.play(move) { next } else { none }
}

// Whether there's a root or a tip for the move to act on, or a switch for it to flip.
pub fn Game.has_subject(self, move: Move) -> Bool {
  (roots, tips) = (@fig.roots, @fig.tips)
  match move {
    :nudge(root, _) => roots.is_living(root)
    :call_off(goal) => tips.any(tip => tip.course.last() == goal)
    :thicken(root) => roots.is_living(root) and not roots.bottleneck(root).is_empty()
    :abandon(root) => roots.is_living(root) and root != trunk
    :rest(root) => tips.any(tip => tip.root == root)
    :rest_unguided => tips.any(tip => not tip.is_guided())
    :keep_out_of_rock(is_on) => is_on != @fig.keeps_out_of_rock
    :reach(_) | :pass_season => true
  }
}
