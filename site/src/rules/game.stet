// A whole game: the moves that a player can make, and how it ends.
import json { Json }
import ./calendar { Weather, forecast, season_count, weather_in }
import ./fig { Fig, Ledger }
import ./land { Land }
import ./laws { Attempt }
import ./roots { trunk }
import ./routes { Route, find_route }
import ./water { Flow, rise }

// A `root` is a position among the fig's roots, and a `goal` is one among the land's spots.
pub type Move =
  | nudge(root: Size, goal: Size)
  | reach(goal: Size)  // A nudge from whichever root is nearest.
  | call_off(goal: Size)
  | thicken(root: Size)
  | abandon(root: Size)
  | rest(root: Size)
  | rest_unguided
  | keep_out_of_rock(is_on: Bool)
  | pass_season

pub Move is Json

// `history` has a ledger for each season that has passed.
pub data Game { land: Frozen<Land>, fig: Fig, history: List<Ledger> = [] }

pub fn Game.new(take land: Land) -> Game { Game { fig: Fig(land), land: Frozen.of(land) } }

pub fn Game.season(self) -> Size { @history.size }

pub fn Game.weather(self) -> Weather {
  claim if @history.size < 24 { result == forecast[@history.size] }

  weather_in(@season())
}

pub fn Game.is_over(self) -> Bool {
  // The fig dies with fewer than four leaves, and a game is six years of four seasons.
  claim result == (@fig.leaves < 4 or @history.size >= 24)

  not @fig.is_alive() or @season() >= season_count
}

pub fn Game.flow(self) -> Flow { rise(@fig.roots, @land, @weather()) }

// How many living roots hang in the pool.
pub fn Game.curtain(self) -> Int {
  @fig.roots.all.count(root => root.is_living and @land.spots[root.spot].ground == :pool)
}

// The way to a goal from the given root, or else from the nearest, where a tip wins a tie.
pub fn Game.route(self, from: Size?, goal: Size) -> Route? {
  claim if result is some(route) {
    route.course.last() == goal
      and @fig.roots.is_living(route.root)
      and (from is none or from == route.root)
  }

  free_tips = @fig.tips.filter(tip => not tip.is_guided()).map(tip => tip.root)
  starts: List<Size> = if from is some(root) {
    [root]
  } else {
    free_tips + [trunk] + @fig.roots.living()
  }

  find_route(starts.filter(root => @fig.roots.is_living(root)), goal, @fig.roots, @land)
}

// Returns false if the move isn't possible. Moves are read from storage, so it takes any numbers.
pub fn Game.play(edit self, move: Move) -> Bool {
  // laws.stet spells out the laws that are named here, under the same headings.
  spec attempt = Attempt { before: old self, move, is_made: result }

  // The brief's first rule: growth and upkeep never spend more sugar than the tree holds.
  claim attempt.accounts_for_a_season(self)
  claim attempt.spends_only_on_girth_between_seasons(self)

  // The brief's second rule: unguided tips choose the dampest crack they can reach.
  claim attempt.gives_each_tip_its_turn(self)

  // The brief's third rule: a root cut off from the trunk supplies no water.
  claim attempt.kills_just_what_is_cut_off(self)
  claim attempt.gets_no_water_from_what_is_abandoned(self)
  claim attempt.moves_or_revives_no_root(self)

  // Which moves are made.
  claim attempt.is_made_when_it_should_be()
  claim result or identical(self, old self)

  // What each move may change.
  claim attempt.ages_only_with_a_season(self)
  claim attempt.changes_girth_only_by_thickening(self)
  claim attempt.stops_or_sends_just_its_own_tips(self)
  claim identical(@land, old @land)

  // Keep out of rock.
  claim attempt.moves_the_switch_only_by_a_flip(self)
  claim attempt.enters_barred_rock_only_on_a_course(self)

  if @is_over() or not @has_subject(move) { return false }
  match move {
    :nudge(root, goal) => {
      route = @route(root, goal) else return false
      @fig.rest(tip => tip.root == root)
      @fig.guide(root, route.course)
    }
    :reach(goal) => {
      route = @route(none, goal) else return false
      @fig.guide(route.root, route.course)
    }
    :call_off(goal) => @fig.rest(tip => tip.course.last() == goal)
    :thicken(root) => return @fig.thicken(root)
    :abandon(root) => @fig.cut(root)
    :rest(root) => @fig.rest(tip => tip.root == root)
    :rest_unguided => @fig.rest(tip => not tip.is_guided())
    :keep_out_of_rock(is_on) => @fig.keep_out_of_rock(is_on)
    :pass_season => @history.push(@fig.live_season(@land, @weather()))
  }

  true
}

// The game as a move would leave it, or none if the move isn't possible.
pub fn Game.after(self, move: Move) -> Game? {
  var next = self
  if next.play(move) { next } else { none }
}

// Whether there's a root or a tip for the move to act on, or a switch for it to flip.
pub fn Game.has_subject(self, move: Move) -> Bool {
  (roots, tips) = (@fig.roots, @fig.tips)
  match move {
    :nudge(root, _) => roots.is_living(root)
    :call_off(goal) => tips.any(tip => tip.course.last() == goal)
    :thicken(root) => roots.is_living(root) and not roots.bottleneck(root).is_empty()
    :abandon(root) => roots.is_living(root) and root != trunk
    :rest(root) => tips.any(tip => tip.root == root)
    :rest_unguided => tips.any(tip => not tip.is_guided())
    :keep_out_of_rock(is_on) => is_on != @fig.keeps_out_of_rock
    :reach(_) | :pass_season => true
  }
}
