// The rest of the game, if the player lets this season pass and then only rests the unguided tips.
// Those tips take just one more crack, and courses keep to known spots, so no root in the outlook
// enters rock that's hidden.
import ./fig { Ledger }
import ./game { Game, Move }
import ./roots { is_filled }

// `fewest_leaves` leaves out the seasons that have already passed.
pub type Verdict = dies(season: Size) | lives(curtain: Int, fewest_leaves: Size)

// `seasons` has a ledger for each season that has passed, and then for each that's still to come.
pub data Outlook { seasons: List<Ledger>, verdict: Verdict }

// How long a nudge waits for a root to fill its goal, counting this season, or why none ever does.
pub type Wait = seasons(Int) | root_starves | fig_dies | game_ends

// The game as it ends, for a player who does what the outlook assumes.
spec fn played_out(game: Game) -> Game {
  decreases 24 - game.history.size

  passed = game.after(:pass_season) else return game
  played_out(passed.after(:rest_unguided) else passed)
}

// How many seasons have passed when a root first fills `goal`, for that same player.
spec fn filled_after(game: Game, goal: Size) -> Int? {
  decreases 24 - game.history.size

  passed = try game.after(:pass_season)
  if is_filled(passed.fig.roots.all, goal) { return passed.history.size }
  filled_after(passed.after(:rest_unguided) else passed, goal)
}

// One season of the outlook, and the start of the next. There may be no tips to rest.
fn coast(edit game: Game) {
  _ = game.play(:pass_season)
  _ = game.play(:rest_unguided)
}

pub fn outlook_of(game: Game) -> Outlook {
  require not game.is_over()
  spec now = game.history.size
  spec last = result.seasons.size - 1

  // The past is as it was, and the rest runs from this season to the fig's death or the 24th.
  claim result.seasons.starts_with(game.history) and now <= last < 24
  claim every at in now..last { result.seasons[at].leaves >= 4 }

  // The verdict never says that a fig lives if the chart has it under four leaves, or the reverse.
  claim match result.verdict {
    :dies(season) => season == last and result.seasons[last].leaves < 4
    :lives(_, fewest) => last == 23
      and fewest >= 4
      and (every at in now..=last { fewest <= result.seasons[at].leaves })
      and any at in now..=last { fewest == result.seasons[at].leaves }
  }

  // Every figure is the one that playing as assumed gives.
  claim result.seasons == played_out(game).history
  claim if result.verdict is :lives(curtain, _) { curtain == played_out(game).curtain() }

  var end = game
  while not end.is_over() {
    invariant if end.history.size > now {
      end.history[end.history.size - 1].leaves == end.fig.leaves
    } else {
      not end.is_over()
    }

    invariant identical(played_out(end), played_out(game))

    coast(edit end)
  }

  to_come = end.history[game.season()..]
  verdict: Verdict = if end.fig.is_alive() {
    fewest = to_come.map(ledger => ledger.leaves).min() else panic("this season is still to come")
    :lives(end.curtain(), fewest)
  } else {
    :dies(end.season() - 1)
  }

  Outlook { seasons: end.history, verdict }
}

// The verdict that would follow a move, unless it's `now` again or the move isn't possible.
pub fn changed_verdict(game: Game, move: Move, now: Verdict) -> Verdict? {
  require move != :pass_season

  // After the move, the verdict is the one that was promised, or else the one that there was.
  claim match game.after(move) {
    some(next) => outlook_of(next).verdict == (result else now) and result != now
    none => result is none
  }

  verdict = outlook_of(try game.after(move)).verdict
  if verdict == now { none } else { verdict }
}

// `game` has just had its nudge toward `goal`. Any root may fill it, even after that one starves.
pub fn wait_for(game: Game, goal: Size) -> Wait {
  require not game.is_over() and game.has_subject(:call_off(goal))
  claim match result {
    :seasons(count) => count >= 1 and filled_after(game, goal) == game.history.size + count
    else => filled_after(game, goal) is none
  }

  // Each reason is true of the game as it ends.
  spec last = played_out(game).fig
  spec is_on_its_way = any tip in last.tips { tip.course.last() == goal }
  claim match result {
    :seasons(_) => true
    :root_starves => not is_on_its_way
    :fig_dies => is_on_its_way and last.leaves < 4
    :game_ends => is_on_its_way and last.leaves >= 4
  }

  var end = game
  while not end.is_over() {
    invariant filled_after(end, goal) == filled_after(game, goal)
    invariant identical(played_out(end), played_out(game))

    coast(edit end)
    if end.fig.roots.fills(goal) { return :seasons(end.season() - game.season()) }
  }

  // Only starving ends a nudge short of its goal, and that comes before a season's other events.
  if not end.has_subject(:call_off(goal)) { return :root_starves }
  if end.fig.is_alive() { :game_ends } else { :fig_dies }
}
