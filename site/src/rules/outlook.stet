// The rest of the game, if the player lets this season pass and then only rests the unguided tips.
// Those tips take just one more crack, and courses keep to known spots, so no root in the outlook
// enters rock that's hidden.
import ./fig { Ledger }
import ./game { Game, Move }

// `fewest_leaves` leaves out the seasons that have already passed.
pub type Verdict = dies(season: Size) | lives(curtain: Int, fewest_leaves: Size)

// `seasons` has a ledger for each season that has passed, and then for each that's still to come.
pub data Outlook { seasons: List<Ledger>, verdict: Verdict }

// How long a nudge waits for a root to fill its goal, counting this season, or why none ever does.
pub type Wait = seasons(Int) | root_starves | fig_dies | game_ends

// One season of the outlook, and the start of the next. There may be no tips to rest.
fn coast(edit game: Game) {
  _ = game.play(:pass_season)
  _ = game.play(:rest_unguided)
}

pub fn outlook_of(game: Game) -> Outlook {
  require not game.is_over()

  var end = game
  while not end.is_over() { coast(edit end) }

  to_come = end.history[game.season()..]
  verdict: Verdict = if end.fig.is_alive() {
    fewest = to_come.map(ledger => ledger.leaves).min() else panic("this season is still to come")
    :lives(end.curtain(), fewest)
  } else {
    :dies(end.season() - 1)
  }

  Outlook { seasons: end.history, verdict }
}

// The verdict that would follow a move, unless it's `now` again or the move isn't possible.
pub fn changed_verdict(game: Game, move: Move, now: Verdict) -> Verdict? {
  require move != :pass_season

  verdict = outlook_of(try game.after(move)).verdict
  if verdict == now { none } else { verdict }
}

// `game` has just had its nudge toward `goal`. Any root may fill it, even after that one starves.
pub fn wait_for(game: Game, goal: Size) -> Wait {
  require not game.is_over() and game.has_subject(:call_off(goal))

  var end = game
  while not end.is_over() {
    coast(edit end)
    if end.fig.roots.fills(goal) { return :seasons(end.season() - game.season()) }
  }

  // Only starving ends a nudge short of its goal, and that comes before a season's other events.
  if not end.has_subject(:call_off(goal)) { return :root_starves }
  if end.fig.is_alive() { :game_ends } else { :fig_dies }
}
