// What a click on a spot would do.
import ./rules/game { Game, Move }
import ./rules/routes { Route }

pub data Aim { spot: Size, intent: Intent }

pub type Intent =
  | choose(root: Size)
  | let_go
  | grow(move: Move, route: Route)
  | call_off(move: Move)
  | out_of_reach

// `chosen` is the root that the player has chosen. Growth starts at the root `from` if that has a
// way to the spot, and otherwise at the nearest.
pub fn aim_at(game: Game, spot: Size, chosen: Size?, from: Size?) -> Aim {
  Aim { spot, intent: intent_at(game, spot, chosen, from) }
}

fn intent_at(game: Game, spot: Size, chosen: Size?, from: Size?) -> Intent {
  // The chosen root can be let go. Apart from that, each nudge can be called off at its goal, and a
  // living root can be chosen anywhere else.
  spec is_chosen = chosen is some(root) and game.fig.roots.ending_at(spot) == root
  spec is_goal = any tip in game.fig.tips { tip.course.last() == spot }
  claim (result is :let_go) == is_chosen
  claim (result is :call_off(_)) == (not is_chosen and is_goal)
  claim (result is :choose(_)) == (not is_chosen and not is_goal and game.fig.roots.fills(spot))
  claim if result is :call_off(move) { move == :call_off(spot) }

  (root_here, call_off) = (game.fig.roots.ending_at(spot), Move.call_off(spot))
  if chosen is not none and root_here == chosen { return :let_go }
  if game.has_subject(call_off) { return :call_off(call_off) }
  if root_here is some(root) { return :choose(root) }
  if from is some(root) and game.route(root, spot) is some(route) {
    return :grow(:nudge(root, spot), route)
  }

  route = game.route(none, spot) else return :out_of_reach
  :grow(:reach(spot), route)
}
