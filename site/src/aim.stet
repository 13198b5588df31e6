// What a click on a spot would do.
import ./advice { promise_for }
import ./rules/game { Game, Move }
import ./rules/outlook { Verdict, Wait, wait_for }
import ./rules/roots { trunk }
import ./rules/routes { Route }

pub type Aim =
  | choose(root: Size)
  | let_go
  | grow(move: Move, route: Route)
  | call_off
  | out_of_reach

// Growth starts at the root `from` if that has a way to the spot, and otherwise at the nearest.
pub fn aim_at(game: Game, spot: Size, from: Size?) -> Aim {
  // Each nudge can be called off at its goal, and a living root can be chosen anywhere else.
  spec is_goal = any tip in game.fig.tips { tip.course.last() == spot }
  claim (result is :call_off) == is_goal
  claim (result is :choose(_)) == (not is_goal and game.fig.roots.fills(spot))

  if game.has_subject(:call_off(spot)) { return :call_off }
  if game.fig.roots.ending_at(spot) is some(root) { return :choose(root) }
  if from is some(root) and game.route(root, spot) is some(route) {
    return :grow(:nudge(root, spot), route)
  }

  route = game.route(none, spot) else return :out_of_reach
  :grow(:reach(spot), route)
}

// `promise` is what the click would do to the verdict, if anything.
pub data Caption { title: Text, promise: Text?, detail: Text }

// This plays out the outlook, which is too slow to do for each frame.
pub fn Aim.caption(self, game: Game, spot: Size, verdict: Verdict) -> Caption {
  title: Text = match self {
    :choose(root) => if root == trunk { "Choose the trunk" } else { "Choose this root" }
    :grow(move, route) => {
      nudged = game.after(move) else panic("a nudge that has a route can be made")
      "Grow here: {route.cost} sugar, {describe_wait(wait_for(nudged, spot))}"
    }
    :let_go => "Let go"
    :call_off => "Call off this nudge"
    :out_of_reach => "No known crack leads here"
  }

  promise = match self {
    :grow(move, _) => promise_for(game, move, verdict)
    :call_off => promise_for(game, :call_off(spot), verdict)
    :choose(_) | :let_go | :out_of_reach => none
  }

  Caption { title, promise, detail: describe_spot(game, spot) }
}

pub fn Caption.spoken(self) -> Text {
  if @promise is some(promise) { "{@title}. {promise}. {@detail}." } else { "{@title}. {@detail}." }
}

fn describe_wait(wait: Wait) -> Text {
  match wait {
    :seasons(count) => count.with_noun("season", "seasons")
    :root_starves => "but its root starves before it gets there"
    :fig_dies => "but the fig dies before it gets there"
    :game_ends => "but the game ends before it gets there"
  }
}

fn describe_spot(game: Game, at: Size) -> Text {
  spot = game.land.spots[at]
  "In {spot.ground.label}, {spot.dampness(game.weather())}% damp"
}
