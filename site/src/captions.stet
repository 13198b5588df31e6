// The words that tell the player what a click would do.
import ./advice { promise_for }
import ./aim { Aim }
import ./rules/game { Game }
import ./rules/outlook { Verdict, Wait, wait_for }
import ./rules/roots { trunk }

// An aim, in words. `promise` is what the click would do to the verdict, if anything.
pub data Caption { aim: Aim, title: Text, promise: Text?, detail: Text }

// This plays out the outlook, which is too slow to do for each frame.
pub fn caption_for(aim: Aim, game: Game, verdict: Verdict) -> Caption {
  title: Text = match aim.intent {
    :choose(root) => if root == trunk { "Choose the trunk" } else { "Choose this root" }
    :grow(move, route) => {
      nudged = game.after(move) else panic("a nudge that has a route can be made")
      "Grow here: {route.cost} sugar, {describe_wait(wait_for(nudged, aim.spot))}"
    }
    :let_go => "Let go"
    :call_off(_) => "Call off this nudge"
    :out_of_reach => "No known crack leads here"
  }

  promise = match aim.intent {
    :grow(move, _) | :call_off(move) => promise_for(game, move, verdict)
    :choose(_) | :let_go | :out_of_reach => none
  }

  Caption { aim, title, promise, detail: describe_spot(game, aim.spot) }
}

pub fn Caption.spoken(self) -> Text {
  if @promise is some(promise) { "{@title}. {promise}. {@detail}." } else { "{@title}. {@detail}." }
}

fn describe_wait(wait: Wait) -> Text {
  match wait {
    :seasons(count) => count.with_noun("season", "seasons")
    :root_starves => "but its root starves before it gets there"
    :fig_dies => "but the fig dies before it gets there"
    :game_ends => "but the game ends before it gets there"
  }
}

fn describe_spot(game: Game, at: Size) -> Text {
  spot = game.land.spots[at]
  "In {spot.ground.label}, {spot.dampness(game.weather())}% damp"
}
