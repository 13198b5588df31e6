// The game should need both the rain roots and the long root, since that choice is what it's about.
import ./players { Player, play_through }

// How many of the first twelve lands the player's fig survives on.
fn survivals(player: Player) -> Int {
  List.filled_by(12, at => at + 1).count(seed => play_through(player, seed).0.fig.is_alive())
}

test "rain roots alone don't outlast the droughts" {
  expect survivals(each(Player.idle, :shallow)) == 0
}

test "the long root usually pays, and more often with rain roots to feed it" {
  expect 0 < survivals(:hasty) < survivals(:patient)
  expect survivals(:patient) >= 9
}
