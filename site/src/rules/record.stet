// A game as it's saved. Only the seed and the moves are kept, so whatever is in storage, the tree
// that comes out of it was grown by the rules.
import json { Json }
import ./game { Game, Move }
import ./land { Land }

pub data Record { seed: Int, moves: List<Move> = [] }
pub Record is Json

// `land` is the one that the seed carves. A move that isn't possible is skipped.
pub fn Record.replay(self, land: Land) -> Game {
  // Each season that was saved passes, unless the game has ended.
  claim result.history.size <= @moves.count(move => move == :pass_season)
  claim result.is_over() or result.history.size == @moves.count(move => move == :pass_season)

  // A new game has the switch off, and so does one that was saved before there was a switch.
  claim if result.fig.keeps_out_of_rock { @moves.has(:keep_out_of_rock(true)) }

  var game = Game(land)
  for done, move in @moves {
    spec seasons = @moves[..done].count(made => made == :pass_season)

    invariant game.history.size <= seasons and (game.is_over() or game.history.size == seasons)

    _ = game.play(move)
  }

  game
}

// A season that has passed can't be taken back, since it may have shown what the rock was hiding.
pub fn Record.can_undo(self) -> Bool { @moves.last() is some(move) and move != :pass_season }

pub fn Record.undo(edit self) {
  claim @moves.count(move => move == :pass_season)
    == (old @moves).count(move => move == :pass_season)

  // It drops the last move of this season, if there is one, and leaves the past as it was.
  claim @seed == old @seed
  claim if (old @moves).last() is some(last) and last != :pass_season {
    @moves + [last] == old @moves
  } else {
    @moves == old @moves
  }

  if @can_undo() { _ = @moves.pop() }
}
