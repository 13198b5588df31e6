// A game as it's saved. Only the seed and the moves are kept, so whatever is in storage, the tree
// that comes out of it was grown by the rules.
import json { Json }
import ./game { Game, Move }
import ./land { Land }

pub data Record { seed: Int, moves: List<Move> = [] }
pub Record is Json

// `land` is the one that the seed carves. A move that isn't possible is skipped.
pub fn Record.replay(self, land: Land) -> Game {
  var game = Game(land)
  for move in @moves { _ = game.play(move) }
  game
}

// A season that has passed can't be taken back, since it may have shown what the rock was hiding.
pub fn Record.can_undo(self) -> Bool { @moves.last() is some(move) and move != :pass_season }

pub fn Record.undo(edit self) {
  claim @moves.count(move => move == :pass_season)
    == (old @moves).count(move => move == :pass_season)

  if @can_undo() { _ = @moves.pop() }
}
