// What there is to paint: a game, and how far the picture has come from the one before it.
import ../rules/game { Game }
import ./brush { mix }

pub data Scene { before: Game, game: Game, progress: F64 = 1.0 }

// A measure of the game, part of the way from what it was to what it is.
pub fn Scene.blend(self, measure: fn(Game) -> F64) -> F64 {
  mix(measure(@before), measure(@game), @progress)
}

// A game on other land has nothing to grow out of, so it appears at once.
pub fn Scene.moving_to(take self, game: Game) -> Scene {
  Scene { before: if @game.land == game.land { @game } else { game }, game, progress: 0.0 }
}
