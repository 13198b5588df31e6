// What there is to paint: a game, and how far the picture has come from the one before it.
import ../rules/game { Game }

// The roots from `first_new_root` on are still growing, until `progress` reaches 1.
pub data Scene { game: Game, first_new_root: Size, progress: F64 }

pub fn Scene.new(game: Game) -> Scene {
  Scene { game, first_new_root: game.fig.roots.all.size, progress: 1.0 }
}

pub fn Scene.move_to(edit self, game: Game) {
  @first_new_root = min(@game.fig.roots.all.size, game.fig.roots.all.size)
  @game = game
  @progress = 0.0
}

pub fn Scene.is_growing(self, root: Size) -> Bool { root >= @first_new_root and @progress < 1.0 }

// A new root grows in the first half of a change, or in the second if its parent is new too.
pub fn Scene.grown_share(self, root: Size) -> F64 {
  if not @is_growing(root) { return 1.0 }
  delay = if @is_growing(@game.fig.roots.all[root].parent) { 1.0 } else { 0.0 }
  (2.0 * @progress - delay).clamp(0.0, 1.0)
}
