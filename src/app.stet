// A sitting: the level that the player has reached, and the puzzle in front of them. This module
// knows nothing about the screen.
import random { Rng }
import ./deal { Level }
import ./game { Game }

pub type App { pub game: Game, pub readonly level: Level, rng: Rng }

pub fn App.new(seed: Int) -> App {
  var rng = random.new(seed)
  first = deal.deal(:one, edit rng)
  App { game: Game(first), level: :one, rng }
}
