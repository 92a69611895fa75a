// A sitting: the level that the player has reached, and the puzzle in front of them. This module
// knows nothing about the screen.
import random { Rng }
import ./deal { Level }
import ./game { Game }

pub type App { pub game: Game, pub readonly level: Level, rng: Rng }

pub fn App.new(seed: Int) -> App {
  claim result.level == :one and Level.one.is_met_by(result.game.puzzle)
  claim result.game.moves.is_empty()

  var rng = random.new(seed)
  first = deal.deal(:one, none, edit rng)
  App { game: Game(first), level: :one, rng }
}

// Replaces the puzzle with a fresh one of this level.
pub fn App.deal_at(edit self, level: Level) {
  claim @level == level and @game.moves.is_empty() and not @game.is_won()
  claim level.is_met_by(@game.puzzle) and @game.puzzle != old @game.puzzle
  claim terminates

  @game = Game(deal.deal(level, @game.puzzle, edit @rng))
  @level = level
}

// Goes on to the next level, but only from a finished floor.
pub fn App.advance(edit self) {
  claim if (old @game).is_won() {
    @level.number() == min((old @level).number() + 1, Level.all.size)
      and @level.is_met_by(@game.puzzle)
      and @game.puzzle != old @game.puzzle
      and @game.moves.is_empty()
  } else {
    @level == old @level and @game == old @game
  }

  if @game.is_won() { @deal_at(@level.next()) }
}
