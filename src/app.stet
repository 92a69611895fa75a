// A sitting: the puzzle in the player's hand, its level, and the line of puzzles that they've set
// aside. This module knows nothing about the screen.
import random { Rng }
import ./deal { Level }
import ./game { Game, Help }

const max_line_size = 9

// A puzzle as the player left it.
pub data SetAside { game: Game, level: Level }

pub type App {
  pub game: Game,
  pub readonly level: Level,
  pub readonly line: List<SetAside>,  // from front to back
  rng: Rng,
}
  claim @line.size <= 9
  claim every kept in @line { kept.game.aid is :nothing }

  // A game in progress leaves the line only to be taken in hand, unless the line has nine of them.
  claim every method except [bring_back] {
    every kept in old @line {
      if kept.game.is_in_progress() and not @line.has(kept) {
        (old @line).size == 9 and are_all_in_progress(old @line)
      }
    }
  }

// The player's own game, apart from any hint or route that's showing.
spec fn App.in_hand(self) -> SetAside { SetAside { game: @game.without_aid(), level: @level } }

// How many of the player's puzzles, in hand or in the line, are just like this one.
spec fn App.copies_of(self, wanted: SetAside) -> Int {
  ([@in_hand()] + @line).count(kept => kept == wanted)
}

spec fn are_all_in_progress(line: [SetAside]) -> Bool {
  every kept in line { kept.game.is_in_progress() }
}

// Whether the puzzle that was in hand is now at the front of the line, with the others in their
// order behind it. A full line loses the last that isn't in progress, or else the one at its back.
spec fn App.has_set_aside(self, before: App) -> Bool {
  (front, others) = (before.in_hand(), before.line)
  if others.size < 9 { return @line == [front] + others }
  if are_all_in_progress(others) { return @line == [front] + others[..8] }
  any at in 0..others.size {
    not others[at].game.is_in_progress()
      and are_all_in_progress(others[at + 1..])
      and @line == [front] + others[..at] + others[at + 1..]
  }
}

pub fn App.new(seed: Int) -> App {
  claim result.level == :one and Level.one.is_met_by(result.game.puzzle)
  claim result.game.moves.is_empty() and result.line.is_empty()

  var rng = random.new(seed)
  first = deal.deal(:one, none, edit rng)
  App { game: Game(first), level: :one, line: [], rng }
}

// Deals a fresh puzzle of this level, and puts the one in hand at the front of the line.
pub fn App.deal_at(edit self, level: Level) {
  claim @level == level and @game.moves.is_empty() and not @game.is_won()
  claim level.is_met_by(@game.puzzle) and not @game.puzzle.is_like(old @game.puzzle)
  claim @game.help == Help {} and @game.aid is :nothing
  claim @has_set_aside(old self)
  claim terminates

  dealt = Game(deal.deal(level, @game.puzzle, edit @rng))
  replaced = @exchange(dealt, level)
  if @line.size == max_line_size {
    last_idle = @line.find_last_where(kept => not kept.game.is_in_progress())
    @line.remove(last_idle else (@line.size - 1))
  }

  @line.insert(0, replaced)
}

// Goes on to the next level, but only from a finished floor that the route isn't covering.
pub fn App.advance(edit self) {
  claim if (old @game).is_won() and (old @game).aid is not :route(_) {
    @level.number() == min((old @level).number() + 1, Level.all.size)
      and @level.is_met_by(@game.puzzle)
      and not @game.puzzle.is_like(old @game.puzzle)
      and @game.moves.is_empty()
      and @has_set_aside(old self)
  } else {
    @level == old @level and @game == old @game and @line == old @line
  }

  if @game.is_won() and not @game.is_route_open() { @deal_at(@level.next()) }
}

// Takes up the puzzle at the front of the line, if there is one, and puts the one in hand at the
// back.
pub fn App.bring_back(edit self) {
  claim never panics
  claim [@in_hand()] + @line == old @line + [(old self).in_hand()]
  claim @game == if (old @line).first() is some(front) { front.game } else { old @game }

  // No puzzle is lost, repeated or changed.
  claim every kept: SetAside { @copies_of(kept) == (old self).copies_of(kept) }

  if @line.is_empty() { return }
  front = @line.remove(0)
  replaced = @exchange(front.game, front.level)
  @line.push(replaced)
}

// Takes this puzzle in hand, and returns the one that was there, without its hint or route.
fn App.exchange(edit self, take next: Game, level: Level) -> SetAside {
  @game.close_aid()
  SetAside { game: replace(edit @game, next), level: replace(edit @level, level) }
}
