// The line under the pictures: what the last roll did, a hint, the route's move, or how a win
// compares with par.
import extra/tui { Run, Style }
import ./cube { Direction, Paint }
import ./drawing { strong }
import ./game { Game, Help }
import ./hint { Hint }
import ./search

const success = Style { color: :green, bold: true }

table arrow_mark(direction: Direction) -> Str {
  :north => "↑"
  :east  => "→"
  :south => "↓"
  :west  => "←"
}

pub fn line(current: Game) -> List<Run> {
  match current.aid {
    :nothing => play_status(current)
    :hint(advice) => [Run { text: hint_text(advice), style: strong }]
    :route(step) => [
      Run { text: "Par route: move {step} of {current.puzzle.par()}", style: strong },
    ]
  }
}

fn hint_text(advice: Hint) -> Text {
  match advice {
    :roll(direction, left) => "Hint: roll {arrow_mark(direction)}. {counted(left, "move")} to go."
    :undo(moves) => "Hint: undo {counted(moves, "move")} to get back on a par route."
  }
}

fn play_status(current: Game) -> List<Run> {
  if current.is_won() { return [Run { text: verdict(current), style: success }] }

  if current.moves.is_empty() {
    return [Run { text: "The face that lands swaps paint with its tile." }]
  }

  // A swap has just happened, so the base has what the tile had, and the tile what the base had.
  lifted = current.board.cube.bottom
  laid = current.board.floor.paint_at(current.board.spot)
  wrong = current.board.floor.mismatches(current.puzzle.pattern)
  swap_report(lifted, laid) + [Run { text: "{wrong.with_noun("tile", "tiles")} to go" }]
}

fn verdict(finished: Game) -> Text {
  proved require finished.is_won()

  // A win is called perfect exactly when it had no help, and no route at all is shorter.
  claim result.starts_with("Perfect!")
    == (finished.help_at_last_roll == Help {}
      and search.needs_at_least(
        finished.puzzle.start, finished.puzzle.pattern, finished.moves.size,
      ))

  (moves, par, help) = (finished.moves.size, finished.puzzle.par(), finished.help_at_last_roll)
  solved = "Solved in {counted(moves, "move")}"
  if help == Help {} {
    if moves == par { return "Perfect! {solved}, which is par." }
    return "{solved}, {moves - par} over the par of {par}."
  }

  score = if moves == par { "which is par" } else { "{moves - par} over par" }
  if help.was_route_shown { return "{solved}, {score}, route shown." }
  "{solved}, {score}, with {counted(help.hints, "hint")}."
}

fn swap_report(lifted: Paint?, laid: Paint?) -> List<Run> {
  match (lifted, laid) {
    (some(up), none) => [Run { text: "Lifted " }, swatch(up), Run { text: "   " }]
    (none, some(down)) => [Run { text: "Laid " }, swatch(down), Run { text: "   " }]
    (some(up), some(down)) => [
      Run { text: "Swapped " },
      swatch(down),
      Run { text: " for " },
      swatch(up),
      Run { text: "   " },
    ]
    (none, none) => []
  }
}

fn swatch(paint: Paint) -> Run {
  Run { text: " {drawing.mark(paint)} ", style: drawing.paint_style(paint) }
}

// `with_noun` would write 1,000 where the header has 1000.
fn counted(number: Int, noun: Str) -> Text {
  if number == 1 { "1 {noun}" } else { "{number} {noun}s" }
}
