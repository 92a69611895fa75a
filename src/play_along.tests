// Plays the game and a Notebook side by side, and compares the whole screen after each key.
import random
import ./cube { Direction }
import ./deal { Level }
import ./driver { Window }
import ./notebook { Notebook, expect_screen_to_show, expected_top_row, place_to_drop }
import ./sketch { arrows_of }

const window_sizes = [(80, 24), (80, 14), (54, 22), (54, 24), (132, 43)]

// Terminals disagree about what a key sends. Between them, these rows have each common way to send
// the keys in README.md. "\x1bOM" is the keypad's Enter.
table Keyboard | before_arrow: Str | backspace: Str | enter: Str | has_caps_lock: Bool {
  xterm        | "\x1b["           | "\x7f"         | "\r"       | false
  vt100        | "\x1bO"           | "\x08"         | "\x1bOM"   | false
  telnet       | "\x1b["           | "\x08"         | "\r\n"     | true
}

fn Keyboard.arrows(self, route: [Direction]) -> Text {
  driver.as_sent(arrows_of(route), @before_arrow)
}

fn Keyboard.letter(self, letter: Str) -> Text {
  if @has_caps_lock { letter.upper_ascii() } else { letter }
}

// Random arrows seldom win, so `solve` closes the route, restarts and then types the solution.
type Keystroke =
  | arrow(Direction)
  | undo
  | backspace
  | restart
  | another
  | previous
  | enter
  | choose(Level)
  | solve
  | hint
  | route
  | space
  | tab

type Keystrokes = List<Keystroke> where it.size <= 40

fn play_along(seed: Int, keystrokes: [Keystroke], size: (Int, Int), keyboard: Keyboard) {
  var window = Window(seed, size)
  var notes = Notebook(1, window.state.game.puzzle), line = List<Notebook>()
  for keystroke in keystrokes {
    var keys = "", new_level: Int? = none
    match keystroke {
      :arrow(direction) => {
        keys = keyboard.arrows([direction])
        notes.roll(direction)
      }
      :undo | :backspace => {
        keys = if keystroke is :undo { keyboard.letter("u") } else { keyboard.backspace }
        notes.undo()
      }
      :restart => {
        keys = keyboard.letter("r")
        notes.restart()
      }
      :solve => {
        if notes.route_move is not none {
          keys = keyboard.letter("s")
          notes.press_s()
        }

        keys += keyboard.letter("r") + keyboard.arrows(notes.dealt.solution)
        notes.restart()
        for direction in copy notes.dealt.solution { notes.roll(direction) }
        expect notes.tiles_to_go() == 0
      }
      :hint => {
        keys = keyboard.letter("h")
        notes.press_h()
      }
      :route => {
        keys = keyboard.letter("s")
        notes.press_s()
      }
      :space => {
        keys = " "
        notes.press_space()
      }
      :tab => {
        keys = "\t"
        notes.press_tab()
      }
      :another => (keys, new_level) = (keyboard.letter("n"), notes.level)
      :previous => {
        keys = keyboard.letter("p")
        line.push(notes.set_aside())
        notes = line.remove(0)
      }
      :choose(level) => (keys, new_level) = ("{Int(level) + 1}", Int(level) + 1)
      :enter => {
        keys = keyboard.enter
        if notes.tiles_to_go() == 0 and notes.route_move is none {
          new_level = min(notes.level + 1, 9)
        }
      }
    }

    screen = window.screen_after(keys)
    if new_level is some(number) {
      expect window.state.game.puzzle != notes.dealt
      line.insert(0, notes.set_aside())
      if line.size == 10 { line.remove(place_to_drop(line)) }
      notes = Notebook(number, window.state.game.puzzle)
    }

    expect_screen_to_show(screen, notes)
    expect screen.words(1) == expected_top_row(notes, has_line: not line.is_empty())
  }
}

test "after any keys, the whole screen shows the game as it is" (
  seed: Int,
  level: Level,
  keystrokes: Keystrokes,
  keyboard: Keyboard,
) {
  play_along(seed, [Keystroke.choose(level)] + keystrokes, each(window_sizes), keyboard)
}

test "the screen shows the game as it is after each key, however the terminal sends it" {
  rolls = Direction.all.map(direction => Keystroke.arrow(direction))
  rest: List<Keystroke> = [:undo, :backspace, :restart, :another, :solve, :enter, :choose(:five)]
  helped: List<Keystroke> = [:tab, :previous, :hint, :route, :space, :backspace, :route]
  play_along(0, rolls + rolls + rest + helped, (80, 24), each(Keyboard.all))
}

// Generated lists are mostly short, and leave the cube near where it started.
test "the screen shows the game as it is on a long walk at every level, and after the win that follows" {
  level = each(Level.all)
  for seed, size in window_sizes {
    var rng = random.new(seed)
    walk = List.filled_by(100, _ => Keystroke.arrow(Direction.all[rng.below(4)]))
    ending: List<Keystroke> = [:solve, :arrow(:north), :arrow(:south), :undo, :solve, :enter]
    play_along(seed, [Keystroke.choose(level)] + walk + ending, size, :xterm)
  }
}

// Generated lists seldom fill the line, or go all the way around it.
test "the screen shows the game as it is while puzzles in every state of play go around a full line" {
  seed = each(0..5)
  var rng = random.new(seed)
  others: List<Keystroke> = [:undo, :solve, :enter, :another, :choose(:one), :choose(:six)]
  choices = others
    + Direction.all.map(direction => Keystroke.arrow(direction))
    + List.filled(5, Keystroke.previous)
  play_along(seed, List.filled_by(400, _ => choices[rng.below(choices.size)]), (80, 24), :xterm)
}

// Generated lists seldom stay with one puzzle for long enough to mix its help with its wins.
test "the screen shows the game as it is while hints, the route and wins are mixed" {
  seed = each(0..5)
  var rng = random.new(seed)
  others: List<Keystroke> = [
    :hint,
    :hint,
    :route,
    :route,
    :space,
    :undo,
    :restart,
    :solve,
    :previous,
  ]
  choices = others + Direction.all.map(direction => Keystroke.arrow(direction))
  var keystrokes = List<Keystroke>()
  for level in Level.all {
    keystrokes.push(:choose(level))
    keystrokes.append(List.filled_by(40, _ => choices[rng.below(choices.size)]))
  }

  play_along(seed, keystrokes, window_sizes[seed], :xterm)
}

// Generated lists seldom press Tab before the first move.
test "the screen shows the game as it is from every start, at every level" {
  level = each(Level.all)
  at_each_start: List<Keystroke> = [
    :hint,
    :tab,
    :route,
    :tab,
    :space,
    :route,
    :solve,
    :tab,
    :restart,
  ]
  in_line: List<Keystroke> = [:tab, :another, :tab, :previous, :solve, :restart]
  tour = List.filled(level.columns * level.rows, at_each_start).flat_map(keys => keys)
  play_along(0, [Keystroke.choose(level)] + in_line + tour, (80, 24), :xterm)
}

test "the screen shows the game as it is at each move of the route, at every level" {
  level = each(Level.all)
  start: List<Keystroke> = [:choose(level), :arrow(:north), :arrow(:south), :route]
  steps = List.filled(15, Keystroke.space) + List.filled(15, Keystroke.undo)
  play_along(0, start + steps + [Keystroke.route], each(window_sizes), :xterm)
}

test "the smallest windows have whole pictures and name every key, before a win and after it" {
  (size, last_row_after_win) = each(
    ((54, 22), "Enter next puzzle u undo r restart n new q quit"),
    ((80, 14), "Enter next puzzle u undo r restart n new 1-9 level q quit"),
  )

  var window = Window(size: size)
  dealt = window.screen_after("9")
  var notes = Notebook(9, window.state.game.puzzle)
  expect_screen_to_show(dealt, notes)
  expect dealt.words(1) == "h hint s par route Tab move start p previous puzzle"
  expect dealt.words(-1) == "←↑↓→ roll u undo r restart n new 1-9 level q quit"

  won = window.screen_after(arrows_of(notes.dealt.solution))
  for direction in window.state.game.puzzle.solution { notes.roll(direction) }
  expect_screen_to_show(won, notes)
  expect won.words(1) == "s par route p previous puzzle" and won.words(-2).starts_with("Perfect!")
  expect won.words(-1) == last_row_after_win
}

test "after 1,000 moves in the smallest windows, the hints win in par and all is whole" {
  size = each((54, 22), (80, 14))
  var window = Window(size: size), rng = random.new(0)
  _ = window.press("9")
  var notes = Notebook(9, window.state.game.puzzle)
  while notes.moves() < 1000 { notes.roll(Direction.all[rng.below(4)]) }
  _ = window.press(arrows_of(notes.rolls))

  while notes.tiles_to_go() > 0 {
    notes.press_h()
    hinted = window.screen_after("h")
    expect_screen_to_show(hinted, notes)
    expect hinted.words(1) == expected_top_row(notes, has_line: true)

    notes.press_s()
    expect_screen_to_show(window.screen_after("s"), notes)
    notes.press_s()

    // Do as the words on the screen say.
    var keys = "s"
    match hinted.words(-2).words().list() {
      ["Hint:", "undo", number, ..] => for _ in 0..(number.to_int() else panic("no number")) {
        keys += "u"
        notes.undo()
      }
      ["Hint:", "roll", arrow, ..] => {
        direction = sketch.direction_of(arrow.trim_suffix("."))
        keys += sketch.arrow_of(direction)
        notes.roll(direction)
      }
      else => panic("there's no hint")
    }

    expect_screen_to_show(window.screen_after(keys), notes)
  }

  expect notes.moves() == notes.dealt.par()
}
