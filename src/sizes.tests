// Windows of every size: when the pictures show, and which keys work while they don't.
import ./deal { Level }
import ./driver { Window, asks_for_room, has_pictures, levels_by_floor }
import ./sketch { arrow_of, four_ways, one_paint, three_paints }

// These do nothing behind the message.
const play_keys = [
  "↑",
  "→",
  "↓",
  "←",
  "u",
  "U",
  "\x7f",
  "\x08",
  "r",
  "R",
  "h",
  "H",
  "s",
  "S",
  " ",
  "\t",
]

// The smallest windows that have room for a floor of each size.
table smallest_windows(columns: Int, rows: Int) -> [(Int, Int); 3] {
  3 | _ => [(40, 21), (54, 20), (67, 12)]
  _ | 3 => [(52, 21), (54, 20), (79, 12)]
  _ | _ => [(52, 23), (54, 22), (79, 14)]
}

fn has_room(level: Level, window: (Int, Int)) -> Bool {
  smallest_windows(level.columns, level.rows)
    .any(((columns, rows)) => window.0 >= columns and window.1 >= rows)
}

// Each byte picks a key of play, or a win.
type Plays = List<u8> where it.size <= 12

// Each byte picks a size of window, or a key.
type Burst { size: u8, keys: List<u8> } where keys.size <= 12
type Bursts = List<Burst> where it.size <= 8

test "a window that's too small says so, and the game is still there afterward" {
  var window = Window.playing(one_paint())
  _ = window.press("→")
  window.resize((30, 8))
  expect window.text().contains("Enlarge the window")
  window.resize((80, 24))
  expect window.text().contains("Moves 1")
}

test "a window with no row left for the pictures still asks to be enlarged" {
  expect Window.playing(three_paints()).text_at(each((80, 4), (40, 5), (20, 6))).contains("Enlarge")
}

test "the pictures fit the smallest windows that README.md names, before a win and after it" {
  var window = Window(size: each((80, 14), (54, 22), (61, 22), (62, 22)))
  expect window.press("{each(1..=9)}").contains("Cube, unfolded")

  won = window.win()
  expect won.contains("Cube, unfolded") and won.contains("Perfect!")
  last_row = won.lines().last() else ""
  expect last_row.trim().starts_with("Enter next") and last_row.ends_with("q quit")
}

test "a window has the pictures if the floor fits, or else the whole message, won or not" {
  level = each(levels_by_floor)
  fresh = Window.at_level(level)
  var won = Window.at_level(level)
  _ = won.win()

  // The message needs 7 columns for its longest word, and then 5 rows. It fits on one row of 27.
  for columns in 7..=80 {
    for rows in (if columns < 27 { 5 } else { 1 })..=24 {
      for screen in [fresh.text_at((columns, rows)), won.text_at((columns, rows))] {
        expect has_pictures(screen) != asks_for_room(screen)
        expect has_pictures(screen) == has_room(level, (columns, rows))
        expect screen.contains("p previous puzzle") or not has_pictures(screen)
        expect screen.contains("s par route") or not has_pictures(screen)
      }
    }
  }
}

test "the route has the pictures just if the floor fits, and its keys are named wherever they show" {
  level = each(levels_by_floor)
  var watching = Window.at_level(level)
  _ = watching.roll(each(0, watching.state.game.puzzle.par()))
  _ = watching.press("s ")

  // Pictures first fit somewhere in these ranges, at every level.
  for columns in 36..=80 {
    for rows in 10..=24 {
      screen = watching.text_at((columns, rows))
      expect has_pictures(screen) == has_room(level, (columns, rows))
      if not has_pictures(screen) { continue }

      words = screen.words().list().join(" ")
      expect words.ends_with("Space forward u back r rewind s my game q quit")
      expect screen.contains("p previous puzzle")
    }
  }
}

test "a window that has shrunk shows the pictures in play, on the route and after a win, or in none" {
  (level, size, does_fit) = each(
    (9, (52, 22), false),
    (1, (50, 20), false),
    (4, (53, 20), false),
    (9, (54, 22), true),
    (9, (52, 23), true),
    (9, (80, 14), true),
  )

  var window = Window()
  _ = window.press("{level}")
  solution = window.solution()
  (before, after) = each((Text(), "s"), (Text("s"), "s"), (solution, "u"))
  _ = window.press(before)
  window.resize(size)
  was_shown = has_pictures(window.text())
  expect has_pictures(window.press(after)) == was_shown
  expect was_shown == does_fit
}

test "whatever I've done with a puzzle, its pictures need just the same room" (
  level: Level,
  plays: Plays,
) {
  var window = Window.at_level(level)
  for pick in plays {
    choices = play_keys.map(key => Text(key)) + ["r" + window.solution()]
    _ = window.press(choices[pick % choices.size])
    for (columns, rows) in smallest_windows(level.columns, level.rows) {
      expect has_pictures(window.text_at((columns, rows)))
      expect not has_pictures(window.text_at((columns - 1, rows)))
      expect not has_pictures(window.text_at((columns, rows - 1)))
    }
  }
}

test "a window that's resized looks like one that always had that size" (sizes: List<(u8, u8)>) {
  var window = Window()
  for (columns, rows) in sizes {
    size: (Int, Int) = (columns / 2, rows / 8)  // These fall on both sides of too small.
    window.resize(size)
    expect window.text() == window.text_at(size)
  }
}

test "no size of window is a problem" (columns: u8, rows: u8) {
  var window = Window.playing(three_paints()).copy_at((columns, rows))
  expect not window.press("→").contains("?")
}

test "in each size of window, play goes on exactly when the pictures show" {
  var played = Window.at_level(each(levels_by_floor))
  route = played.state.game.puzzle.solution
  (rolls, key) =
    each((1, arrow_of(route[1])), (1, "r"), (route.size, "u"), (1, "h"), (1, "s"), (0, "\t"))
  _ = played.roll(rolls)

  // Pictures first fit somewhere in these ranges, at every level.
  for columns in 36..=80 {
    for rows in 10..=24 {
      var window = played.copy_at((columns, rows))
      is_seen = has_pictures(window.text())
      _ = window.press(key)
      expect (window.state.game != played.state.game) == is_seen
    }
  }
}

test "the arrows, undo, restart, h and s do nothing behind the message, then or later" {
  var window = Window()
  _ = window.press("5")
  before = window.roll(2)
  expect before.contains("Moves 2")

  // The keys come before the smaller window has been drawn.
  window.resize((30, 8))
  expect asks_for_room(window.press(each(Text(each(play_keys)), play_keys.join(""))))

  window.resize((80, 24))
  expect window.text() == before
  expect window.press("u").contains("Moves 1")
}

test "h, s and Space are paused behind the message, and an open route keeps its place" {
  var window = Window.playing(four_ways())
  before = window.text()
  window.resize((30, 8))
  _ = window.press("hs ")
  window.resize((80, 24))
  expect window.text() == before
  expect window.status_after("←↑↑→↓") == "Perfect! Solved in 5 moves, which is par."

  _ = window.press("s ")
  window.resize((30, 8))
  _ = window.press(each(" urs", " ", "u", "r", "s", "\r"))
  window.resize((80, 24))
  expect window.status_after("") == "Par route: move 1 of 5"
}

test "Enter, n, the digits, p and q work behind the message" {
  var window = Window()
  _ = window.win()
  window.resize(each((30, 8), (80, 4), (0, 0)))
  for (key, level, set_aside) in [("\r", 2, 1), ("n", 2, 2), ("7", 7, 3), ("p", 2, 3)] {
    expect not has_pictures(window.press(key))
    expect window.state.level.number() == level and window.state.line.size == set_aside
  }

  _ = window.press("q")
  expect window.has_quit()
}

test "keys that arrive together are each judged by the puzzle that's then in hand" {
  var window = Window()
  window.resize((80, 12))
  arrows = "↑→↓←"

  hidden = window.press("9" + arrows)
  expect asks_for_room(hidden) and hidden.contains("Level 9   Moves 0")
  back = window.press("p")
  expect has_pictures(back) and back.contains("Level 1   Moves 0")
  expect window.roll().contains("Level 1   Moves 1")

  expect window.press("p" + arrows + "pu").contains("Level 1   Moves 0")
  expect window.press("p").contains("Level 9   Moves 0")
}

test "keys do the same together as one by one, and never play a hidden puzzle" (
  seed: Int,
  bursts: Bursts,
) {
  sizes = [(80, 12), (80, 24), (30, 8), (52, 20)]  // The first and last fit only some puzzles.
  all_keys = ["↑", "→", "↓", "←", "u", "r", "1", "6", "n", "p", "p", "h", "s", " ", "\t"]
  var together = Window(seed), apart = Window(seed)
  for burst in bursts {
    keys = burst.keys.map(pick => all_keys[pick % all_keys.size])
    together.resize(sizes[burst.size % sizes.size])
    apart.resize(sizes[burst.size % sizes.size])

    var screen = apart.text()
    for key in keys {
      (before, is_paused) = (apart.state.game, asks_for_room(screen) and play_keys.has(key))
      screen = apart.press(key)
      if is_paused { expect apart.state.game == before }
    }

    expect together.press(keys.join("")) == screen
    expect together.state.game == apart.state.game and together.state.line == apart.state.line
  }
}
