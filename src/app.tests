// The levels, dealing and the line, as a player meets them.
import ./driver { Window }
import ./floor { Spot }
import ./puzzle { Puzzle }
import ./sketch { arrows_of, one_paint }

fn painted_tiles(dealt: Puzzle) -> List<List<Spot>> {
  [dealt.start.floor, dealt.pattern].map(tiled => {
    tiled.spots().filter(spot => tiled.paint_at(spot) is not none)
  })
}

// The header, the pictures and the status line, without the rows that name keys.
fn puzzle_on(screen: Str) -> Text {
  lines = screen.lines()
  lines[0] + "\n" + lines[2..lines.size - 1].join("\n")
}

// Presses p this many times, and returns the level and the moves in each header, as in "9:0 2:1".
fn tour_line(edit window: Window, presses: Size) -> Text {
  var seen = List<Text>()
  for _ in 0..presses {
    screen = window.press("p")
    [_, _, _, "Level", level, "Moves", moves, ..] = screen.words().list() else panic("no header")
    seen.push("{level}:{moves}")
  }

  seen.join(" ")
}

test "Enter goes to the next level, but only from a finished floor" {
  var window = Window.playing(one_paint())
  expect window.press("→\r").contains("Level 1   Moves 1")
  expect window.press("↓→↑").contains("Enter next level")
  expect window.press("\r").contains("Level 2   Moves 0")
}

test "a digit chooses a level, and n deals another puzzle there" {
  var window = Window()
  number = each(1..=9)
  expect window.press("{number}").contains("Level {number}   Moves 0")

  before = window.state.game.puzzle
  expect window.press("→←" + each("n", "N")).contains("Level {number}   Moves 0")
  expect window.state.game.puzzle != before
}

test "n never deals the floor and pattern that it replaces, even with the cube on another tile" {
  var window = Window()
  for _ in 0..2000 {
    _ = window.press("\t")
    before = window.state.game.puzzle
    _ = window.press("n")
    after = window.state.game.puzzle
    expect (after.start.floor, after.pattern) != (before.start.floor, before.pattern)
  }
}

// Level 1 has one paint, so two puzzles with the same tiles painted can differ only in its color.
test "n never deals the floor and pattern that it replaces, even in another paint" {
  var window = Window(), repeats = 0
  for _ in 0..3000 {
    before = painted_tiles(window.state.game.puzzle)
    _ = window.press("n")
    if painted_tiles(window.state.game.puzzle) == before { repeats += 1 }
  }

  expect repeats == 0
}

test "p does nothing until a puzzle has been set aside" {
  var window = Window()
  before = window.roll()
  expect before.contains("Level 1   Moves 1")
  expect window.press(each("p", "P")) == before
}

test "p visits each puzzle that was replaced, the latest first, and returns to where it began" {
  var window = Window()
  first = puzzle_on(window.text())
  _ = window.press("5")
  five = puzzle_on(window.roll(3))
  expect five.contains("Level 5   Moves 3")

  eight = puzzle_on(window.press("8"))
  six = puzzle_on(window.press("6"))
  two = puzzle_on(window.press("2"))
  expect puzzle_on(window.press("u")) == two
  for expected in [six, eight, five, first, two] { expect puzzle_on(window.press("p")) == expected }
}

test "undo and restart work on a puzzle that's brought back" {
  var window = Window()
  dealt = puzzle_on(window.press("5"))
  second = puzzle_on(window.roll(2))
  third = puzzle_on(window.roll())
  expect puzzle_on(window.press("nP")) == third and third.contains("Level 5   Moves 3")
  expect puzzle_on(window.press("u")) == second
  expect puzzle_on(window.press("r")) == dealt
}

test "a finished puzzle comes back finished, and Enter goes on from its level" {
  var window = Window()
  won = puzzle_on(window.roll(4))
  expect won.contains("Level 1   Moves 4")
  expect won.contains("Perfect! Solved in 4 moves, which is par.")

  expect window.press("\r").contains("Level 2   Moves 0")
  for key in ["p", "↑", "→", "↓", "←"] { expect puzzle_on(window.press(key)) == won }
  expect window.press("\r").contains("Level 2   Moves 0")
}

test "the line holds nine untouched puzzles, and a tenth drops the one at the back" {
  (more_deals, levels) = each((7, "3333333913"), (8, "3333333393"))
  var window = Window()
  last_dealt = window.press("93" + "n".repeat(more_deals))
  for level in levels.chars { expect window.press("p").contains("Level {level}") }
  expect window.text() == last_dealt
}

test "a deal drops an untouched puzzle that p has just put at the back of a full line" {
  var window = Window()
  expect window.press("n23456789pn").contains("Level 8")
  for level in "8765432118".chars { expect window.press("p").contains("Level {level}") }
}

test "a game that p has put at the back of a full line outlasts my finished puzzles" {
  var window = Window(), wins = List<Text>()
  for _ in 1..=9 {
    wins.push(puzzle_on(window.win()))
    _ = window.press("\r")
  }

  unfinished = puzzle_on(window.roll(3))
  expect unfinished.contains("Level 9   Moves 3")

  _ = window.press("p\r")
  for won in reverse wins[1..] { expect puzzle_on(window.press("p")) == won }
  expect puzzle_on(window.press("p")) == unfinished
}

test "a game that p has put at the back of a full line outlasts my untouched puzzles" {
  var window = Window()
  _ = window.press("1111111119")
  _ = window.roll(5)
  _ = window.press("pn")
  expect tour_line(edit window, 9) == "1:0 1:0 1:0 1:0 1:0 1:0 1:0 1:0 9:5"
}

test "a full line drops the last puzzle that isn't in progress, which takes a move and no win" {
  var window = Window()
  route = window.state.game.puzzle.solution
  (move, solution) = (arrows_of(route[..1]), arrows_of(route))
  (keys, last_two) = each(
    (move, "2:1 1:1"),
    (solution + "u", "2:1 1:3"),
    (move + "s    ", "2:1 1:1"),  // The route's floor is finished, but mine isn't.
    (solution, "3:0 2:1"),
    (solution + "s ", "3:0 2:1"),
    (move + "u", "3:0 2:1"),
    (move + "r", "3:0 2:1"),
    (Text("\th"), "3:0 2:1"),
    (Text("s "), "3:0 2:1"),
  )

  _ = window.press(keys + "2")
  _ = window.roll()
  _ = window.press("345678995")
  expect tour_line(edit window, 10) == "9:0 9:0 8:0 7:0 6:0 5:0 4:0 {last_two} 5:0"
}

test "a line of nine games in progress drops the one at the back, even for an untouched puzzle" {
  var window = Window()
  for level in "234567899".chars {
    _ = window.roll()
    _ = window.press("{level}")
  }

  _ = window.press("5")
  expect tour_line(edit window, 10) == "9:0 9:1 8:1 7:1 6:1 5:1 4:1 3:1 2:1 5:0"
}

test "a win that I bring back and undo is in progress again, and outlasts ten deals" {
  var window = Window()
  _ = window.win()
  _ = window.press("2pu" + "3".repeat(10))
  expect tour_line(edit window, 9) == "3:0 3:0 3:0 3:0 3:0 3:0 3:0 3:0 1:3"
}
