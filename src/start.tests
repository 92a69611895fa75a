// Choosing the start with Tab, as a player meets it.
import ./cube { Cube }
import ./driver { Window, has_board, status_line }
import ./model
import ./puzzle { Puzzle }
import ./reader { Screen }
import ./sketch { arrow_of, arrows_of, five_starts }

// Whether the floor of `five_starts` is as it was dealt, with a clean cube on this tile and no
// moves.
fn starts_at(screen: Screen, tile: (Int, Int)) -> Bool {
  has_board(screen, ".r./.rr/..r", tile, none)
    and screen.cube_unfolded() == Cube {}
    and screen.words(0).contains("Level 1 Moves 0")
}

test "Tab sets the cube down on each bare tile in turn, and then where it was" {
  var window = Window.playing(five_starts())
  dealt = window.text()
  for tile in [(0, 0), (2, 0), (0, 1), (0, 2), (1, 2)] {
    _ = window.press("\t")
    expect starts_at(window.screen(), tile)
  }

  expect window.text() == dealt
  expect window.press("\x1b[Z") == dealt  // Shift-Tab isn't Tab.
}

test "Tab does nothing after a move, and undo and restart return to the tile that I chose" {
  var window = Window.playing(five_starts())
  rolled = window.press("\t→")
  expect has_board(window.screen(), ".../.rr/..r", (1, 0), :red)
  expect not rolled.contains("Tab") and window.press("\t") == rolled

  expect window.press("u").contains("Tab move start")
  expect starts_at(window.screen(), (0, 0))
  _ = window.press("\t←↓r")
  expect starts_at(window.screen(), (2, 0))
}

test "a win in par from the tile that I chose is perfect, and Tab then does nothing" {
  var window = Window.playing(five_starts())
  won = window.press("\t→↓→←→↑")
  expect status_line(won) == "Perfect! Solved in 6 moves, which is par."
  expect window.press("\t") == won
}

test "par, the hint and the route are those of the tile that I chose" {
  var window = Window.playing(five_starts())
  _ = window.press("\t".repeat(each(1..=4)))
  Puzzle { start, pattern, .. } = window.state.game.puzzle
  par = model.fewest_moves(start, pattern, 12) else panic("no solution")
  route = model.winning_routes(model.model_of(start), model.grid_of(pattern), par)[0]
  expect window.screen().words(0).ends_with("Par {par}")
  expect window.status_after("h") == "Hint: roll {arrow_of(route[0])}. {par} moves to go."
  expect window.status_after("s") == "Par route: move 0 of {par}"
  expect starts_at(window.screen(), (start.spot.column, start.spot.row))
  expect window.status_after("s" + arrows_of(route))
    == "Solved in {par} moves, which is par, with 1 hint."
}

test "Tab takes a hint off the screen, but the help that I've had still counts" {
  var window = Window.playing(five_starts())
  expect window.status_after("h") == "Hint: roll ↑. 6 moves to go."
  expect not window.press("\t").contains("Hint")
  expect window.status_after("→↓→←→↑") == "Solved in 6 moves, which is par, with 1 hint."

  window = Window.playing(five_starts())
  expect window.status_after("s s\t→↓→←→↑") == "Solved in 6 moves, which is par, route shown."
}

test "the tile that I chose stays with its puzzle in the line" {
  var window = Window.playing(five_starts())
  _ = window.press("\t\tnp")
  expect starts_at(window.screen(), (2, 0))
  expect window.press("↓").contains("Moves 1")
  _ = window.press("r")
  expect starts_at(window.screen(), (2, 0))
}

test "Tab does nothing with the route open or behind the message, but works after a bump" {
  var window = Window.playing(five_starts())
  _ = window.press("s\ts")
  expect starts_at(window.screen(), (1, 2))

  window.resize((30, 8))
  _ = window.press("\t")
  window.resize((80, 24))
  _ = window.text()
  expect starts_at(window.screen(), (1, 2))

  _ = window.press("↓\t")
  expect starts_at(window.screen(), (0, 0))
}
