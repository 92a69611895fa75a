import ./sketch { board_of, floor_of }

// The cube starts in this column of the top row.
fn puzzle_of(start: Str, pattern: Str, column: Int = 1) -> Puzzle {
  Puzzle.solved_within(board_of(start, column, 0), floor_of(pattern), 19) else panic("no solution")
}

test "two puzzles are alike if one renaming fits both the floor and the pattern" {
  (start, pattern, is_alike) = each(
    ("r../.b./.rb", "r.r/.../b.b", true),
    ("b../.r./.br", "b.b/.../r.r", true),
    ("y../.b./.yb", "y.y/.../b.b", true),
    ("b../.r./.br", "r.r/.../b.b", false),        // Only the floor is renamed.
    ("r../.b./.rb", "b.b/.../r.r", false),        // Only the pattern is.
    ("r../.r./.rr", "r.r/.../r.r", false),        // Two paints have become one.
    ("r../.br/..b", "r.b/.../r.b", false),        // It's mirrored in the diagonal.
    ("r.../.b../.rb.", "r.r./..../b.b.", false),  // The floor is wider.
  )

  first = puzzle_of("r../.b./.rb", "r.r/.../b.b")
  second = puzzle_of(start, pattern, column: each(1, 2))
  expect first.is_like(second) == is_alike and second.is_like(first) == is_alike
}
