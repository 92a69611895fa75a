import ./sketch { puzzle_of }

test "two puzzles are alike if one renaming fits both the floor and the pattern" {
  (start, pattern, is_alike) = each(
    ("r../.b./.rb", "r.r/.../b.b", true),
    ("b../.r./.br", "b.b/.../r.r", true),
    ("y../.b./.yb", "y.y/.../b.b", true),
    ("b../.r./.br", "r.r/.../b.b", false),        // Only the floor is renamed.
    ("r../.b./.rb", "b.b/.../r.r", false),        // Only the pattern is.
    ("r../.r./.rr", "r.r/.../r.r", false),        // Two paints have become one.
    ("r../.br/..b", "r.b/.../r.b", false),        // It's mirrored in the diagonal.
    ("r.../.b../.rb.", "r.r./..../b.b.", false),  // The floor is wider.
  )

  first = puzzle_of("r../.b./.rb", 1, 0, "r.r/.../b.b")
  second = puzzle_of(start, each(1, 2), 0, pattern)
  expect first.is_like(second) == is_alike and second.is_like(first) == is_alike
}
