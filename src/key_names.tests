import ./driver { Window, has_pictures, levels_by_floor }

fn last_row(screen: Str) -> Text { (screen.lines().last() else panic("no rows")).trim() }

fn status_row(screen: Str, words: Str) -> Int {
  screen.lines().find_where(line => line.contains(words)) else panic("there's no {words}")
}

test "Tab is named just while it works, and cuts off no picture and no other key" {
  level = each(levels_by_floor)
  fresh = Window.at_level(level)
  var moved = Window.at_level(level), watching = Window.at_level(level)
  _ = moved.roll()
  _ = watching.press("s")

  // Pictures first fit somewhere in these ranges, at every level.
  for columns in 36..=80 {
    for rows in 10..=24 {
      screen = fresh.text_at((columns, rows))
      after_move = moved.text_at((columns, rows))
      expect has_pictures(screen) == has_pictures(after_move)
      expect screen.count("Tab") == Int(has_pictures(screen)) and not after_move.contains("Tab")
      expect not watching.text_at((columns, rows)).contains("Tab")
      if not has_pictures(screen) { continue }

      words = screen.words().list().join(" ")
      expect words.contains("←↑↓→ roll u undo r restart n new 1-9 level q quit")
      expect screen.contains("Tab move start") and screen.contains("h hint  s par route")
      expect screen.contains("  p previous puzzle") == after_move.contains("  p previous puzzle")
      expect status_row(screen, "The face") == status_row(after_move, "to go")
    }
  }
}

test "four names under the header give up their margins below 56 columns" {
  (columns, expected) = each(
    (54, "h hint  s par route  Tab move start  p previous puzzle"),
    (55, "h hint  s par route  Tab move start   p previous puzzle"),
    (56, " h hint  s par route  Tab move start  p previous puzzle"),
  )

  var window = Window(size: (columns, 22))
  expect window.press("n").lines()[1] == expected
}

test "below 54 columns, Tab is named at the bottom" {
  var window = Window(size: (53, 22))
  screen = window.press("n")
  expect has_pictures(screen) and not screen.lines()[1].contains("Tab")
  expect last_row(screen) == "quit  Tab move start"
}

test "after a win, the digits are named only if they fit on the row, but they always work" {
  (level, columns, expected) = each(
    (1, 61, "Enter next level  u undo  r restart  n new  1-9 level  q quit"),
    (1, 60, "Enter next level  u undo  r restart  n new  q quit"),
    (9, 62, "Enter next puzzle  u undo  r restart  n new  1-9 level  q quit"),
    (9, 61, "Enter next puzzle  u undo  r restart  n new  q quit"),
  )

  var window = Window(size: (columns, 24))
  if level > 1 { _ = window.press("{level}") }
  expect last_row(window.win()) == expected
  expect window.press("3").contains("Level 3   Moves 0")
}
