import ../rules/puzzles { Id, Level }

table sample_size(level: Level) -> Int {
  :spring  => 300
  :hamlet  => 100
  :village => 30
  :valley  => 8
}

// slow/survey.stet does the same for every number.
test "no sign or dial on the map covers another" {
  set_time_limit(120s)
  level = each(Level.all)
  expect collision_in(Puzzle(Id { level, number: each(1..sample_size(level) + 1) })) is none
}
