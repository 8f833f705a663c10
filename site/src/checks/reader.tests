import ../rules/puzzles { Id, Level, Number }

expect blanks("Reach C read 2.", "Reach _ read _.") == ["C", "2"]
expect blanks("Reach C holds 2.", "Reach _ read _.").is_empty()

table sample_size(level: Level) -> Int {
  :spring  => 100
  :hamlet  => 50
  :village => 12
  :valley  => 4
}

// slow/survey.stet does the same for every number.
test "every sentence is true, in the hints that solve a puzzle" {
  level = each(Level.all)
  puzzle = Puzzle(Id { level, number: each(1..sample_size(level) + 1) })
  expect follow_hints(puzzle, Sheet(puzzle.village)) succeeds
}

test "every sentence is true, whichever turns the player has found" (
  number: Number,
  found: [Bool; 6],
) {
  set_time_limit(120s)
  puzzle = Puzzle(Id { level: if number % 4 == 0 { :village } else { :hamlet }, number })
  var sheet = Sheet(puzzle.village)
  for gate, entry in puzzle.answer {
    if found[gate] and entry is some(turn) { sheet.open_gate(gate, turn.start, turn.hours) }
  }

  expect follow_hints(puzzle, sheet) succeeds
}

test "whatever the notes say, every sentence is true and the hints solve the puzzle" {
  level = each(Level.all)
  number = each(1..sample_size(level) + 1)
  puzzle = Puzzle(Id { level, number })
  for is_careful in [true, false] {
    expect follow_hints(puzzle, lists.scribbled(puzzle, number, is_careful)) succeeds
  }
}
