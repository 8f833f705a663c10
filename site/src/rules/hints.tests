import ./puzzles { Id, Level }

// Follows hints to the end, and returns the number of steps in each.
fn follow(puzzle: Puzzle, edit sheet: Sheet) -> List<Int> {
  var lengths = List<Int>()
  while hint_for(puzzle, sheet) is some(:argument(argument)) {
    [turn] = argument.options_after(argument.steps.size, puzzle.village)[argument.gate] else break
    sheet.open_gate(argument.gate, turn.start, turn.hours)
    lengths.push(argument.steps.size)
  }

  lengths
}

test "hints alone solve a puzzle" {
  puzzle = Puzzle(Id { level: each(Level.all), number: each(1..4) })
  var sheet = Sheet(puzzle.village)
  expect follow(puzzle, edit sheet).size == puzzle.answer.size
  expect sheet.schedule == puzzle.answer
}

test "a wrong turn or mark is pointed out first" {
  puzzle = Puzzle(Id { level: :spring, number: 1 })
  var sheet = Sheet(puzzle.village)
  sheet.set_mark(Cell { gate: 0, hour: 2 }, Mark.shut)
  sheet.set_mark(Cell { gate: 0, hour: 3 }, Mark.shut)
  expect hint_for(puzzle, sheet) == Hint.wrong_mark(Cell { gate: 0, hour: 3 })
  sheet.open_gate(1, 2, 2)
  expect hint_for(puzzle, sheet) == Hint.wrong_turn(1)
}
