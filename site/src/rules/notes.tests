import ../checks/lists
import ./puzzles { Id, Level, Puzzle }
import ./samples { fork, turn }

test "a turn that's crossed off and against a mark stands as crossed off" {
  var sheet = Sheet(fork)
  sheet.set_mark(Cell { gate: 1, hour: 3 }, Mark.shut)
  sheet.set_crossed(1, [turn(3, 2, 2), turn(5, 2, 2)], true)
  expect fork.possible_turns(1).map(it => standing(sheet, 1, it))
    == [Standing.crossed, Standing.left, Standing.crossed, Standing.marked]
}

test "whatever is on the sheet, the turns left are the model's" {
  puzzle = Puzzle(Id { level: each(Level.all), number: each(1..4) })
  for seed in 0..20 {
    sheet = lists.scribbled(puzzle, seed, false)
    for gate in 0..sheet.schedule.size {
      expect turns_left(sheet, gate) == lists.left(puzzle, sheet, gate)
    }
  }
}
