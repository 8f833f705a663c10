import ./samples { fork, turn }

test "sheets are the same whatever order their turns were crossed off in" {
  var one = Sheet(fork), other = Sheet(fork)
  one.set_crossed(1, fork.possible_turns(1), true)
  other.set_crossed(1, fork.possible_turns(1).reversed(), true)
  expect one == other and not one.is_blank()
  one.set_crossed(1, fork.possible_turns(1), false)
  expect one.is_blank()
}

test "a turn that's crossed off can be drawn, and stays crossed off" {
  var sheet = Sheet(fork)
  sheet.set_crossed(1, [turn(5, 2, 2)], true)
  sheet.open_gate(1, 5, 2)
  expect sheet.schedule[1] == turn(5, 2, 2) and sheet.is_crossed(1, turn(5, 2, 2))
}
