import ./samples { fork, fork_answer, reading, turn }

test "gates that are never open together can still clash upstream" {
  schedule: Schedule = [turn(2, 2, 3), turn(4, 2, 2)]
  expect fork.clashes(schedule) == [Spot { reach: 0, hour: 1 }]
  expect fork.load(schedule, Spot { reach: 0, hour: 1 }) == 5
}

test "gates that are open together need not clash" {
  wide = Village { ..fork, capacities: [4, 4, 4, 4] }
  expect wide.clashes([turn(3, 2, 3), turn(3, 1, 4)]).is_empty()
}

test "a reach may be exactly full" {
  schedule: Schedule = [turn(2, 3, 2), turn(3, 2, 2)]
  expect fork.load(schedule, Spot { reach: 0, hour: 0 }) == 4
  expect fork.clashes(schedule).is_empty()
}

test "too strong a flow spills from each narrow reach in turn" {
  expect fork.clashes([none, turn(5, 1, 4)])
    == [Spot { reach: 2, hour: 3 }, Spot { reach: 3, hour: 4 }]
}

test "a schedule is solved by every share, every reading and no clash" {
  expect fork.is_solved_by(fork_answer, [reading(0, 0, 3), reading(3, 5, 2)])
  expect not fork.is_solved_by(fork_answer, [reading(0, 0, 3), reading(3, 5, 0)])
  expect not fork.is_solved_by([turn(2, 2, 3), none], [])
  expect not fork.is_solved_by([turn(2, 2, 3)], [])
  expect not fork.is_solved_by([turn(2, 2, 3), turn(5, 2, 1)], [])
  expect not fork.is_solved_by([turn(2, 2, 3), turn(4, 2, 2)], [])
}

test "a reading is mismatched by too much water or too little" {
  (over, exact, under) = (reading(3, 5, 0), reading(0, 0, 3), reading(0, 1, 4))
  expect fork.mismatches(fork_answer, [over, exact, under]) == [over, under]
}

test "a possible turn fits the narrowest reach on its own route, and the largest flows come first" {
  expect fork.possible_turns(1) == [turn(3, 2, 2), turn(4, 2, 2), turn(5, 2, 2), turn(3, 4, 1)]
  expect fork.possible_turns(0).map(it => it.flow) == [3, 3, 3, 3, 2, 2, 2]

  pinched = Village { ..fork, capacities: [4, 3, 1, 3] }
  expect pinched.possible_turns(1) == [turn(3, 4, 1)]
  expect pinched.possible_turns(0) == fork.possible_turns(0)
}
