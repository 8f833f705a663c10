import ./samples { fork, fork_answer, reading, turn }

// Tries every pair of turns.
fn search(readings: [Reading]) -> List<Schedule> {
  var found = List<Schedule>()
  for first in fork.farmers[0].fair_turns(fork.day) {
    for second in fork.farmers[1].fair_turns(fork.day) {
      if fork.is_solved_by([first, second], readings) { found.push([first, second]) }
    }
  }

  found
}

test "two readings and a narrow reach can settle what one reading leaves open" {
  expect solve(fork, [reading(0, 0, 3), reading(3, 5, 2)]) == fork_answer
  expect solve(fork, [reading(0, 0, 3), reading(3, 2, 0)]) == fork_answer
  expect solve(fork, [reading(0, 0, 3)]) is none  // That could be 3 + 0 or 2 + 1.
  expect solve(fork, [reading(3, 5, 2)]) is none
  expect solve(fork, []) is none
}

test "readings that contradict each other lead nowhere" {
  expect solve(fork, [reading(0, 0, 3), reading(3, 5, 2), reading(1, 1, 0)]) is none
}

test "a narrow reach strikes out the strong flows" {
  var options = all_options(fork)
  _ = deduce(fork, all_clues(fork, []), edit options)
  expect options.all(turns => turns.all(option => option.flow <= 3))
  expect options[0].has(turn(2, 2, 3))
}

test "whatever deduction finds, a full search finds too, and nothing else" {
  truth = each(search([]))
  reach = each(0..4)
  readings = List.filled_by(7, hour => reading(reach, hour, fork.load(truth, Spot { reach, hour })))
  if solve(fork, readings) is some(answer) { expect search(readings) == [answer] }
}

test "with every gauge read, any schedule can be deduced" {
  truth = each(search([]))
  readings = fork.spots().map(spot => Reading { spot, flow: fork.load(truth, spot) })
  expect solve(fork, readings) == truth
}
