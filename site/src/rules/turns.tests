const idris = Farmer { name: "Idris", share: 6, route: [0, 2, 3] }

test "a share is spread evenly over the turn" {
  expect idris.turn(3, 2, 8) == Turn { start: 3, hours: 2, flow: 3 }
  expect idris.turn(5, 3, 8) == Turn { start: 5, hours: 3, flow: 2 }
}

test "a turn is refused if it's uneven, before the water can come, or after dusk" {
  expect idris.turn(3, 4, 8) fails Refusal.uneven
  expect idris.turn(3, 0, 8) fails Refusal.uneven
  expect idris.turn(2, 2, 8) fails Refusal.too_early
  expect idris.turn(6, 3, 8) fails Refusal.too_late
}

test "water passes each reach an hour after the one above it" {
  turn = Turn { start: 4, hours: 2, flow: 3 }
  flows =
    List.filled_by(4, reach => List.filled_by(6, hour => idris.flow_through(turn, reach, hour)))
  expect flows[0] == [0, 3, 3, 0, 0, 0]
  expect flows[1] == [0, 0, 0, 0, 0, 0]
  expect flows[2] == [0, 0, 3, 3, 0, 0]
  expect flows[3] == [0, 0, 0, 3, 3, 0]
}

test "a short day leaves few turns" {
  spans = idris.fair_turns(6).map(turn => (turn.start, turn.hours))
  expect spans == [(3, 1), (4, 1), (5, 1), (3, 2), (4, 2), (3, 3)]
  expect idris.fair_turns(3).is_empty()
}
