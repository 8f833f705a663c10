// Carries the water down the map an hour at a time, without using routes or `Village.load`.
fn carried(puzzle: Puzzle, reach: Size, hour: Int) -> Int {
  var total = 0
  for gate, plot in puzzle.land.plots {
    turn = puzzle.answer[gate] else panic("an answer has every turn")
    is_open = turn.start <= hour + 1 < turn.start + turn.hours
    if plot.route.last() == reach and is_open { total += turn.flow }
  }

  for below, channel in puzzle.land.channels {
    if channel.from == puzzle.land.channels[reach].to { total += carried(puzzle, below, hour + 1) }
  }

  total
}

test "the answer fits the canal on the map, and every reading is needed" {
  level = each(Level.all)
  puzzle = Puzzle(Id { level, number: each(1, 2, 3, 9999) })
  village = puzzle.village
  expect village.farmers.size == level.gates
  for spot in village.spots() {
    water = carried(puzzle, spot.reach, spot.hour)
    expect water == village.load(puzzle.answer, spot) and water <= village.capacities[spot.reach]
    if puzzle.reading_at(spot) is some(reading) { expect water == reading.flow }
  }

  for reading in puzzle.readings {
    expect deduction.solve(village, puzzle.readings.filter(other => other != reading)) is none
  }
}

test "a number always gives the same puzzle, and the next gives another" {
  id = Id { level: :hamlet, number: 7 }
  expect Puzzle(id) == Puzzle(id)
  expect Puzzle(id) != Puzzle(Id { ..id, number: 8 })
}
