import ./samples { fork, turn }

// Amina's gate, open for hours 3 and 4.
fn sample() -> Sheet {
  var sheet = Sheet(fork)
  sheet.open_gate(0, 3, 2)
  sheet
}

fn dragged(take sheet: Sheet, from: Int, across: F64, to: Int, tool: Tool = :water) -> Sheet {
  var stroke = begin(sheet, Cell { gate: 0, hour: from }, across, tool)
  stroke.move_to(to)
  stroke.apply(edit sheet)
  sheet
}

test "a drag from an empty cell replaces the turn, in either direction" {
  expect dragged(sample(), 6, 0.5, 4).schedule[0] == turn(4, 3, 2)
  expect dragged(sample(), 5, 0.5, 40).schedule[0] == turn(5, 2, 3)
}

test "a turn slides by its middle, as far as the day allows" {
  expect dragged(sample(), 4, 0.2, 5).schedule[0] == turn(4, 2, 3)
  expect dragged(sample(), 3, 0.8, 40).schedule[0] == turn(5, 2, 3)
  expect dragged(sample(), 3, 0.8, -40).schedule[0] == turn(2, 2, 3)
}

test "a turn stretches by its ends, but only to a length that divides the share" {
  expect dragged(sample(), 3, 0.1, 2).schedule[0] == turn(2, 3, 2)
  expect dragged(sample(), 4, 0.9, 5).schedule[0] == turn(3, 3, 2)
  expect dragged(sample(), 4, 0.9, 6) fails Refusal.uneven
}

test "a pencil marks cells, and rubs them out if it starts on its own mark" {
  marked = dragged(sample(), 2, 0.5, 5, tool: :pencil(:shut))
  expect marked.marks.size == 4 and marked.schedule == sample().schedule
  expect dragged(marked, 3, 0.5, 6, tool: :pencil(:shut)).marks.keys()
    == [Cell { gate: 0, hour: 2 }]
}

test "a first click previews nothing" {
  expect begin(sample(), Cell { gate: 0, hour: 6 }, 0.5, :water).preview(sample()) == sample()
}
