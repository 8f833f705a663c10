// A slow model of the farmers' lists, for tests to compare with. It shares no code with the rules
// that it checks.
import random
import ../rules/puzzles { Puzzle }
import ../rules/sheets { Cell, Crossing, Mark, Sheet }
import ../rules/turns { Turn }
import ./waterworks { hours_to_gate, taken }

pub fn narrowest(puzzle: Puzzle, gate: Size) -> Int {
  var least = Int.max_value()
  for reach, capacity in puzzle.village.capacities {
    if hours_to_gate(puzzle.land, reach, gate) is not none { least = min(least, capacity) }
  }

  least
}

pub fn possible(puzzle: Puzzle, gate: Size) -> List<Turn> {
  village = puzzle.village
  waterworks.fair_turns(puzzle.land, gate, village.farmers[gate].share, village.day)
    .filter(turn => turn.flow <= narrowest(puzzle, gate))
    .sorted_by(turn => (-turn.flow, Int(turn.start)))
}

pub fn left(puzzle: Puzzle, sheet: Sheet, gate: Size) -> List<Turn> {
  var found = possible(puzzle, gate).filter(turn => not sheet.crossed.has(Crossing { gate, turn }))
  for hour in 0..puzzle.village.day {
    match sheet.marks.get(Cell { gate, hour }) {
      some(:shut) => found.retain(turn => taken(turn, hour) == 0)
      some(:open) => found.retain(turn => taken(turn, hour) > 0)
      none => {}
    }
  }

  found
}

// A sheet with notes at random, thick in some rows and missing from others, and a few turns drawn.
// A careful player gets nothing wrong.
pub fn scribbled(puzzle: Puzzle, seed: Int, is_careful: Bool) -> Sheet {
  var sheet = Sheet(puzzle.village), rng = random.new(seed)
  for gate, answer in puzzle.answer {
    (turns, crossings, marks) = (possible(puzzle, gate), rng.below(4), rng.below(3))
    for turn in turns {
      if rng.below(4) < crossings and not (is_careful and turn == answer) {
        sheet.set_crossed(gate, [turn], true)
      }
    }

    for _ in 0..marks {
      hour = rng.below(puzzle.village.day)
      is_open = if is_careful { taken(answer, hour) > 0 } else { rng.below(2) == 0 }
      sheet.set_mark(Cell { gate, hour }, if is_open { Mark.open } else { Mark.shut })
    }

    drawn: Turn? = if is_careful { answer } else { turns[rng.below(turns.size)] }
    if rng.below(4) == 0 and drawn is some(turn) {
      sheet.open_gate(gate, turn.start, turn.hours) catch _ {
        panic("a possible turn can be drawn")
      }
    }
  }

  sheet
}
