// Finds a short line of reasoning that settles one more gate.
import ./deduction { Options, Step }
import ./puzzles { Puzzle }
import ./sheets { Cell, Mark, Sheet }
import ./turns { Turn }
import ./villages { Village }

// Starting from `options`, the steps leave just one turn for the gate.
pub data Argument { gate: Size, options: Options, steps: List<Step> }

pub type Hint = wrong_turn(gate: Size) | wrong_mark(Cell) | argument(Argument)

// Mistakes come first, since nothing sound can be built on them. A solved sheet gets no hint.
pub fn hint_for(puzzle: Puzzle, sheet: Sheet) -> Hint? {
  for gate, turn in sheet.schedule {
    if turn is not none and turn != puzzle.answer[gate] { return :wrong_turn(gate) }
  }

  for cell, mark in sheet.marks {
    some(some(turn)) = puzzle.answer.get(cell.gate) else continue
    if turn.covers(cell.hour) != (mark == :open) { return :wrong_mark(cell) }
  }

  :argument(try arguments(puzzle, sheet).min_by(argument => argument.steps.size))
}

// An argument for each gate that has no turn yet.
fn arguments(puzzle: Puzzle, sheet: Sheet) -> List<Argument> {
  village = puzzle.village
  options = plain_options(sheet)
  var remaining = copy options
  steps = deduction.deduce(village, deduction.all_clues(village, puzzle.readings), edit remaining)
  unset = List.filled_by(options.size, gate => gate).filter(gate => sheet.schedule[gate] is none)
  unset.map(gate => shortened(Argument { gate, options: copy options, steps: copy steps }, village))
}

pub fn narrowest_capacity(village: Village, gate: Size) -> Int {
  capacities = village.farmers[gate].route.map(reach => village.capacities[reach])
  capacities.min() else panic("a route has at least one reach")
}

// The turns that are on the sheet, and for each other gate, those that its narrowest reach can
// carry.
fn plain_options(sheet: Sheet) -> Options {
  var options = deduction.all_options(sheet.village)
  for gate, entry in sheet.schedule {
    limit = narrowest_capacity(sheet.village, gate)
    options[gate].retain(turn => if entry is some(drawn) {
      turn == drawn
    } else {
      turn.flow <= limit
    })
  }

  options
}

fn shortened(take argument: Argument, village: Village) -> Argument {
  for position in reverse 0..argument.steps.size {
    step = argument.steps.remove(position)
    left = argument.options_after(argument.steps.size, village)[argument.gate].size
    if left > 1 { argument.steps.insert(position, step) }
  }

  argument
}

pub fn Argument.options_after(self, count: Size, village: Village) -> Options {
  var options = @options
  for step in @steps[..count] { _ = deduction.strike_out(village, edit options, step) }
  options
}

// What all of a gate's remaining turns agree on about an hour.
pub fn certainty(turns: [Turn], hour: Int) -> Mark? {
  if turns.all(turn => turn.covers(hour)) { return :open }
  if turns.any(turn => turn.covers(hour)) { none } else { :shut }
}

// Does what the hint advises, and returns the gate that it's about.
pub fn Hint.apply(self, edit sheet: Sheet) -> Size {
  match self {
    :wrong_turn(gate) => {
      sheet.shut_gate(gate)
      gate
    }
    :wrong_mark(cell) => {
      sheet.set_mark(cell, none)
      cell.gate
    }
    :argument(argument) => {
      turn = argument.options_after(argument.steps.size, sheet.village)[argument.gate][0]
      sheet.open_gate(argument.gate, turn.start, turn.hours) catch _ {
        panic("an option is always a possible turn")
      }

      argument.gate
    }
  }
}
