// Finds a short line of reasoning that settles one more gate.
import ./deduction { Options, Step }
import ./notes
import ./puzzles { Puzzle }
import ./sheets { Cell, Crossing, Mark, Sheet }
import ./turns { Turn }
import ./villages { Schedule, Spot, Village }

// Starting from `options`, the steps leave just one turn for the gate.
pub data Argument { gate: Size, options: Options, steps: List<Step> }

pub type Hint =
  | wrong_turn(gate: Size)
  | wrong_mark(Cell)
  | wrong_crossing(gate: Size)
  | argument(Argument)

// The argument starts with the schedule still possible, and only cites clues that are true of it.
pub spec fn Argument.holds_for(self, schedule: [Turn?], village: Village) -> Bool {
  @options.size == village.farmers.size
    and deduction.is_among(schedule, @options)
    and every step in @steps {
      step.gate < @options.size and step.clue.allows(village.load(schedule, step.clue.spot))
    }
}

// The argument knows the drawn turns and all that the notes say, and nothing more.
spec fn Argument.starts_from(self, sheet: Sheet) -> Bool {
  @options.size == sheet.schedule.size and every gate, turns in @options {
    every turn: Turn { turns.has(turn) == notes.is_candidate(sheet, gate, turn) }
  }
}

spec fn has_no_wrong_turn(sheet: Sheet, puzzle: Puzzle) -> Bool {
  sheet.village == puzzle.village
    and every gate, turn in sheet.schedule { turn is none or turn == puzzle.answer[gate] }
}

spec fn has_no_wrong_mark(sheet: Sheet, puzzle: Puzzle) -> Bool {
  every cell, mark in sheet.marks {
    puzzle.answer[cell.gate] is some(turn) and (mark == :open) == (turn.taken_at(cell.hour) > 0)
  }
}

spec fn has_no_mistake(sheet: Sheet, puzzle: Puzzle) -> Bool {
  has_no_wrong_turn(sheet, puzzle)
    and has_no_wrong_mark(sheet, puzzle)
    and every crossing in sheet.crossed { crossing.turn != puzzle.answer[crossing.gate] }
}

// Mistakes come first, since nothing sound can be built on them. A solved sheet gets no hint.
pub fn hint_for(puzzle: Puzzle, sheet: Sheet) -> Hint? {
  claim if sheet.schedule == puzzle.answer { result is none }
  claim if sheet.village == puzzle.village {
    match result {
      none => sheet.schedule == puzzle.answer
      some(:wrong_turn(gate)) => sheet.schedule[gate] is some(turn) and turn != puzzle.answer[gate]
      some(:wrong_mark(cell)) => puzzle.answer[cell.gate] is some(turn)
        and sheet.marks.get(cell)
          == (if turn.taken_at(cell.hour) > 0 { Mark.shut } else { Mark.open })
      some(:wrong_crossing(gate)) =>
        puzzle.answer[gate] is some(turn) and sheet.crossed.has(Crossing { gate, turn })
      some(:argument(argument)) => sheet.schedule[argument.gate] is none
        and argument.starts_from(sheet)
        and argument.holds_for(puzzle.answer, puzzle.village)
    }
  }

  // Each kind of hint waits for the mistakes that come before it.
  claim if sheet.village == puzzle.village {
    match result {
      some(:wrong_mark(_)) => has_no_wrong_turn(sheet, puzzle)
      some(:wrong_crossing(_)) =>
        has_no_wrong_turn(sheet, puzzle) and has_no_wrong_mark(sheet, puzzle)
      some(:argument(_)) => has_no_mistake(sheet, puzzle)
      else => true
    }
  }

  if sheet.schedule == puzzle.answer { return none }

  for gate, turn in sheet.schedule {
    if turn is not none and turn != puzzle.answer[gate] { return :wrong_turn(gate) }
  }

  for cell, mark in sheet.marks {
    turn = puzzle.answer[cell.gate] else panic("an answer has every turn")
    if turn.covers(cell.hour) != (mark == :open) { return :wrong_mark(cell) }
  }

  for gate, entry in puzzle.answer {
    if entry is some(turn) and sheet.is_crossed(gate, turn) { return :wrong_crossing(gate) }
  }

  :argument(try arguments(puzzle, sheet).min_by(argument => argument.steps.size))
}

// An argument for each gate that has no turn yet.
fn arguments(puzzle: Puzzle, sheet: Sheet) -> List<Argument> {
  claim result.is_empty() == sheet.schedule.all(turn => turn is not none)
  claim every argument in result {
    argument.gate < sheet.schedule.size
      and sheet.schedule[argument.gate] is none
      and argument.starts_from(sheet)
  }

  claim if has_no_mistake(sheet, puzzle) {
    every argument in result { argument.holds_for(puzzle.answer, puzzle.village) }
  }

  village = puzzle.village
  options = starting_options(sheet)
  var remaining = copy options
  steps = deduction.deduce(village, deduction.all_clues(village, puzzle.readings), edit remaining)
  unset = List.filled_by(options.size, gate => gate).filter(gate => sheet.schedule[gate] is none)
  unset.map(gate => shortened(Argument { gate, options: copy options, steps: copy steps }, village))
}

pub fn narrowest_capacity(village: Village, gate: Size) -> Int {
  claim any reach in village.farmers[gate].route { result == village.capacities[reach] }
  claim every reach in village.farmers[gate].route { result <= village.capacities[reach] }

  capacities = village.farmers[gate].route.map(reach => village.capacities[reach])
  capacities.min() else panic("a route has at least one reach")
}

// The first hour's water has to get through each reach on the way.
proof fn answer_fits_its_route(puzzle: Puzzle, gate: Size) {
  require gate < puzzle.village.farmers.size

  spec route = puzzle.village.farmers[gate].route
  claim puzzle.answer[gate] is some(turn)
    and every reach in route { turn.flow <= puzzle.village.capacities[reach] }

  turn = puzzle.answer[gate] else return
  prove every leg in 0..route.size { turn.flow <= puzzle.village.capacities[route[leg]] } by {
    spot = Spot { reach: route[leg], hour: turn.start - route.size + leg }

    // That's where the delay puts the first hour's water.
    puzzles.water_takes_an_hour_a_reach(puzzle, puzzle.answer, gate, spot)

    // The turn's flow is part of a load that doesn't spill.
    prove turn.flow <= puzzle.village.load(puzzle.answer, spot)
  }
}

// The turns that are drawn, and for each other gate, those that the notes leave.
fn starting_options(sheet: Sheet) -> Options {
  claim result.size == sheet.schedule.size
  claim every gate, turns in result {
    every turn: Turn { turns.has(turn) == notes.is_candidate(sheet, gate, turn) }
  }

  claim every puzzle: Puzzle {
    if has_no_mistake(sheet, puzzle) { deduction.is_among(puzzle.answer, result) }
  }

  var options: Options = []
  for gate in 0..sheet.schedule.size {
    prove every puzzle: Puzzle {
      if sheet.village == puzzle.village {
        puzzle.answer[gate] is some(turn) and sheet.village.is_possible(gate, turn)
      }
    } by {
      answer_fits_its_route(puzzle, gate)
    }

    options.push(notes.candidates(sheet, gate))
  }

  options
}

fn shortened(take argument: Argument, village: Village) -> Argument {
  claim result.gate == argument.gate and result.options == argument.options
  claim every step in result.steps { argument.steps.has(step) }

  for position in reverse 0..argument.steps.size {
    step = argument.steps.remove(position)
    left = argument.options_after(argument.steps.size, village)[argument.gate].size
    if left > 1 { argument.steps.insert(position, step) }
  }

  argument
}

pub fn Argument.options_after(self, count: Size, village: Village) -> Options {
  // However far the player has read, the answer is among the turns that are left.
  claim every schedule: Schedule {
    if @holds_for(schedule, village) { deduction.is_among(schedule, result) }
  }

  var options = @options
  for step in @steps[..count] { _ = deduction.strike_out(village, edit options, step) }
  options
}

// Crosses off the turns that the first so many steps rule out.
pub fn Argument.note(self, count: Size, edit sheet: Sheet) {
  claim every crossing: Crossing {
    sheet.crossed.has(crossing)
      == ((old sheet.crossed).has(crossing)
        or (crossing.gate < @options.size
          and @options[crossing.gate].has(crossing.turn)
          and not @options_after(count, old sheet.village)[crossing.gate].has(crossing.turn)))
  }

  claim sheet.schedule == old sheet.schedule and sheet.marks == old sheet.marks

  // Whatever has been noted since the hint was asked for, it crosses off no turn of the answer.
  claim every schedule: Schedule {
    if @holds_for(schedule, old sheet.village) {
      every crossing in sheet.crossed {
        (old sheet.crossed).has(crossing) or crossing.turn != schedule[crossing.gate]
      }
    }
  }

  known = @options_after(count, sheet.village)
  for gate, turns in @options {
    sheet.set_crossed(gate, turns.filter(turn => not known[gate].has(turn)), true)
  }
}

// Whether the argument has allowed for every turn that a sheet leaves.
pub fn Argument.covers(self, sheet: Sheet) -> Bool {
  for gate, turns in @options {
    if not notes.candidates(sheet, gate).all(turn => turns.has(turn)) { return false }
  }

  true
}

// What all of a gate's remaining turns agree on about an hour.
pub fn certainty(turns: [Turn], hour: Int) -> Mark? {
  claim every turn in turns {
    if result is some(mark) { (mark == :open) == (turn.taken_at(hour) > 0) }
  }

  if turns.all(turn => turn.covers(hour)) { return :open }
  if turns.any(turn => turn.covers(hour)) { none } else { :shut }
}

// Does what the hint advises, and returns the gate that it's about.
pub fn Hint.apply(self, edit sheet: Sheet) -> Size {
  // What a hint fills in is the answer's turn, and it changes no other.
  claim every puzzle: Puzzle {
    if old sheet.village == puzzle.village
        and self is :argument(argument)
        and argument.holds_for(puzzle.answer, puzzle.village) {
      result == argument.gate and sheet.schedule[result] == puzzle.answer[result]
    }
  }

  claim every other, entry in old sheet.schedule {
    other == result or sheet.schedule[other] == entry
  }

  // Filling a turn in changes no note.
  claim if self is :argument(_) {
    sheet.marks == old sheet.marks and sheet.crossed == old sheet.crossed
  }

  // All of a farmer's turns come back, so as not to give away the real one, and nobody else's do.
  claim if self is :wrong_crossing(gate) {
    every crossing: Crossing {
      sheet.crossed.has(crossing) == (crossing.gate != gate and (old sheet.crossed).has(crossing))
    }
  }

  match self {
    :wrong_turn(gate) => {
      sheet.shut_gate(gate)
      gate
    }
    :wrong_mark(cell) => {
      sheet.set_mark(cell, none)
      cell.gate
    }
    :wrong_crossing(gate) => {
      sheet.set_crossed(gate, sheet.village.possible_turns(gate), false)
      gate
    }
    :argument(argument) => {
      left = argument.options_after(argument.steps.size, sheet.village)[argument.gate]
      [turn] = left else panic("an argument leaves one turn")
      sheet.open_gate(argument.gate, turn.start, turn.hours) catch _ {
        panic("an option is always a possible turn")
      }

      argument.gate
    }
  }
}
