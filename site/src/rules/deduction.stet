// Solves a village as a person would, with no guessing. Each step looks at one gauge or one narrow
// reach in one hour, and strikes out the turns of one farmer that can't agree with it.
import ./turns { Farmer, Turn }
import ./villages { Reading, Schedule, Spot, Village }

// For each gate, the turns that haven't been struck out.
pub type Options = List<List<Turn>>

// The load at a spot is exactly `flow` if a gauge read it, and otherwise at most `flow`.
pub data Clue { spot: Spot, flow: Int, is_exact: Bool }

pub data Step { clue: Clue, gate: Size }

pub fn Clue.allows(self, load: Int) -> Bool {
  if @is_exact { load == @flow } else { load <= @flow }
}

pub spec fn is_among(schedule: [Turn?], options: [List<Turn>]) -> Bool {
  schedule.size == options.size
    and every gate in 0..options.size { schedule[gate] is some(turn) and options[gate].has(turn) }
}

pub spec fn agrees(village: Village, schedule: [Turn?], clues: [Clue]) -> Bool {
  every clue in clues { clue.allows(village.load(schedule, clue.spot)) }
}

// No schedule that agrees with the clues has been struck out.
spec fn keeps_solutions(
  village: Village,
  clues: [Clue],
  earlier: [List<Turn>],
  later: [List<Turn>],
) -> Bool {
  later.size == earlier.size and every schedule: Schedule {
    if is_among(schedule, earlier) and agrees(village, schedule, clues) {
      is_among(schedule, later)
    }
  }
}

pub fn all_options(village: Village) -> Options {
  village.farmers.map(farmer => farmer.fair_turns(village.day))
}

pub fn all_clues(village: Village, readings: [Reading]) -> List<Clue> {
  claim every schedule: Schedule {
    if village.is_solved_by(schedule, readings) { agrees(village, schedule, result) }
  }

  gauges = readings.map(reading => Clue { spot: reading.spot, flow: reading.flow, is_exact: true })
  banks = village.spots()
    .map(spot => Clue { spot, flow: village.capacities[spot.reach], is_exact: false })
  gauges + banks
}

// The different amounts that a farmer could have at a spot.
pub fn possible_flows(farmer: Farmer, turns: [Turn], spot: Spot) -> List<Int> {
  claim every turn in turns { result.has(farmer.flow_through(turn, spot.reach, spot.hour)) }
  claim if farmer.route.has(spot.reach) {
    every flow in result {
      any turn in turns { flow == farmer.flow_through(turn, spot.reach, spot.hour) }
    }
  }

  claim every later in 0..result.size {
    every earlier in 0..later { result[earlier] != result[later] }
  }

  if not farmer.route.has(spot.reach) { return [0] }
  var flows = List<Int>()
  for turn in turns {
    flow = farmer.flow_through(turn, spot.reach, spot.hour)
    if not flows.has(flow) { flows.push(flow) }
  }

  flows
}

fn pair_sums(lefts: [Int], rights: [Int]) -> List<Int> {
  claim every left in lefts {
    every right in rights { result.has(left + right) }
  }

  var sums = List<Int>()
  for left in lefts {
    for right in rights {
      if not sums.has(left + right) { sums.push(left + right) }
    }
  }

  sums
}

// The loads that everyone but one farmer could put on a spot between them.
pub fn loads_without(gate: Size, village: Village, options: Options, spot: Spot) -> List<Int> {
  require gate < options.size == village.farmers.size
  claim every schedule: Schedule {
    if is_among(schedule, options) {
      result.has(village.load(schedule, spot) - village.flow_to(gate, schedule, spot))
    }
  }

  var loads: List<Int> = [0]
  for other, farmer in village.farmers {
    invariant every schedule: Schedule {
      if is_among(schedule, options) {
        own = if gate < other { village.flow_to(gate, schedule, spot) } else { 0 }
        loads.has(village.load_for(other, schedule, spot) - own)
      }
    }

    if other != gate {
      loads = pair_sums(loads, possible_flows(farmer, options[other], spot))
    }
  }

  loads
}

// Takes one step, and returns whether it struck anything out.
pub fn strike_out(village: Village, edit options: Options, step: Step) -> Bool {
  require step.gate < options.size == village.farmers.size
  claim options.size == old options.size
  claim every schedule: Schedule {
    if is_among(schedule, old options)
        and step.clue.allows(village.load(schedule, step.clue.spot)) {
      is_among(schedule, options)
    }
  }

  Step { clue, gate } = step
  farmer = village.farmers[gate]
  others = loads_without(gate, village, options, clue.spot)
  count = options[gate].size
  options[gate].retain(turn => {
    own = farmer.flow_through(turn, clue.spot.reach, clue.spot.hour)
    others.any(load => clue.allows(load + own))
  })

  options[gate].size < count
}

// Goes over the clues until they strike nothing more out, and returns the steps that did something.
pub fn deduce(village: Village, clues: [Clue], edit options: Options) -> List<Step> {
  require options.size == village.farmers.size
  claim keeps_solutions(village, clues, old options, options)
  claim every step in result { clues.has(step.clue) and step.gate < options.size }

  var steps = List<Step>()
  loop {
    // No pass loses a solution, so neither do all of them together.
    invariant keeps_solutions(village, clues, old options, options)

    count = steps.size
    for clue in clues {
      for gate, farmer in village.farmers {
        if options[gate].size <= 1 or not farmer.route.has(clue.spot.reach) { continue }
        step = Step { clue, gate }
        if strike_out(village, edit options, step) { steps.push(step) }
      }
    }

    if steps.size == count { return steps }
  }
}

// The schedule that the readings lead to, or none if deduction doesn't get as far as one.
pub fn solve(village: Village, readings: [Reading]) -> Schedule? {
  claim if result is some(answer) { village.is_solved_by(answer, readings) }
  claim if result is some(answer) {
    every other: Schedule {
      if village.is_solved_by(other, readings) { other == answer }
    }
  }

  var options = all_options(village)
  _ = deduce(village, all_clues(village, readings), edit options)
  if options.any(turns => turns.size != 1) { return none }
  answer: Schedule = options.map(turns => some(turns[0]))
  if village.is_solved_by(answer, readings) { answer } else { none }
}
