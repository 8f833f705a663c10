// What a whole day's turns put into each reach, and when that counts as the right schedule.
import ./turns { Farmer, Hours, Turn }

// A reach is known by its position in `capacities`.
pub data Village { day: Hours, capacities: List<Int>, farmers: List<Farmer> }

// Each farmer's turn, in the village's order, or none for a gate that hasn't been filled in.
pub type Schedule = List<Turn?>

// One reach during one hour.
pub data Spot { reach: Size, hour: Hours }

pub spec fn Spot.is_before(self, other: Spot) -> Bool {
  @hour < other.hour or (@hour == other.hour and @reach < other.reach)
}

pub data Reading { spot: Spot, flow: Int }

pub fn Reading.is_matched_by(self, load: Int) -> Bool { load == @flow }

// A possible turn is a fair one that would spill nowhere, if it had the canal to itself.
pub spec fn Village.is_possible(self, gate: Size, turn: Turn) -> Bool {
  gate < @farmers.size
    and turns.is_fair(turn, @farmers[gate], @day)
    and every reach in @farmers[gate].route {
      reach < @capacities.size and turn.flow <= @capacities[reach]
    }
}

pub fn Village.allows(self, gate: Size, turn: Turn) -> Bool {
  claim result == @is_possible(gate, turn)

  farmer = @farmers.get(gate) else return false
  farmer.may_take(turn, @day) and farmer.route.all(reach => turn.flow <= @capacities[reach])
}

pub fn Village.possible_turns(self, gate: Size) -> List<Turn> {
  require gate < @farmers.size
  claim every turn: Turn { result.has(turn) == @is_possible(gate, turn) }
  claim turns.are_in_order(result)

  @farmers[gate].fair_turns(@day).filter(turn => @allows(gate, turn))
}

// How much of the water at a spot is on its way to one gate.
pub fn Village.flow_to(self, gate: Size, schedule: [Turn?], spot: Spot) -> Int {
  require gate < @farmers.size
  claim never panics
  claim terminates

  some(some(turn)) = schedule.get(gate) else return 0
  @farmers[gate].flow_through(turn, spot.reach, spot.hour)
}

// How much of the water at a spot is on its way to the first so many gates.
pub spec fn Village.load_for(self, gates: Size, schedule: [Turn?], spot: Spot) -> Int {
  claim result >= 0
  claim every gate in 0..gates {
    if gates <= @farmers.size { result >= @flow_to(gate, schedule, spot) }
  }

  if gates == 0 or gates > @farmers.size { return 0 }
  @load_for(gates - 1, schedule, spot) + @flow_to(gates - 1, schedule, spot)
}

pub fn Village.load(self, schedule: [Turn?], spot: Spot) -> Int {
  claim never panics
  claim terminates
  claim result == @load_for(@farmers.size, schedule, spot)

  var total = 0
  for gate in 0..@farmers.size { total += @flow_to(gate, schedule, spot) }

  total
}

pub fn Village.has_spot(self, spot: Spot) -> Bool {
  spot.reach < @capacities.size and spot.hour < @day
}

// Every spot of the day, earliest first.
pub fn Village.spots(self) -> List<Spot> {
  claim every spot: Spot { result.has(spot) == @has_spot(spot) }
  claim every later in 0..result.size {
    every earlier in 0..later { result[earlier].is_before(result[later]) }
  }

  var spots = List<Spot>()
  for hour in 0..@day {
    for reach in 0..@capacities.size { spots.push(Spot { reach, hour }) }
  }

  spots
}

pub fn Village.spills(self, reach: Size, load: Int) -> Bool { load > @capacities[reach] }

// The spots at which a reach carries more than it can, earliest first.
pub fn Village.clashes(self, schedule: [Turn?]) -> List<Spot> {
  claim every spot: Spot {
    result.has(spot) == (@has_spot(spot) and @load(schedule, spot) > @capacities[spot.reach])
  }

  // None is counted twice, and the one that's reported is the first to happen.
  claim every later in 0..result.size {
    every earlier in 0..later { result[earlier].is_before(result[later]) }
  }

  @spots().filter(spot => @spills(spot.reach, @load(schedule, spot)))
}

// The readings that a schedule doesn't match, in the order that they're given.
pub fn Village.mismatches(self, schedule: [Turn?], readings: [Reading]) -> List<Reading> {
  claim result == readings.filter(reading => @load(schedule, reading.spot) != reading.flow)

  readings.filter(reading => not reading.is_matched_by(@load(schedule, reading.spot)))
}

pub fn Village.waters_everyone(self, schedule: [Turn?]) -> Bool {
  if schedule.size != @farmers.size { return false }
  for gate, farmer in @farmers {
    turn = schedule[gate] else return false
    if not farmer.may_take(turn, @day) { return false }
  }

  true
}

// The rules as a player is told them.
pub spec fn Village.rules_hold(self, schedule: [Turn?], readings: [Reading]) -> Bool {
  schedule.size == @farmers.size
    and (every gate, farmer in @farmers {
      schedule[gate] is some(turn) and turns.is_fair(turn, farmer, @day)
    })
    and (every spot: Spot {
      if spot.reach < @capacities.size and spot.hour < @day {
        @load(schedule, spot) <= @capacities[spot.reach]
      }
    })
    and every reading in readings { @load(schedule, reading.spot) == reading.flow }
}

pub fn Village.is_solved_by(self, schedule: [Turn?], readings: [Reading]) -> Bool {
  // Nothing more is asked than the rules say, or a puzzle could have a second answer that's
  // refused.
  claim result == @rules_hold(schedule, readings)

  // Nobody is left short, and nobody gets more than their share.
  claim if result {
    every gate, farmer in @farmers {
      schedule[gate] is some(turn) and turn.flow * turn.hours == farmer.share
    }
  }

  // No reach spills.
  claim if result {
    every spot: Spot {
      if @has_spot(spot) { @load(schedule, spot) <= @capacities[spot.reach] }
    }
  }

  claim if result {
    every reading in readings { @load(schedule, reading.spot) == reading.flow }
  }

  @waters_everyone(schedule)
    and @clashes(schedule).is_empty()
    and @mismatches(schedule, readings).is_empty()
}

// A clash can't hide before dawn or after dusk, where `clashes` doesn't look.
pub proof fn canal_is_dry_at_night(farmer: Farmer, turn: Turn, day: Hours, reach: Size, hour: i32) {
  claim if farmer.may_take(turn, day) and not (0 <= hour < day) {
    farmer.flow_through(turn, reach, hour) == 0
  }
}
