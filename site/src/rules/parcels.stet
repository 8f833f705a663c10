// Cuts a schedule into parcels, each of which is one hour of one farmer's water.
import ./lands
import ./puzzles { Puzzle }
import ./sheets { Sheet }
import ./turns { Hours, Turn }
import ./villages { Schedule, Spot, Village }

pub data Parcel { gate: Size, released: Hours, flow: Int }

// How far ahead of the middle of its convoy a parcel is drawn on the half hour, as a part of a
// reach. Any more would put it on a joint.
pub type Lead = F64 where -0.45 <= it <= 0.45

pub type Waterway = reach(Size) | ditch(gate: Size)

// `part` runs from 0 at the head of the waterway to 1 at its foot.
pub data Position { waterway: Waterway, part: F64 }

// Rule 2: a parcel spends an hour in each reach of its route, and then one in its field's ditch.
pub spec fn Parcel.is_in(self, waterway: Waterway, village: Village, hour: Int) -> Bool {
  if @gate >= village.farmers.size { return false }
  route = village.farmers[@gate].route
  leg = hour - @released
  match waterway {
    :reach(reach) => 0 <= leg < route.size and route[leg] == reach
    :ditch(gate) => leg == route.size and gate == @gate
  }
}

pub spec fn water_in(waterway: Waterway, parcels: [Parcel], village: Village, hour: Int) -> Int {
  parcels.sum(parcel => if parcel.is_in(waterway, village, hour) { parcel.flow } else { 0 })
}

pub spec fn passes_no_reach_twice(village: Village) -> Bool {
  every farmer in village.farmers { lands.has_no_repeats(farmer.route) }
}

// A parcel has set out and not yet soaked in, and is just what its gate takes when it gets there.
pub spec fn Parcel.is_due(self, sheet: Sheet, hour: Int) -> Bool {
  if @gate >= sheet.schedule.size { return false }
  arrival = @released + sheet.village.farmers[@gate].route.size
  @released <= hour <= arrival
    and sheet.schedule[@gate] is some(turn)
    and @flow == turn.taken_at(arrival) > 0
}

// The parcels that are on the map during an hour.
pub fn afloat(sheet: Sheet, hour: Hours) -> List<Parcel> {
  claim every parcel in result { parcel.is_due(sheet, hour) }
  claim every reach: Size {
    if passes_no_reach_twice(sheet.village) {
      water_in(:reach(reach), result, sheet.village, hour)
        == sheet.village.load(sheet.schedule, Spot { reach, hour })
    }
  }

  var parcels = List<Parcel>()
  for gate in 0..sheet.schedule.size {
    invariant every reach: Size {
      if passes_no_reach_twice(sheet.village) {
        water_in(:reach(reach), parcels, sheet.village, hour)
          == sheet.village.load_for(gate, sheet.schedule, Spot { reach, hour })
      }
    }

    parcels.append(bound_for(gate, sheet, hour))
  }

  parcels
}

fn bound_for(gate: Size, sheet: Sheet, hour: Hours) -> List<Parcel> {
  require gate < sheet.schedule.size
  claim every parcel in result { parcel.is_due(sheet, hour) }
  claim every reach: Size {
    if passes_no_reach_twice(sheet.village) {
      water_in(:reach(reach), result, sheet.village, hour)
        == sheet.village.flow_to(gate, sheet.schedule, Spot { reach, hour })
    }
  }

  turn = sheet.schedule[gate] else return []
  farmer = sheet.village.farmers[gate]
  var parcels = List<Parcel>()
  for leg in 0..farmer.distance() + 1 {
    invariant every reach: Size {
      if passes_no_reach_twice(sheet.village) {
        water_in(:reach(reach), parcels, sheet.village, hour)
          == if farmer.route[..min(leg, farmer.route.size)].has(reach) {
            sheet.village.flow_to(gate, sheet.schedule, Spot { reach, hour })
          } else {
            0
          }
      }
    }

    released = hour - leg
    if turn.covers(released + farmer.distance()) {
      parcels.push(Parcel { gate, released, flow: turn.flow })
    }
  }

  parcels
}

// Spreads out the parcels that left the sluice together.
pub fn Parcel.lead(self, sheet: Sheet) -> Lead {
  convoy = released_at(sheet.village, sheet.schedule, @released)
  place = convoy.find(self) else panic("a parcel is in its own convoy")
  lead_at(place, convoy.size)
}

fn lead_at(place: Size, count: Size) -> Lead {
  require place < count
  claim never panics

  gap = min(0.22, 0.8 / F64(count))
  (F64(count - 1) / 2.0 - F64(place)) * gap
}

// Where a parcel is drawn, `now` hours after dawn.
pub fn Parcel.position(self, lead: Lead, village: Village, now: F64) -> Position {
  require @gate < village.farmers.size
  claim every hour: Hours {
    if F64(hour) <= now < F64(hour + 1)
        and 0 <= hour - @released <= village.farmers[@gate].route.size {
      @is_in(result.waterway, village, hour)
    }
  }

  route = village.farmers[@gate].route
  whole_hours = now.to_int_clamped()
  (leg, part) = (whole_hours - @released, now - F64(whole_hours))

  // The lead is greatest on the half hour, and is gone by the time that the convoy passes a joint.
  Position {
    waterway: if route.get(leg) is some(reach) { :reach(reach) } else { :ditch(@gate) },
    part: part + lead * 2.0 * min(part, 1.0 - part),
  }
}

// Whatever the player has drawn, in any puzzle.
pub proof fn parcels_add_up_to_the_load(puzzle: Puzzle, sheet: Sheet, spot: Spot) {
  require sheet.village == puzzle.village
  claim if afloat(sheet, spot.hour) returns parcels {
    water_in(:reach(spot.reach), parcels, puzzle.village, spot.hour)
      == puzzle.village.load(sheet.schedule, spot)
  }

  prove every plot in puzzle.land.plots { lands.has_no_repeats(plot.route) } by {
    lands.no_reach_is_passed_twice(plot.route, puzzle.land.channels)
  }
}

// The parcels that leave the sluice together in an hour.
pub fn released_at(village: Village, schedule: Schedule, hour: Hours) -> List<Parcel> {
  var parcels = List<Parcel>()
  for gate, farmer in village.farmers {
    turn = schedule[gate] else continue
    if turn.covers(hour + farmer.distance()) {
      parcels.push(Parcel { gate, released: hour, flow: turn.flow })
    }
  }

  parcels
}

// How much a field has had by the start of an hour.
pub fn delivered(turn: Turn, hour: Int) -> Int {
  claim if hour <= turn.start { result == 0 }
  claim if hour >= turn.end() { result == turn.flow * turn.hours }
  claim if turn.start <= hour <= turn.start + turn.hours {
    result == turn.flow * (hour - turn.start)
  }

  (hour.clamp(turn.start, turn.end()) - turn.start) * turn.flow
}
