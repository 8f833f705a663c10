// Cuts a schedule into parcels, each of which is one hour of one farmer's water.
import ./turns { Turn }
import ./villages { Schedule, Village }

pub data Parcel { gate: Size, released: Int, flow: Int }

// The parcels that leave the sluice together in an hour.
pub fn released_at(village: Village, schedule: Schedule, hour: Int) -> List<Parcel> {
  var parcels = List<Parcel>()
  for gate, farmer in village.farmers {
    turn = schedule[gate] else continue
    if turn.covers(hour + farmer.distance()) {
      parcels.push(Parcel { gate, released: hour, flow: turn.flow })
    }
  }

  parcels
}

// How much a field has had by the start of an hour.
pub fn delivered(turn: Turn, hour: Int) -> Int {
  claim if hour <= turn.start { result == 0 }
  claim if hour >= turn.end() { result == turn.flow * turn.hours }

  (hour.clamp(turn.start, turn.end()) - turn.start) * turn.flow
}
