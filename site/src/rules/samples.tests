// A village that's small enough to work out by hand.
//
//   sluice ─0─┬─1─ Amina
//             └─2───3─ Idris
import ./turns { Farmer, Turn }
import ./villages { Reading, Schedule, Spot, Village }

pub const fork = Village {
  day: 7,
  capacities: [4, 3, 3, 3],
  farmers: [
    Farmer { name: "Amina", share: 6, route: [0, 1] },
    Farmer { name: "Idris", share: 4, route: [0, 2, 3] },
  ],
}

pub fn turn(start: Int, hours: Int, flow: Int) -> Turn { Turn { start, hours, flow } }

pub fn reading(reach: Size, hour: Int, flow: Int) -> Reading {
  Reading { spot: Spot { reach, hour }, flow }
}

pub const fork_answer: Schedule = [turn(2, 2, 3), turn(5, 2, 2)]
