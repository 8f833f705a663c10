// How the water in one reach stands in one hour, for the grid and the map to show.
import ./puzzles { Puzzle }
import ./turns { Turn }
import ./villages { Reading, Spot }

pub data Gauge { flow: Int, is_matched: Bool, is_exceeded: Bool }

pub data Water { load: Int, capacity: Int, spills: Bool, gauge: Gauge? }

pub fn at(puzzle: Puzzle, schedule: [Turn?], spot: Spot) -> Water {
  require spot.reach < puzzle.village.capacities.size
  claim result.load == puzzle.village.load(schedule, spot)
  claim result.capacity == puzzle.village.capacities[spot.reach]
  claim result.spills == (result.load > result.capacity)
  claim (result.gauge is none) == every reading in puzzle.readings { reading.spot != spot }
  claim if result.gauge is some(gauge) {
    puzzle.readings.has(Reading { spot, flow: gauge.flow })
      and gauge.is_matched == (result.load == gauge.flow)
      and gauge.is_exceeded == (result.load > gauge.flow)
  }

  // A winning schedule is never shown with a fault.
  claim if puzzle.village.is_solved_by(schedule, puzzle.readings)
      and puzzle.village.has_spot(spot) {
    not result.spills
      and if result.gauge is some(gauge) { gauge.is_matched and not gauge.is_exceeded }
  }

  load = puzzle.village.load(schedule, spot)
  Water {
    load,
    capacity: puzzle.village.capacities[spot.reach],
    spills: puzzle.village.spills(spot.reach, load),
    gauge: puzzle.reading_at(spot).map(reading => Gauge {
      flow: reading.flow,
      is_matched: reading.is_matched_by(load),
      is_exceeded: load > reading.flow,
    }),
  }
}
