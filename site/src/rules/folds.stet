// Which reaches' rows the grid can do without.
import ./turns { Turn }
import ./villages { Reading, Spot, Village }

// `hinted` is the reach that a hint's page is about.
pub fn foldable(
  village: Village,
  readings: [Reading],
  schedule: [Turn?],
  hinted: Size?,
) -> List<Size> {
  claim every reach: Size {
    result.has(reach)
      == (reach < village.capacities.size
        and not readings.is_empty()
        and reach != hinted
        and (every reading in readings { reading.spot.reach != reach })
        and every spot: Spot {
          if spot.reach == reach and spot.hour < village.day {
            village.load(schedule, spot) <= village.capacities[reach]
          }
        })
  }

  claim every at in 1..result.size { result[at - 1] < result[at] }

  // The player can still see every reading, and everything that keeps a full schedule from winning.
  claim every reading in readings { not result.has(reading.spot.reach) }
  claim if village.waters_everyone(schedule) and not village.is_solved_by(schedule, readings) {
    any spot: Spot {
      not result.has(spot.reach)
        and ((village.has_spot(spot)
            and village.load(schedule, spot) > village.capacities[spot.reach])
          or any reading in readings {
            reading.spot == spot and reading.flow != village.load(schedule, spot)
          })
    }
  }

  // Without any gauges, the reaches are all that the player has to go on.
  if readings.is_empty() { return [] }

  // A clash is shown where it happens, so a reach that spills needs its row as a gauged one does.
  clashes = village.clashes(schedule)
  reaches: List<Size> = List.filled_by(village.capacities.size, reach => reach)
  reaches.filter(reach => {
    reach != hinted
      and not readings.any(reading => reading.spot.reach == reach)
      and not clashes.any(spot => spot.reach == reach)
  })
}
