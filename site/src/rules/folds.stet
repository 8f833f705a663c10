// Which reaches' rows the grid can do without.
import ./turns { Turn }
import ./villages { Reading, Village }

// `hinted` is the reach that a hint's page is about.
pub fn foldable(
  village: Village,
  readings: [Reading],
  schedule: [Turn?],
  hinted: Size?,
) -> List<Size> {
  // Without any gauges, the reaches are all that the player has to go on.
  if readings.is_empty() { return [] }

  // A clash is shown where it happens, so a reach that spills needs its row as a gauged one does.
  clashes = village.clashes(schedule)
  reaches: List<Size> = List.filled_by(village.capacities.size, reach => reach)
  reaches.filter(reach => {
    reach != hinted
      and not readings.any(reading => reading.spot.reach == reach)
      and not clashes.any(spot => spot.reach == reach)
  })
}
