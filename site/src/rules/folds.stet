// Which reaches' rows the grid can do without.
import ./villages { Reading, Village }

// Without any gauges, the reaches are all that the player has to go on.
pub fn foldable(village: Village, readings: [Reading]) -> List<Size> {
  if readings.is_empty() { return [] }
  reaches: List<Size> = List.filled_by(village.capacities.size, reach => reach)
  reaches.filter(reach => not readings.any(reading => reading.spot.reach == reach))
}
