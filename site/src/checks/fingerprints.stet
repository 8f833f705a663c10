// Writes puzzles down, so that a test can tell when a number has come to mean another one.
import codec
import sha256
import ../rules/lands { Tile }
import ../rules/puzzles { Puzzle }

fn place(tile: Tile) -> Text { "{tile.column},{tile.row}" }

// All of a puzzle that a player can see or has to find. It doesn't depend on how that's stored.
pub fn described(puzzle: Puzzle) -> List<Text> {
  var lines: List<Text> = ["{puzzle.village.day} hours"]
  for reach, channel in puzzle.land.channels {
    lines.push(
      "{place(channel.from)} to {place(channel.to)} holds {puzzle.village.capacities[reach]}"
    )
  }

  for gate, farmer in puzzle.village.farmers {
    turn = puzzle.answer[gate] else panic("an answer has every turn")
    route = farmer.route.map(reach => "{reach}").join("-")
    lines.push(
      "{farmer.name} at {place(puzzle.land.plots[gate].tile)} by {route} "
        + "takes {farmer.share} from {turn.start} until {turn.start + turn.hours}"
    )
  }

  lines + puzzle.readings.map(it => "reach {it.spot.reach} read {it.flow} at {it.spot.hour}")
}

// Stands for a run of puzzles, and changes if any of them does.
pub fn fingerprint(puzzles: [Puzzle]) -> Text {
  texts = puzzles.map(puzzle => described(puzzle).join("\n"))
  codec.hex(sha256.sha256(texts.join("\n\n"))[..8])
}
