// Sets every puzzle that a link can name, reads the hints that solve it from a blank sheet and from
// one with notes, and looks over its map. That takes too long for the gate, so run it after a
// change to any of those, or to a new version of Stet:
//
//     stet build slow/survey.stet -o tmp/survey && tmp/survey
import parallel
import ../site/src/checks/fingerprints { fingerprint }
import ../site/src/checks/lists
import ../site/src/checks/reader
import ../site/src/checks/signs
import ../site/src/rules/puzzles { Id, Level, Puzzle }
import ../site/src/rules/sheets { Sheet }

// The puzzles that people's links and saved sheets refer to.
table published(level: Level) -> Str {
  :spring  => "41017085ee14c7f5"
  :hamlet  => "053462ac706004cb"
  :village => "c56e4905d8f17e9f"
  :valley  => "ec055fc282bd3e61"
}

fn fault_in(puzzle: Puzzle, seed: Int) -> Text? {
  for sheet in [Sheet(puzzle.village), lists.scribbled(puzzle, seed, seed % 2 == 0)] {
    reader.follow_hints(puzzle, sheet) catch untrue {
      return "\"{untrue.text}\" is wrong: {untrue.why}"
    }
  }

  signs.collision_in(puzzle)
}

fn main() -> u8 {
  var faults = 0
  for level in Level.all {
    all = parallel.filled_by(9999, at => Puzzle(Id { level, number: at + 1 }))
    Console.print("{level.title}: set {all.size} puzzles")
    if fingerprint(all) != published(level) {
      Console.print("{level.title}: the puzzles have changed, and are now {fingerprint(all)}")
      faults += 1
    }

    for at, found in parallel.filled_by(all.size, seed => fault_in(all[seed], seed)) {
      fault = found else continue
      Console.print("{level.title} {at + 1}: {fault}")
      faults += 1
    }
  }

  Console.print(faults.with_noun("fault", "faults"))
  if faults == 0 { 0 } else { 1 }
}
