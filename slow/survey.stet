// Sets every puzzle that a link can name, which takes too long for the gate. Run it after a change
// to the rules, or to a new version of Stet:
//
//     stet build slow/survey.stet -o tmp/survey && tmp/survey
import parallel
import ../site/src/checks/fingerprints { fingerprint }
import ../site/src/rules/puzzles { Id, Level, Puzzle }

// The puzzles that people's links and saved sheets refer to.
table published(level: Level) -> Str {
  :spring  => "41017085ee14c7f5"
  :hamlet  => "053462ac706004cb"
  :village => "c56e4905d8f17e9f"
  :valley  => "ec055fc282bd3e61"
}

fn main() -> u8 {
  var faults = 0
  for level in Level.all {
    all = parallel.filled_by(9999, at => Puzzle(Id { level, number: at + 1 }))
    Console.print("{level.title}: set {all.size} puzzles")
    if fingerprint(all) != published(level) {
      Console.print("{level.title}: the puzzles have changed, and are now {fingerprint(all)}")
      faults += 1
    }
  }

  if faults == 0 { 0 } else { 1 }
}
