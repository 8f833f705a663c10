// Links and saved sheets hold only a size and a number. If one of these tests fails, they now lead
// to other puzzles, so undo the change that did it, and leave the expected values as they are.
import ../rules/puzzles { Id, Level }

fn numbered(level: Level, first: Int, last: Int) -> Text {
  fingerprint(List.filled_by(last - first + 1, at => Puzzle(Id { level, number: first + at })))
}

test "Hamlet 1 is the puzzle that it has always been" {
  expect described(Puzzle(Id { level: :hamlet, number: 1 })) == [
    "10 hours",
    "0,0 to -1,1 holds 6",
    "-1,1 to -2,2 holds 4",
    "-1,1 to 1,1 holds 2",
    "-2,2 to -3,3 holds 2",
    "-2,2 to -1,3 holds 3",
    "1,1 to 2,2 holds 2",
    "Amina at -3,1 by 0 takes 8 from 6 until 10",
    "Idris at -2,4 by 0-1-3 takes 10 from 3 until 8",
    "Leila at 1,3 by 0-1-4 takes 8 from 3 until 7",
    "Omar at 0,2 by 0-2-5 takes 10 from 3 until 8",
    "reach 0 read 2 at 7",
    "reach 0 read 4 at 4",
    "reach 0 read 2 at 5",
  ]
}

// slow/survey.stet does the same for every number.
test numbered {
  :spring, 1, 200      => "ab922780e02640e0"
  :hamlet, 1, 100      => "0faca7da1855e721"
  :village, 1, 25      => "be79ccd2c5cc156b"
  :valley, 1, 8        => "91c5e4dcebf0b9bd"
  :spring, 9999, 9999  => "ae5d112d0867e57b"
  :hamlet, 9999, 9999  => "d3faa2df0d694155"
  :village, 9999, 9999 => "b113e9c284a6b06f"
  :valley, 9999, 9999  => "921bf170e83d5938"
}
