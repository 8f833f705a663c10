import ./samples { fork, fork_answer, reading, turn }

test "the reaches with no gauge can be folded, and a gauge that read 0 is still a gauge" {
  readings = [reading(3, 4, 2), reading(1, 0, 0), reading(3, 5, 2)]
  expect foldable(fork, readings, fork_answer, none) == [0, 2]
}

test "nothing can be folded where every reach has a gauge, or none has" {
  expect foldable(fork, List.filled_by(4, reach => reading(reach, 3, 0)), [], none).is_empty()
  expect foldable(fork, [], [], none).is_empty()
}

test "a reach that's hinted at or spills keeps its row, and one that's only full doesn't" {
  readings = [reading(3, 4, 2)]
  expect foldable(fork, readings, fork_answer, none) == [0, 1, 2]
  expect foldable(fork, readings, fork_answer, 1) == [0, 2]
  expect foldable(fork, readings, [turn(2, 2, 3), turn(3, 2, 2)], none) == [1, 2]
}
