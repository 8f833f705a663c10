import ./samples { fork, reading }

test "the reaches with no gauge can be folded, and a gauge that read 0 is still a gauge" {
  expect foldable(fork, [reading(3, 4, 2), reading(1, 0, 0), reading(3, 5, 2)]) == [0, 2]
}

test "nothing can be folded where every reach has a gauge, or none has" {
  expect foldable(fork, List.filled_by(4, reach => reading(reach, 3, 0))).is_empty()
  expect foldable(fork, []).is_empty()
}
