import ./puzzles { Id, Puzzle }

test "the parcels that are in a reach add up to its load" {
  puzzle = Puzzle(Id { level: :village, number: each(1..4) })
  village = puzzle.village
  parcels = List
    .filled_by(village.day, hour => released_at(village, puzzle.answer, hour))
    .flat_map(it => it)
  for spot in village.spots() {
    here = parcels.filter(
      it => village.farmers[it.gate].route.get(spot.hour - it.released) == spot.reach
    )
    expect here.sum(it => it.flow) == village.load(puzzle.answer, spot)
  }
}
