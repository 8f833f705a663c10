import ./puzzles { Id, Puzzle }
import ./samples { fork }

test "the parcels that are in a reach add up to its load" {
  puzzle = Puzzle(Id { level: :village, number: each(1..4) })
  village = puzzle.village
  parcels = List
    .filled_by(village.day, hour => released_at(village, puzzle.answer, hour))
    .flat_map(it => it)
  for spot in village.spots() {
    here = parcels.filter(
      it => village.farmers[it.gate].route.get(spot.hour - it.released) == spot.reach
    )
    expect here.sum(it => it.flow) == village.load(puzzle.answer, spot)
  }
}

test "parcels that set out together are spread around the middle of their reach, until they part" {
  var sheet = Sheet(fork)
  sheet.open_gate(0, 2, 1)
  sheet.open_gate(1, 3, 1)
  places = List.filled_by(5, hour => {
    afloat(sheet, hour).map(parcel => {
      position = parcel.position(parcel.lead(sheet), fork, F64(hour) + 0.5)
      (parcel.flow, position.waterway, position.part.to_fixed(2))
    })
  })

  expect places[0] == [(6, Waterway.reach(0), "0.61"), (4, Waterway.reach(0), "0.39")]
  expect places[1] == [(6, Waterway.reach(1), "0.61"), (4, Waterway.reach(2), "0.39")]
  expect places[2] == [(6, Waterway.ditch(0), "0.61"), (4, Waterway.reach(3), "0.39")]
  expect places[3] == [(4, Waterway.ditch(1), "0.39")]
  expect places[4].is_empty()
}

test "parcels that set out together pass each joint on the hour, as the signs say that they do" {
  var sheet = Sheet(fork)
  sheet.open_gate(0, 2, 1)
  sheet.open_gate(1, 3, 1)
  convoy = afloat(sheet, 0)
  expect convoy.map(it => it.position(it.lead(sheet), fork, 0.95).waterway)
    == [Waterway.reach(0), Waterway.reach(0)]
  expect convoy.map(it => it.position(it.lead(sheet), fork, 1.05).waterway)
    == [Waterway.reach(1), Waterway.reach(2)]
}

test "a parcel runs from the head of a reach to its foot in the hour, and never backs up" {
  (parcel, lead) = (Parcel { gate: 0, released: 1, flow: 2 }, each(-0.45, 0.0, 0.2, 0.45))
  parts = List.filled_by(1000, step => parcel.position(lead, fork, 2.0 + F64(step) / 1000.0).part)
  expect parts[0] == 0.0 and 0.99 < parts[999] < 1.0
  for step in 1..1000 { expect 0.0 < parts[step] - parts[step - 1] < 0.002 }
}
