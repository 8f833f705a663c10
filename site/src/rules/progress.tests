import ./damage { Damage, three_springs }
import ./samples { fork }

type Gate = Size where it < 2
type Hour = Int where 0 <= it < 7

type Edit =
  | draw(Gate, Hour, Hour)
  | clear(Gate)
  | pencil(Gate, Hour, Mark?)
  | cross(Gate, Hour, Bool)

// Two of these share a size, and two a number.
const ids = [
  Id { level: :spring, number: 1 },
  Id { level: :spring, number: 11 },
  Id { level: :valley, number: 1 },
]

type Which = Size where it < 3

fn make(change: Edit, edit sheet: Sheet) {
  match change {
    :draw(gate, start, hours) => sheet.open_gate(gate, start, hours) catch _ { return }
    :clear(gate) => sheet.shut_gate(gate)
    :pencil(gate, hour, mark) => sheet.set_mark(Cell { gate, hour }, mark)
    :cross(gate, start, is_crossed) =>
      sheet.set_crossed(gate, fork.possible_turns(gate).filter(it => it.start == start), is_crossed)
  }
}

test "each puzzle's sheet comes back as it was left, and a solved one stays solved" (
  steps: List<(Which, Edit, Bool)>,
) {
  var progress = Progress {}
  var left = List.filled(3, Sheet(fork)), solved = [false; 3]
  for (which, change, solves) in steps {
    make(change, edit left[which])
    solved[which] = solved[which] or solves
    progress.keep(ids[which], left[which], solves)
    progress = json.decode<Progress>(json.encode(progress))

    expect Id.parse(progress.last_opened) == ids[which]
    expect ids.map(id => progress.sheet_for(id, fork)) == left
    expect ids.map(id => progress.has_solved(id)) == solved
    expect progress.solved_count(:spring) == solved[..2].count(it => it)
  }
}

test "what the first version of the page saved can still be read" {
  text = `{"last_opened":"spring-1","sheets":{"spring-1":{"turns":[{"gate":1,"start":5,"hours":2}],`
    + `"marks":[{"cell":{"gate":0,"hour":3},"mark":"open"}],"was_solved":true}}}`
  progress = salvage(text) else panic("it can be read")
  sheet = progress.sheet_for(ids[0], fork)
  expect sheet.schedule == [none, samples.turn(5, 2, 2)] and progress.has_solved(ids[0])
  expect sheet.marks.get(Cell { gate: 0, hour: 3 }) == Mark.open
}

test "a saved crossing that isn't a possible turn is dropped, and nothing else is" {
  (gate, start, hours) = each(
    (1, 3, 1),  // Too strong for the route.
    (1, 3, 3),
    (1, 2, 2),
    (1, 6, 2),
    (1, 3, 0),
    (1, 30, 2),
    (1, -3, 2),
    (2, 3, 2),
    (-1, 3, 2),
    (1, 4, 2),  // The same as the sound one.
  )

  text = json.fill(
    `{"sheets":{"spring-1":{"crossed":[{"gate":?,"start":?,"hours":?},{"gate":1,"start":4,"hours":2}]}}}`,
    gate,
    start,
    hours,
  )

  progress = salvage(text) else panic("it can be read")
  expect progress.unread is none
  expect progress.sheet_for(ids[0], fork).crossed.keys()
    == [sheets.Crossing { gate: 1, turn: samples.turn(4, 2, 2) }]
}

test "the next puzzle skips those that are solved, and after the last comes the first" {
  var progress = Progress {}
  for number in [2, 3, 9999] {
    progress.keep(Id { level: :hamlet, number }, Sheet(fork), true)
  }

  expect progress.next_unsolved(:hamlet, from: 2).number == 4
  expect progress.next_unsolved(:spring, from: 2).number == 2
  expect progress.next_unsolved(:hamlet, from: 9999) == Id { level: :hamlet, number: 1 }
}

test "whichever sheets are damaged, and however, just those are lost" (faults: [Damage?; 3]) {
  var expected = json.decode<Progress>(three_springs([none, none, none]))
  for at, fault in faults {
    if fault is none { continue }
    _ = expected.sheets.swap_remove("spring-{at + 1}")
    expected.unread = three_springs(faults)
  }

  expect salvage(three_springs(faults)) == expected
}

test "damage to a sheet's name, its depth or the last puzzle opened costs no other sheet" {
  sound = `"spring-1":{"was_solved":true}`
  deep = "[".repeat(500) + "]".repeat(500)
  text = each(
    `{"sheets":{` + sound + `,"spring-1":{}}}`,
    `{"sheets":{"spring-1":7,` + sound + "}}",
    `{"sheets":{"spring-2":{"turns":` + deep + "}," + sound + "}}",
    `{"last_opened":5,"sheets":{` + sound + "}}",
  )

  progress = salvage(text) else panic("the sheets can be told apart")
  expect progress.sheets.keys() == ["spring-1"] and progress.has_solved(ids[0])
}

expect salvage(each("", "[]", `{"sheets":7}`, `{"sheets":{"spring-1":`)) is none
