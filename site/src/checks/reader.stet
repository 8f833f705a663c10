// Reads hints as a wary player would. It takes the names and numbers out of each sentence, and
// checks them against the puzzle and against its own list of the turns that are still possible.
import ../rules/hints { Argument }
import ../rules/puzzles { Puzzle }
import ../rules/sheets { Cell, Sheet }
import ../rules/turns { Turn }
import ../rules/villages { Reading, Spot }
import ../tutor/lessons { Page }
import ./lists { narrowest }
import ./waterworks { carried, hours_to_gate, taken }

pub data Untrue { text: Text, why: Text }

type Reader { puzzle: Puzzle, possible: List<List<Turn>>, text: Text = "" }

// Takes hints until the sheet is solved, and fails at the first page that says something untrue.
pub fn follow_hints(puzzle: Puzzle, take sheet: Sheet) fails Untrue {
  while hints.hint_for(puzzle, sheet) is some(hint) {
    var reader = Reader(puzzle, sheet)
    pages = lessons.pages_of(hint, puzzle.village)
    if reader.read_mistake(pages[0], sheet) is some(mended) {
      _ = hint.apply(edit sheet)
      reader.demand(pages.size == 1 and sheet == mended, "it mends something else")
      continue
    }

    gate = reader.read_opening(pages[0])
    for count in 1..pages.size {
      reader.read_step(pages[count])
      if hint is :argument(argument) { reader.check_noting(argument, count, sheet) }
    }

    reader.demand(sheet.schedule[gate] is none, "that gate already has a turn")
    reader.demand(reader.possible[gate].size == 1, "it stops before the turn is settled")
    var settled = copy sheet.schedule
    settled[gate] = reader.possible[gate][0]
    reader.demand(
      hint.apply(edit sheet) == gate and sheet.schedule == settled,
      "it fills in another turn",
    )
  }

  if sheet.schedule != puzzle.answer { fail Untrue { text: "", why: "the hints run out too soon" } }
}

fn Reader.new(puzzle: Puzzle, sheet: Sheet) -> Reader {
  village = puzzle.village
  possible = List.filled_by(village.farmers.size, gate => {
    if sheet.schedule[gate] is some(drawn) { return [drawn] }
    lists.left(puzzle, sheet, gate)
  })

  Reader { puzzle, possible }
}

// Returns the sheet without the mistake that the page names, or none if the sheet has no mistake.
fn Reader.read_mistake(edit self, page: Page, take sheet: Sheet) -> Sheet? fails Untrue {
  @text = page.text
  answer = copy @puzzle.answer
  gates = List.filled_by(answer.size, gate => gate)
  turns = gates.filter(gate => sheet.schedule[gate] is some(turn) and turn != answer[gate])
  marks =
    sheet.marks.filter((cell, mark) => (taken(answer[cell.gate], cell.hour) > 0) != (mark == :open))
  crossings = sheet.crossed.filter(it => it.turn == answer[it.gate])

  if not turns.is_empty() {
    [name] = blanks(@text, "_'s turn isn't the one in the lost schedule.") else fail @unreadable()
    @demand(turns.has(@gate_named(name)), "that turn isn't wrong")
    sheet.shut_gate(@gate_named(name))
  } else if not marks.is_empty() {
    [name, time] = blanks(@text, "Your mark for _ at _:00 is mistaken.") else fail @unreadable()
    cell = Cell { gate: @gate_named(name), hour: @number(time) - 6 }
    @demand(marks.has(cell), "that mark isn't wrong")
    sheet.set_mark(cell, none)
  } else if not crossings.is_empty() {
    [name] = blanks(@text, "One of the turns that you crossed off for _ is the real one.")
      else fail @unreadable()
    gate = @gate_named(name)
    @demand(crossings.any(it => it.gate == gate), "that farmer's real turn isn't crossed off")
    sheet.set_crossed(gate, lists.possible(@puzzle, gate), false)
  } else {
    return none
  }

  sheet
}

// Returns the gate that the hint is about.
fn Reader.read_opening(edit self, page: Page) -> Size fails Untrue {
  @text = page.text
  if blanks(@text, "Look at _. Your notes leave _.") is [name, said] {
    gate = @gate_named(name)
    left = @possible[gate]
    @demand(left != lists.possible(@puzzle, gate), "the notes say nothing of that farmer")
    @demand(
      said == if left is [turn] { only_turn(turn) } else { "{left.size} turns" },
      "the notes leave {left}",
    )

    return gate
  }

  [name, holds, share, shapes] = blanks(
    @text,
    "Look at _. The narrowest reach on the way holds _, so a share of _ only fits the day as _.",
  ) else fail @unreadable()
  gate = @gate_named(name)
  @demand(@possible[gate] == lists.possible(@puzzle, gate), "it ignores the notes")
  @demand(holds == "{narrowest(@puzzle, gate)}", "that isn't the narrowest reach")
  @demand(share == "{@puzzle.village.farmers[gate].share}", "that isn't the share")
  fitting = distinct(@possible[gate].map(turn => "{turn.flow} × {turn.hours}h"))
  @demand(items(shapes).sorted() == fitting, "the share fits as {fitting}")
  gate
}

fn Reader.read_step(edit self, page: Page) fails Untrue {
  @text = page.text
  [evidence, name, deed, time, rest] =
    blanks(@text, "_, so _'s gate _ at _:00. _") else fail @unreadable()
  gate = @gate_named(name)
  (spot, allowed) = @weigh(evidence, gate)
  @demand(page.trace == :reach(spot), "it points at another cell")

  count = @possible[gate].size
  left = @possible[gate].filter(
    turn => allowed.has(carried(@puzzle.land, gate, turn, spot.reach, spot.hour))
  )
  @demand(left.size < count, "it rules nothing out")
  @demand(left.any(turn => turn == @puzzle.answer[gate]), "it rules out the answer")

  hour = @number(time) - 6
  @demand(
    hours_to_gate(@puzzle.land, spot.reach, gate) == hour - spot.hour,
    "the water comes at another hour",
  )
  flows = distinct(left.map(turn => taken(turn, hour)))
  said: List<Int> = if deed == "is shut" {
    [0]
  } else {
    @amounts(deed.strip_prefix("takes ") else fail @unreadable())
  }

  @demand(said == flows, "the gate could take {flows}")

  @demand(
    rest
      == if left is [turn] {
        "That leaves {only_turn(turn)}."
      } else {
        "{name} has {left.size} possible turns left."
      },
    "what's left is {left}",
  )

  @possible[gate] = left
  @demand(page.known.map(spans) == @possible.map(spans), "its marks come from other turns")
}

// Note it crosses off the turns that the pages so far have taken off the reader's lists, and no
// more.
fn Reader.check_noting(self, argument: Argument, count: Size, sheet: Sheet) fails Untrue {
  var noted = copy sheet, expected = copy sheet
  argument.note(count, edit noted)
  for gate, turns in @possible {
    if sheet.schedule[gate] is not none { continue }
    gone = lists.left(@puzzle, sheet, gate).filter(turn => not turns.has(turn))
    expected.set_crossed(gate, gone, true)
  }

  @demand(noted == expected, "Note it crosses off other turns")
}

// Checks what's said of a reach, and returns the spot and the amounts that the gate could have
// there.
fn Reader.weigh(self, evidence: Str, gate: Size) -> (Spot, List<Int>) fails Untrue {
  if blanks(evidence, "Reach _ holds _, and at _:00 others need at least _")
      is [letter, holds, time, need] {
    spot = @spot_named(letter, time)
    @demand(@number(holds) == @puzzle.village.capacities[spot.reach], "that isn't the capacity")
    least = @others(gate, spot)[0]
    @demand(@number(need) == least, "others need at least {least}")
    return (spot, List.filled_by(@number(holds) - least + 1, flow => flow))
  }

  [letter, read, time, rest] = blanks(evidence, "Reach _ read _ at _:00_") else fail @unreadable()
  (spot, flow) = (@spot_named(letter, time), @number(read))
  @demand(@puzzle.readings.has(Reading { spot, flow }), "no gauge read that")
  said: List<Int> = match blanks(rest, ", and others could account for _ of it") {
    ["none"] => [0]
    [parts] => @amounts(parts)
    else => if rest.is_empty() { [0] } else { fail @unreadable() }
  }

  @demand(said.all(part => part <= flow), "that's more than the gauge read")
  parts = @others(gate, spot).filter(load => load <= flow)
  @demand(said == parts, "others could account for {parts}")
  (spot, parts.map(part => flow - part))
}

// The loads that everyone else could put on a spot, least first.
fn Reader.others(self, gate: Size, spot: Spot) -> List<Int> {
  var loads: List<Int> = [0]
  for other, turns in @possible {
    if other == gate { continue }
    flows = distinct(turns.map(turn => carried(@puzzle.land, other, turn, spot.reach, spot.hour)))
    loads = distinct(loads.flat_map(load => flows.map(flow => load + flow)))
  }

  loads
}

fn Reader.demand(self, holds: Bool, why: Str) fails Untrue {
  if not holds { fail Untrue { text: @text, why } }
}

fn Reader.unreadable(self) -> Untrue { Untrue { text: @text, why: "it can't be read" } }

fn Reader.number(self, digits: Str) -> Int fails Untrue { digits.to_int() else fail @unreadable() }

fn Reader.gate_named(self, name: Str) -> Size fails Untrue {
  @puzzle.village.farmers.find_where(farmer => farmer.name == name) else fail @unreadable()
}

fn Reader.spot_named(self, letter: Str, time: Str) -> Spot fails Untrue {
  Spot { reach: Int(letter[0]) - Int('A'), hour: @number(time) - 6 }
}

// Reads "2", "0, 1 or 3" or "2 to 5".
fn Reader.amounts(self, text: Str) -> List<Int> fails Untrue {
  [first, last] = blanks(text, "_ to _") else return items(text).map(item => @number(item))
  least = @number(first)
  List.filled_by(@number(last) - least + 1, more => least + more)
}

fn only_turn(turn: Turn) -> Text {
  "one turn: {turn.flow} an hour from {turn.start + 6}:00 until {turn.start + turn.hours + 6}:00"
}

fn items(text: Str) -> List<Text> {
  text.replace(" or ", ", ").split_text(", ").list().map(item => Text(item))
}

fn distinct<T: Ordered + Equal + Copy>(values: [T]) -> List<T> {
  var found = List<T>()
  for value in values {
    if not found.has(value) { found.push(value) }
  }

  found.sorted()
}

fn spans(turns: [Turn]) -> List<(Int, Int)> {
  turns.map(turn => (Int(turn.start), Int(turn.hours))).sorted()
}

// What stands in place of each _ in the form, or nothing if the text doesn't fit it.
fn blanks(text: Str, form: Str) -> List<Text> {
  fixed = form.split('_').list()
  var found = List<Text>(), rest = text.strip_prefix(fixed[0]) else return []
  for piece in fixed[1..fixed.size - 1] {
    (blank, some(after)) = rest.cut_text(piece) else return []
    found.push(blank)
    rest = after
  }

  found.push(rest.strip_suffix(fixed[fixed.size - 1]) else return [])
  found
}
