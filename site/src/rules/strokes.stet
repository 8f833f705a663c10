// A stroke is a drag along one gate's row, or a pair of clicks in it. It changes nothing until it's
// applied, so one that's interrupted can just be dropped.
import ./sheets { Cell, Mark, Sheet }
import ./turns { Refusal, Turn }

// How much of a turn's first and last cells stretches the turn, where the rest slides it.
const handle_width = 0.4

pub type Tool = water | pencil(Mark)

// A pencil leaves its mark in each cell. With none, it rubs marks out.
pub type Grip = stretch(anchor: Int) | slide(Turn) | pencil(Mark?)

// A press that's let go without moving waits for a second one, at the turn's other end.
pub type Stage = pressed | dragged | waiting

pub data Stroke { gate: Size, from: Int, to: Int, grip: Grip, stage: Stage }

pub data Span { start: Int, hours: Int }

spec fn Span.is_of(self, turn: Turn) -> Bool { @start == turn.start and @hours == turn.hours }

// `across` is how far into the cell the press was, from 0 to 1.
pub fn begin(sheet: Sheet, cell: Cell, across: F64, tool: Tool) -> Stroke {
  grip: Grip = match tool {
    :pencil(mark) => :pencil(if sheet.marks.get(cell) == mark { none } else { mark })
    :water => grip_at(sheet.schedule[cell.gate], cell.hour, across)
  }

  Stroke { gate: cell.gate, from: cell.hour, to: cell.hour, grip, stage: :pressed }
}

fn grip_at(existing: Turn?, hour: Int, across: F64) -> Grip {
  turn = existing else return :stretch(hour)
  if not turn.covers(hour) { return :stretch(hour) }
  last = turn.end() - 1
  if hour == turn.start and across < handle_width { return :stretch(last) }
  if hour == last and across > 1.0 - handle_width { return :stretch(turn.start) }
  :slide(turn)
}

pub fn Stroke.move_to(edit self, hour: Int) {
  @to = hour
  if @stage == :pressed and hour != @from { @stage = :dragged }
}

pub fn Stroke.is_complete(self) -> Bool { @stage == :dragged or @grip is :pencil(_) }

// The hours that the stroke covers. It stops at the gate's first possible hour, and at dusk.
pub fn Stroke.span(self, sheet: Sheet) -> Span {
  claim if @grip is :stretch(anchor)
      and sheet.village.farmers[@gate].route.size <= @to < sheet.village.day {
    result.start == min(anchor, @to) and result.start + result.hours - 1 == max(anchor, @to)
  }

  claim if @grip is :slide(turn) { result.hours == turn.hours }

  (first, day) = (sheet.village.farmers[@gate].distance(), sheet.village.day)
  end = @to.clamp(first, day - 1)
  match @grip {
    :stretch(anchor) => between(anchor, end)
    :pencil(_) => between(@from, end)
    :slide(turn) => Span {
      start: (turn.start + @to - @from).clamp(first, day - turn.hours),
      hours: turn.hours,
    }
  }
}

fn between(one: Int, other: Int) -> Span {
  Span { start: min(one, other), hours: (one - other).abs() + 1 }
}

pub fn Stroke.apply(self, edit sheet: Sheet) fails Refusal {
  claim if fails { identical(sheet, old sheet) }
  claim sheet.village == old sheet.village
  claim sheet.crossed == old sheet.crossed
  claim if @grip is :pencil(_) {
    sheet.schedule == old sheet.schedule
  } else {
    sheet.marks == old sheet.marks
  }

  claim every other, entry in old sheet.schedule {
    other == @gate or sheet.schedule[other] == entry
  }

  // A stroke draws the hours that it covers, and isn't refused if they make a fair turn.
  claim if succeeds and @grip is not :pencil(_) {
    sheet.schedule[@gate] is some(turn) and @span(old sheet).is_of(turn)
  }

  claim every turn: Turn {
    if @span(old sheet).is_of(turn)
        and turns.is_fair(turn, old sheet.village.farmers[@gate], old sheet.village.day) {
      succeeds
    }
  }

  Span { start, hours } = @span(sheet)
  if @grip is :pencil(mark) {
    for hour in start..start + hours { sheet.set_mark(Cell { gate: @gate, hour }, mark) }
  } else {
    sheet.open_gate(@gate, start, hours)
  }
}

// The sheet as it would be if the stroke ended now.
pub fn Stroke.preview(self, take sheet: Sheet) -> Sheet {
  claim result.village == sheet.village

  if @is_complete() or @to != @from {
    @apply(edit sheet) catch _ { return sheet }
  }

  sheet
}
