// What the player has written down. A sheet may hold clashes, since finding them is part of the
// game, but it can't hold a turn that gives a farmer the wrong amount.
import ./turns { Hours, Refusal, Turn }
import ./villages { Schedule, Village }

// One gate during one hour.
pub data Cell { gate: Size, hour: Hours }

// A note in pencil, which moves no water.
pub type Mark = shut | open

// One of a farmer's possible turns, which the player has crossed off their list.
pub data Crossing { gate: Size, turn: Turn }

pub type Sheet {
  pub readonly village: Village,
  pub readonly schedule: Schedule,
  pub readonly marks: Map<Cell, Mark>,
  pub readonly crossed: Set<Crossing>,
}
  claim @schedule.size == @village.farmers.size
  claim every gate, entry in @schedule {
    if entry is some(turn) { @village.farmers[gate].may_take(turn, @village.day) }
  }
  claim every cell, _ in @marks {
    cell.gate < @village.farmers.size and cell.hour < @village.day
  }
  claim every crossing in @crossed { @village.is_possible(crossing.gate, crossing.turn) }

pub fn Sheet.new(take village: Village) -> Sheet {
  schedule: Schedule = List.filled(village.farmers.size, none)
  Sheet { village, schedule, marks: Map(), crossed: Set() }
}

// Gives a gate a new turn, in place of any that it had.
pub fn Sheet.open_gate(edit self, gate: Size, start: Int, hours: Int) fails Refusal {
  require gate < @schedule.size
  claim if fails { identical(self, old self) }
  claim if succeeds {
    @schedule[gate] is some(turn)
      and turn.start == start
      and turn.hours == hours
      and turn.flow * hours == @village.farmers[gate].share
  }

  claim every turn: Turn {
    if turn.start == start
        and turn.hours == hours
        and turns.is_fair(turn, old @village.farmers[gate], old @village.day) {
      succeeds
    }
  }

  claim every other, entry in old @schedule { other == gate or @schedule[other] == entry }
  claim identical(self, Sheet { ..old self, schedule: @schedule })

  @schedule[gate] = @village.farmers[gate].turn(start, hours, @village.day)
}

pub fn Sheet.shut_gate(edit self, gate: Size) {
  require gate < @schedule.size
  claim @schedule[gate] is none
  claim every other, entry in old @schedule { other == gate or @schedule[other] == entry }
  claim identical(self, Sheet { ..old self, schedule: @schedule })

  @schedule[gate] = none
}

pub fn Sheet.has_cell(self, cell: Cell) -> Bool {
  cell.gate < @schedule.size and cell.hour < @village.day
}

pub fn Sheet.set_mark(edit self, cell: Cell, mark: Mark?) {
  require @has_cell(cell)
  claim @marks.get(cell) == mark
  claim every other: Cell {
    other == cell or @marks.get(other) == (old @marks).get(other)
  }

  claim identical(self, Sheet { ..old self, marks: @marks })

  if mark is some(kind) { @marks[cell] = kind } else { _ = @marks.swap_remove(cell) }
}

pub fn Sheet.is_crossed(self, gate: Size, turn: Turn) -> Bool {
  @crossed.has(Crossing { gate, turn })
}

// Crosses off some of a farmer's turns, or brings them back.
pub fn Sheet.set_crossed(edit self, gate: Size, chosen: [Turn], is_crossed: Bool) {
  require chosen.all(turn => @village.allows(gate, turn))
  claim every other: Crossing {
    @crossed.has(other)
      == if other.gate == gate and chosen.has(other.turn) {
        is_crossed
      } else {
        (old @crossed).has(other)
      }
  }

  claim identical(self, Sheet { ..old self, crossed: @crossed })

  for turn in chosen {
    crossing = Crossing { gate, turn }
    if is_crossed { @crossed.add(crossing) } else { @crossed.swap_remove(crossing) }
  }
}

pub fn Sheet.is_blank(self) -> Bool {
  @marks.is_empty() and @crossed.is_empty() and @schedule.all(turn => turn is none)
}
