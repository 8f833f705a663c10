// What the player's marks and crossings leave of each farmer's possible turns. Gauges and drawn
// turns play no part in that, since deducing from them is the game.
import ./sheets { Cell, Crossing, Mark, Sheet }
import ./turns { Turn }

// A turn is `marked` if nothing but a mark rules it out.
pub type Standing = left | crossed | marked

// Rule 5, said without the helpers that the code uses.
pub spec fn is_left(sheet: Sheet, gate: Size, turn: Turn) -> Bool {
  sheet.village.is_possible(gate, turn)
    and not sheet.crossed.has(Crossing { gate, turn })
    and every cell, mark in sheet.marks {
      if cell.gate == gate { (mark == :open) == (turn.taken_at(cell.hour) > 0) }
    }
}

pub fn standing(sheet: Sheet, gate: Size, turn: Turn) -> Standing {
  claim (result == :crossed) == sheet.crossed.has(Crossing { gate, turn })
  claim if sheet.village.is_possible(gate, turn) { (result == :left) == is_left(sheet, gate, turn) }

  if sheet.is_crossed(gate, turn) { return :crossed }
  disagrees =
    sheet.marks.any((cell, mark) => cell.gate == gate and turn.covers(cell.hour) != (mark == :open))
  if disagrees { :marked } else { :left }
}

pub fn turns_left(sheet: Sheet, gate: Size) -> List<Turn> {
  require gate < sheet.schedule.size
  claim every turn: Turn { result.has(turn) == is_left(sheet, gate, turn) }

  // So none is counted twice.
  claim turns.are_in_order(result)

  sheet.village.possible_turns(gate).filter(turn => standing(sheet, gate, turn) == :left)
}
