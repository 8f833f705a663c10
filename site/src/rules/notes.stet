// What the player's marks and crossings leave of each farmer's possible turns. Gauges and drawn
// turns play no part in that, since deducing from them is the game.
import ./deduction
import ./sheets { Cell, Crossing, Mark, Sheet }
import ./turns { Turn }
import ./villages { Spot }

// A turn is `marked` if nothing but a mark rules it out.
pub type Standing = left | crossed | marked

// Rule 5, said without the helpers that the code uses.
pub spec fn is_left(sheet: Sheet, gate: Size, turn: Turn) -> Bool {
  sheet.village.is_possible(gate, turn)
    and not sheet.crossed.has(Crossing { gate, turn })
    and every cell, mark in sheet.marks {
      if cell.gate == gate { (mark == :open) == (turn.taken_at(cell.hour) > 0) }
    }
}

pub fn standing(sheet: Sheet, gate: Size, turn: Turn) -> Standing {
  claim (result == :crossed) == sheet.crossed.has(Crossing { gate, turn })
  claim if sheet.village.is_possible(gate, turn) { (result == :left) == is_left(sheet, gate, turn) }

  if sheet.is_crossed(gate, turn) { return :crossed }
  disagrees =
    sheet.marks.any((cell, mark) => cell.gate == gate and turn.covers(cell.hour) != (mark == :open))
  if disagrees { :marked } else { :left }
}

pub fn turns_left(sheet: Sheet, gate: Size) -> List<Turn> {
  require gate < sheet.schedule.size
  claim every turn: Turn { result.has(turn) == is_left(sheet, gate, turn) }

  // So none is counted twice.
  claim turns.are_in_order(result)

  sheet.village.possible_turns(gate).filter(turn => standing(sheet, gate, turn) == :left)
}

// A farmer is taken to have the turn that's drawn for them, or else any that's left.
pub spec fn is_candidate(sheet: Sheet, gate: Size, turn: Turn) -> Bool {
  if sheet.schedule[gate] is some(drawn) { turn == drawn } else { is_left(sheet, gate, turn) }
}

pub fn candidates(sheet: Sheet, gate: Size) -> List<Turn> {
  require gate < sheet.schedule.size
  claim every turn: Turn { result.has(turn) == is_candidate(sheet, gate, turn) }

  if sheet.schedule[gate] is some(drawn) { [drawn] } else { turns_left(sheet, gate) }
}

// The amounts that a farmer could have at a spot, or none if its reach doesn't lead to them.
pub fn amounts_at(sheet: Sheet, gate: Size, spot: Spot) -> List<Int>? {
  require gate < sheet.schedule.size
  claim (result is none) == not sheet.village.farmers[gate].route.has(spot.reach)
  claim if result is some(amounts) {
    every amount: Int {
      amounts.has(amount) == any turn: Turn {
        is_candidate(sheet, gate, turn)
          and sheet.village.farmers[gate].flow_through(turn, spot.reach, spot.hour) == amount
      }
    }
  }

  claim if result is some(amounts) {
    every at in 1..amounts.size { amounts[at - 1] < amounts[at] }
  }

  farmer = sheet.village.farmers[gate]
  if not farmer.route.has(spot.reach) { return none }
  deduction.possible_flows(farmer, candidates(sheet, gate), spot).sorted()
}
