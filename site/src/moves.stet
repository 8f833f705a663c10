// What a button or a key does to the sheet in one go, and opening another puzzle. Each of these
// first drops any stroke that's in hand.
import ./clock
import ./game
import ./hand
import ./rules/puzzles { Id }
import ./rules/turns { Turn }
import ./tutor/tutor

// Draws a turn from a farmer's list, whichever tool is in hand.
pub fn draw(gate: Size, turn: Turn) {
  hand.let_go()
  game.change(it => it.open_gate(gate, turn.start, turn.hours)) catch _ {
    panic("a possible turn is never refused")
  }

  clock.follow_water(gate)
}

pub fn shut_gate(gate: Size) {
  hand.let_go()
  game.change(it => it.shut_gate(gate))
}

pub fn set_crossed(gate: Size, turns: [Turn], is_crossed: Bool) {
  hand.let_go()
  game.change(it => it.set_crossed(gate, turns, is_crossed))
}

pub fn undo() {
  hand.let_go()
  game.step_back()
}

pub fn redo() {
  hand.let_go()
  game.step_forward()
}

pub fn start_over() {
  hand.let_go()
  tutor.dismiss()
  game.clear()
  clock.show(0)
}

pub fn open_puzzle(id: Id) {
  hand.pick_up(:water)
  hand.point_at(none)
  hand.show_list(none)
  game.open(id)
  clock.show(0)
}
