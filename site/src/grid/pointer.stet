// Works out what the mouse or a finger meant in a farmer's row. cursor.stet does that for the keys.
import ../game
import ../hand
import ../moves
import ../rules/sheets { Cell }
import ./taps

// The pointer that's making the stroke.
var owner = 0

// The mouse's second button marks hours as shut, whichever tool is chosen.
pub fn press(event: PointerEvent, cell: Cell) {
  if is_stray(event) { return }

  // A tap that was really above or below the cell mustn't even focus it, which would move a stroke.
  if taps.gate_pressed(event, cell.gate) != cell.gate { return event.prevent_default() }
  @owner = event.id
  match event.button {
    0 => hand.press(cell, cells_across(event), hand.tool)
    2 => hand.press(cell, cells_across(event), :pencil(:shut))
    else => return
  }
}

// A cell that's pressed goes on hearing the pointer after it has moved on to others.
pub fn move(event: PointerEvent, listener: Cell) {
  if is_stray(event) { return }
  position = F64(listener.hour) + cells_across(event)
  hand.move_to(Cell { ..listener, hour: position.floor().to_int_clamped(0, game.village.day - 1) })
}

pub fn release(event: PointerEvent) {
  if not is_stray(event) { hand.release() }
}

pub fn cancel(event: PointerEvent) {
  if not is_stray(event) { hand.let_go() }
}

pub fn clear_turn(click: PointerEvent, gate: Size) {
  moves.shut_gate(taps.gate_clicked(click, gate) else return)
}

// While one finger is drawing, any others are ignored.
fn is_stray(event: PointerEvent) -> Bool {
  hand.stroke is some(stroke) and stroke.stage != :waiting and event.id != @owner
}

fn cells_across(event: PointerEvent) -> F64 { event.x / max(event.width, 1.0) }
