// The browser gives a tap to the nearest control, even one in the next farmer's row. This keeps
// rule 10 by finding the row that the finger was really in. `given` is the gate that got the event.
import page
import ../game

// How far down the window the grid was last pressed. The browser moves a tap's click onto its
// control, so only the press before it says where the finger was.
var pressed_y = 0.0

// The whole grid calls this, since the press before a click may be anywhere near its button.
pub fn note_press(press: PointerEvent) { @pressed_y = press.client_y }

pub fn gate_pressed(press: PointerEvent, given: Size) -> Size? {
  if press.touch { gate_level_with(press.client_y) } else { given }
}

pub fn gate_clicked(click: PointerEvent, given: Size) -> Size? {
  if click.touch { gate_level_with(@pressed_y) } else { given }
}

// This is none just above or below a farmer's hours, which on a phone are only part of their row.
fn gate_level_with(y: F64) -> Size? {
  for gate in 0..game.village.farmers.size {
    if page.rect(".gate.farmer-{gate} .cell") is some(box) and box.y <= y < box.y + box.height {
      return gate
    }
  }

  none
}
