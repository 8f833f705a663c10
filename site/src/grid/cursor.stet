// The one cell of the grid that Tab stops at, and that the arrow keys move.
import ../game
import ../hand
import ../moves
import ../rules/sheets { Cell }
import ../rules/strokes { Tool }
import ../rules/traces { Trace }
import ../rules/villages { Spot }
import ./folding

// The gates' rows come first, and then the reaches'.
var row = 0
var column = 0

// The cursor may have been left on a larger puzzle, or on a row that has since been folded.
pub live place = place_at(@row, @column)

// If the wanted row doesn't show, this goes on to the next one that does, or else stops at the end.
fn place_at(wanted_row: Int, wanted_hour: Int, is_upward: Bool = false) -> Trace {
  (gates, reaches) = (game.village.farmers.size, game.village.capacities.size)
  rows = List
    .filled_by(gates + reaches, it => it)
    .filter(it => it < gates or not folding.folded.has(it - gates))
  found = if is_upward {
    rows.last_where(it => it <= wanted_row) else rows[0]
  } else {
    rows.first_where(it => it >= wanted_row) else rows[rows.size - 1]
  }

  hour = wanted_hour.clamp(0, game.village.day - 1)
  if found < gates { return :gate(Cell { gate: found, hour }) }
  :reach(Spot { reach: found - gates, hour })
}

pub fn id_of(target: Trace) -> HtmlName {
  match target {
    :gate(cell) => "gate-{cell.gate}-{cell.hour}"
    :reach(spot) => "reach-{spot.reach}-{spot.hour}"
  }
}

pub fn settle_on(target: Trace) {
  (@row, @column) = match target {
    :gate(cell) => (Int(cell.gate), Int(cell.hour))
    :reach(spot) => (game.village.farmers.size + spot.reach, Int(spot.hour))
  }

  if target is :gate(cell) { hand.move_to(cell) } else { hand.point_at(target) }
}

pub fn press_key(event: KeyEvent) {
  if event.ctrl or event.meta or event.alt { return }
  match (event.key.lower_ascii(), @place) {
    ("arrowleft", _) => step(0, -1)
    ("arrowright", _) => step(0, 1)
    ("arrowup", _) => step(-1, 0)
    ("arrowdown", _) => step(1, 0)
    ("enter" | " ", :reach(spot)) => hand.inspect(spot)
    ("enter" | " ", :gate(cell)) => tap(event, cell, hand.tool)
    ("x", :gate(cell)) => tap(event, cell, :pencil(:shut))
    ("o", :gate(cell)) => tap(event, cell, :pencil(:open))
    ("backspace" | "delete", :gate(cell)) => moves.shut_gate(cell.gate)
    else => return
  }

  event.prevent_default()
}

fn step(down: Int, right: Int) {
  Window.focus(id_of(place_at(@row + down, @column + right, is_upward: down < 0)))
}

fn tap(event: KeyEvent, cell: Cell, tool: Tool) {
  if event.repeat { return }
  hand.press(cell, 0.5, tool)
  hand.release()
}
