// What the player is in the middle of doing: the tool in hand, a stroke, what's pointed at and the
// open list. None of it is saved.
import ./clock
import ./game
import ./narration
import ./rules/sheets { Cell }
import ./rules/strokes { Stroke, Tool }
import ./rules/traces { Trace }
import ./rules/villages { Spot }
import ./tutor/tutor

pub var tool = Tool.water
pub var stroke: Stroke? = none
var pointed_at: Trace? = none

// The gate whose list of turns is open.
pub var list_gate: Size? = none

// Why the last thing that the player tried was refused.
pub var complaint: Text? = none

pub live traced = if @pointed_at is none { tutor.page?.trace } else { @pointed_at }

// The reach and hour that the player is pointing at. A hint's own trace doesn't count.
pub live pointed_spot: Spot? = if @pointed_at is some(:reach(spot)) { spot } else { none }

// The sheet as it would be if the stroke ended now. The page draws this, and not `game.sheet`, so
// that the water follows a drag before it's let go.
pub live preview = if @stroke is some(stroke) { stroke.preview(game.sheet) } else { game.sheet }

// The right button and the X and O keys use a pencil, whichever tool is in hand.
pub fn press(cell: Cell, across: F64, used: Tool) {
  @complaint = none
  game.stop_offering_undo()
  if used == :water
      and @stroke is some(stroke)
      and stroke.stage == :waiting
      and stroke.gate == cell.gate {
    @stroke = Stroke { ..stroke, to: cell.hour, stage: :dragged }
    return
  }

  farmer = game.village.farmers[cell.gate]
  if cell.hour < farmer.distance() {
    @stroke = none
    @complaint = narration.too_early(farmer)
  } else {
    @stroke = strokes.begin(game.sheet, cell, across, used)
  }
}

pub fn point_at(trace: Trace?) { @pointed_at = trace }

pub fn inspect(spot: Spot) {
  let_go()
  point_at(:reach(spot))
  clock.show(spot.hour)
}

pub fn move_to(cell: Cell) {
  point_at(:gate(cell))
  if edit @stroke is some(stroke) and stroke.gate == cell.gate { stroke.move_to(cell.hour) }
}

pub fn release() {
  held = @stroke else return
  if held.is_complete() {
    @stroke = none
    finish(held)
  } else {
    @stroke = Stroke { ..held, grip: :stretch(held.from), stage: :waiting }
  }
}

fn finish(finished: Stroke) {
  game.change(it => finished.apply(edit it)) catch refusal {
    farmer = game.village.farmers[finished.gate]
    @complaint =
      narration.refused(refusal, farmer, finished.span(game.sheet).hours, game.village.day)
    return
  }

  clock.follow_water(finished.gate)
}

pub fn let_go() {
  @stroke = none
  @complaint = none
}

pub fn show_list(gate: Size?) { @list_gate = gate }

pub fn pick_up(chosen: Tool) {
  let_go()
  @tool = chosen
}
