// What the player is in the middle of doing to the grid.
import ./clock
import ./game
import ./narration
import ./rules/puzzles { Id }
import ./rules/sheets { Cell, Mark }
import ./rules/strokes { Stroke }
import ./rules/traces { Trace }
import ./rules/turns { Turn }
import ./rules/villages { Spot }
import ./tutor/tutor

// The mark that a stroke leaves, or none if it draws a turn.
pub var pencil: Mark? = none

pub var stroke: Stroke? = none
var pointed_at: Trace? = none

// The gate whose list of turns is open.
pub var listed: Size? = none

// Why the last thing that the player tried was refused.
pub var complaint: Text? = none

pub live traced = if @pointed_at is none { tutor.page?.trace } else { @pointed_at }

// The reach and hour that the player is pointing at. A hint's own trace doesn't count.
pub live pointed_spot: Spot? = if @pointed_at is some(:reach(spot)) { spot } else { none }

// The page draws this, so that the water follows a drag before it's let go.
pub live sheet = if @stroke is some(stroke) { stroke.preview(game.sheet) } else { game.sheet }

pub fn press(cell: Cell, across: F64, mark: Mark?) {
  @complaint = none
  game.stop_offering_undo()
  if mark is none
      and @stroke is some(stroke)
      and stroke.stage == :waiting
      and stroke.gate == cell.gate {
    @stroke = Stroke { ..stroke, to: cell.hour, stage: :dragged }
    return
  }

  farmer = game.village.farmers[cell.gate]
  if cell.hour < farmer.distance() {
    @stroke = none
    @complaint = narration.too_early(farmer)
  } else {
    @stroke = strokes.begin(game.sheet, cell, across, mark)
  }
}

pub fn point_at(trace: Trace?) { @pointed_at = trace }

pub fn inspect(spot: Spot) {
  let_go()
  point_at(:reach(spot))
  clock.show(spot.hour)
}

pub fn move_to(cell: Cell) {
  point_at(:gate(cell))
  if edit @stroke is some(stroke) and stroke.gate == cell.gate { stroke.move_to(cell.hour) }
}

pub fn release() {
  held = @stroke else return
  if held.is_complete() {
    @stroke = none
    finish(held)
  } else {
    @stroke = Stroke { ..held, grip: :stretch(held.from), stage: :waiting }
  }
}

fn finish(finished: Stroke) {
  game.change(it => finished.apply(edit it)) catch refusal {
    farmer = game.village.farmers[finished.gate]
    @complaint =
      narration.refused(refusal, farmer, finished.span(game.sheet).hours, game.village.day)
    return
  }

  follow_water(finished.gate)
}

// Shows a new turn's water coming down the canal, as far as its field or its first spill.
fn follow_water(gate: Size) {
  (village, schedule) = (game.village, game.sheet.schedule)
  turn = schedule[gate] else return
  if game.is_solved {
    clock.replay(0, village.day)
  } else {
    spill = village.clashes(schedule).first_where(spot => village.flow_to(gate, schedule, spot) > 0)
    clock.replay(
      turn.start - village.farmers[gate].distance(),
      if spill is some(spot) { Int(spot.hour) } else { turn.end() },
    )
  }
}

pub fn let_go() {
  @stroke = none
  @complaint = none
}

pub fn shut_gate(gate: Size) {
  let_go()
  game.change(it => it.shut_gate(gate))
}

pub fn show_list(gate: Size?) { @listed = gate }

// Draws a turn from a farmer's list, whichever pencil is in hand.
pub fn draw(gate: Size, turn: Turn) {
  let_go()
  game.change(it => it.open_gate(gate, turn.start, turn.hours)) catch _ {
    panic("a possible turn is never refused")
  }

  follow_water(gate)
}

pub fn set_crossed(gate: Size, turns: [Turn], is_crossed: Bool) {
  let_go()
  game.change(it => it.set_crossed(gate, turns, is_crossed))
}

pub fn open_puzzle(id: Id) {
  pick_up(none)
  point_at(none)
  show_list(none)
  game.open(id)
  clock.show(0)
}

pub fn pick_up(mark: Mark?) {
  let_go()
  @pencil = mark
}

pub fn undo() {
  let_go()
  game.step_back()
}

pub fn redo() {
  let_go()
  game.step_forward()
}

pub fn start_over() {
  let_go()
  tutor.dismiss()
  game.clear()
  clock.show(0)
}

pub fn ask_for_hint() {
  game.stop_offering_undo()
  tutor.ask()
  look_at_hint()
}

pub fn turn_hint_back() {
  tutor.turn_back()
  look_at_hint()
}

fn look_at_hint() {
  let_go()
  point_at(none)
  if @traced is some(:reach(spot)) { clock.show(spot.hour) }
}

pub fn note_hint() {
  let_go()
  game.change(it => if tutor.lesson is some(lesson) and lesson.hint is :argument(argument) {
    argument.note(lesson.position, edit it)
  })
}

pub fn follow_hint() {
  let_go()

  // The hint is looked up once the sheet is fresh, since it may no longer apply.
  var advised: Size? = none
  game.change(it => if tutor.lesson is some(lesson) { advised = lesson.hint.apply(edit it) })
  if advised is some(gate) { follow_water(gate) }
}
