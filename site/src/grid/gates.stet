// The rows that the player fills in, one for each gate.
import icons { Icon }
import page
import ../game
import ../hand
import ../list/turn_list
import ../rules/notes
import ../rules/sheets { Cell, Mark }
import ../rules/strokes { Stroke }
import ../rules/turns { Farmer, Turn }
import ../rules/villages { Spot }
import ../tutor/tutor
import ../words
import ./cursor

// The pointer that made the latest press.
var pressed_by = 0

// How far down the window the grid was last pressed.
var pressed_y = 0.0

pub view GateRow(gate: Size, farmer: Farmer, turn: Turn?) {
  live stroke = if hand.stroke?.gate == gate { hand.stroke } else { none }
  live left = notes.turns_left(hand.sheet, gate).size

  <div class="line gate farmer-{gate}" role="row">
    <div class="who" role="rowheader">
      <span class="name">
        {farmer.name}<small>{farmer.route.map(words.letter).join("›")}</small>
      </span>
      <b class="share">"{farmer.share}"</b>
    </div>
    for hour in 0..game.village.day {
      <GateCell cell={Cell { gate, hour }} farmer={farmer} turn={turn} stroke={@stroke}/>
    }
    <div class="notes" role="gridcell">
      <button
        id={turn_list.count_id(gate)}
        class="count"
        class.none-left={@left == 0}
        aria-label="{farmer.name}: {@left} left"
        aria-expanded={hand.listed == gate}
        on.click={turn_list.open_or_close(gate)}
      >
        "{@left} left"
      </button>
      if hand.pointed_spot is some(spot) { <Amounts gate={gate} spot={spot}/> }
    </div>
    <div class="sum" role="gridcell">
      if turn is some(taken) {
        <span>{words.shape(taken)}</span>
        <button
          class="ghost icon small"
          aria-label="Clear {farmer.name}'s turn"
          on.click={clear_turn(event, gate)}
        >
          <Icon name={icons.x}/>
        </button>
      }
    </div>
  </div>
}

view Amounts(gate: Size, spot: Spot) {
  amounts = notes.amounts_at(hand.sheet, gate, spot) else return

  <b class="amounts">
    if amounts.is_empty() { "none left" } else { {words.listed(amounts.map(it => "{it}"), "or")} }
  </b>
  <small class="where">"in {words.place(spot)}"</small>
}

view GateCell(cell: Cell, farmer: Farmer, turn: Turn?, stroke: Stroke?) {
  live flow = turn?.flow_at(cell.hour) else 0
  live hinted = tutor.mark_for(cell)
  live mark: Mark? = if @hinted is none { hand.sheet.marks.get(cell) } else { @hinted }
  live span = stroke?.span(game.sheet)

  <div
    id={cursor.id_of(:gate(cell))}
    class="cell"
    class.early={cell.hour < farmer.distance()}
    class.traced={hand.traced?.has_cell(game.village, cell) else false}
    class.stroked={@span is some(span) and span.start <= cell.hour < span.start + span.hours}
    class.uneven={@span is some(span) and farmer.share % span.hours != 0}
    role="gridcell"
    aria-label="{farmer.name} at {words.time(cell.hour)}"
    aria-description={
      if @flow > 0 { some("open, flow {@flow}") } else { @mark.map(it => "marked {it.name}") }
    }
    tabindex={if cursor.place == :gate(cell) { 0 } else { -1 }}
    on.focus={cursor.settle_on(:gate(cell))}
    on.keydown={cursor.press_key(event)}
    on.pointerdown={press(event, cell)}
    on.contextmenu.prevent={}
    on.pointermove={if not is_stray(event) { hand.move_to(cell_under(event, cell)) }}
    on.pointerup={if not is_stray(event) { hand.release() }}
    on.pointercancel={if not is_stray(event) { hand.let_go() }}
  >
    if turn is some(taken) and @flow > 0 {
      <span
        class="flowing"
        class.first={cell.hour == taken.start}
        class.last={cell.hour == taken.end() - 1}
      >
        "{@flow}"
      </span>
    }
    if @mark is some(mark) {
      <span class="mark mark-{mark.name}" class.hinted={@hinted is not none}>
        <Icon name={if mark == :shut { icons.x } else { icons.circle }}/>
      </span>
    }
  </div>
}

// While one finger is drawing, any others are ignored.
fn is_stray(event: PointerEvent) -> Bool {
  hand.stroke is some(stroke) and stroke.stage != :waiting and event.id != @pressed_by
}

pub fn note_press(event: PointerEvent) { @pressed_y = event.client_y }

// The browser gives a tap to the nearest control, even one in the next farmer's row. Its click is
// moved there too, so only the press says where the finger was.
fn clear_turn(click: PointerEvent, gate: Size) {
  meant: Size? = if click.touch { gate_level_with(@pressed_y) } else { gate }
  hand.shut_gate(meant else return)
}

fn gate_level_with(y: F64) -> Size? {
  for gate in 0..game.village.farmers.size {
    if page.rect(".farmer-{gate} .sum") is some(box) and box.y <= y < box.y + box.height {
      return gate
    }
  }

  none
}

// The mouse's second button marks hours as shut, whichever tool is chosen.
fn press(event: PointerEvent, cell: Cell) {
  if is_stray(event) { return }

  // A tap that was really above or below the cell mustn't even focus it, which would move a stroke.
  if event.touch and not (0.0 <= event.y < event.height) { return event.prevent_default() }
  @pressed_by = event.id
  match event.button {
    0 => hand.press(cell, cells_across(event), hand.pencil)
    2 => hand.press(cell, cells_across(event), Mark.shut)
    else => return
  }
}

fn cells_across(event: PointerEvent) -> F64 { event.x / max(event.width, 1.0) }

// A cell that's pressed goes on hearing the pointer after it has moved on to others.
fn cell_under(event: PointerEvent, listener: Cell) -> Cell {
  position = F64(listener.hour) + cells_across(event)
  Cell { ..listener, hour: position.floor().to_int_clamped(0, game.village.day - 1) }
}
