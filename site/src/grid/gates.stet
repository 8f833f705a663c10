// The rows that the player fills in, one for each gate.
import icons { Icon }
import ../game
import ../hand
import ../list/turn_list
import ../rules/notes
import ../rules/sheets { Cell, Mark }
import ../rules/strokes { Stroke }
import ../rules/turns { Farmer, Turn }
import ../rules/villages { Spot }
import ../tutor/tutor
import ../words
import ./cursor
import ./pointer

pub view GateRow(gate: Size, farmer: Farmer, turn: Turn?) {
  live stroke = if hand.stroke?.gate == gate { hand.stroke } else { none }
  live left = notes.turns_left(hand.preview, gate).size

  <div class="line gate farmer-{gate}" role="row">
    <div class="who" role="rowheader">
      <span class="name">
        {farmer.name}<small>{farmer.route.map(words.letter).join("›")}</small>
      </span>
      <b class="share">"{farmer.share}"</b>
    </div>
    for hour in 0..game.village.day {
      <GateCell cell={Cell { gate, hour }} farmer={farmer} turn={turn} stroke={@stroke}/>
    }
    <div class="notes" role="gridcell">
      <button
        id={turn_list.count_id(gate)}
        class="count"
        class.none-left={@left == 0}
        aria-label="{farmer.name}: {@left} left"
        aria-expanded={hand.list_gate == gate}
        on.click={turn_list.open_or_close(gate)}
      >
        "{@left} left"
      </button>
      if hand.pointed_spot is some(spot) { <Amounts gate={gate} spot={spot}/> }
    </div>
    <div class="sum" role="gridcell">
      if turn is some(taken) {
        <span>{words.shape(taken)}</span>
        <button
          class="ghost icon small"
          aria-label="Clear {farmer.name}'s turn"
          on.click={pointer.clear_turn(event, gate)}
        >
          <Icon name={icons.x}/>
        </button>
      }
    </div>
  </div>
}

view Amounts(gate: Size, spot: Spot) {
  amounts = notes.amounts_at(hand.preview, gate, spot) else return

  <b class="amounts">
    if amounts.is_empty() { "none left" } else { {words.listed(amounts.map(it => "{it}"), "or")} }
  </b>
  <small class="where">"in {words.place(spot)}"</small>
}

view GateCell(cell: Cell, farmer: Farmer, turn: Turn?, stroke: Stroke?) {
  live flow = turn?.flow_at(cell.hour) else 0
  live hinted = tutor.mark_for(cell)
  live mark: Mark? = if @hinted is none { hand.preview.marks.get(cell) } else { @hinted }
  live span = stroke?.span(game.sheet)

  <div
    id={cursor.id_of(:gate(cell))}
    class="cell"
    class.early={cell.hour < farmer.distance()}
    class.traced={hand.traced?.has_cell(game.village, cell) else false}
    class.stroked={@span is some(span) and span.start <= cell.hour < span.start + span.hours}
    class.uneven={@span is some(span) and farmer.share % span.hours != 0}
    role="gridcell"
    aria-label="{farmer.name} at {words.time(cell.hour)}"
    aria-description={
      if @flow > 0 { some("open, flow {@flow}") } else { @mark.map(it => "marked {it.name}") }
    }
    tabindex={if cursor.place == :gate(cell) { 0 } else { -1 }}
    on.focus={cursor.settle_on(:gate(cell))}
    on.keydown={cursor.press_key(event)}
    on.pointerdown={pointer.press(event, cell)}
    on.contextmenu.prevent={}
    on.pointermove={pointer.move(event, cell)}
    on.pointerup={pointer.release(event)}
    on.pointercancel={pointer.cancel(event)}
  >
    if turn is some(taken) and @flow > 0 {
      <span
        class="flowing"
        class.first={cell.hour == taken.start}
        class.last={cell.hour == taken.end() - 1}
      >
        "{@flow}"
      </span>
    }
    if @mark is some(mark) {
      <span class="mark mark-{mark.name}" class.hinted={@hinted is not none}>
        <Icon name={if mark == :shut { icons.x } else { icons.circle }}/>
      </span>
    }
  </div>
}
