// Gates and reaches share one set of hours, so a turn's water shows as a staircase across them.
import ../clock
import ../game
import ../hand
import ../words
import ./cursor
import ./folding { FoldSwitch }
import ./gates { GateRow }
import ./reaches { ReachRow }
import ./taps

pub view Grid() {
  live gates_tail =
    hand.pointed_spot.map(it => "could have in {words.place(it)}") else "flow × hours"

  <div
    class="hours-grid"
    role="grid"
    aria-label="Schedule"
    style.--hours={game.village.day}
    on.pointerdown={taps.note_press(event)}
    on.pointerleave={if not event.touch { hand.point_at(none) }}
    on.focusout={hand.point_at(none)}
  >
    <Hours title="Gate" measure="share" tail={@gates_tail}/>
    for gate, farmer in game.village.farmers key gate {
      <GateRow gate={gate} farmer={farmer} turn={hand.preview.schedule[gate]}/>
    }
    <Hours title="Reach" measure="holds" tail="leads to" has_switch/>
    // If the focused row is folded, the focus falls to this group, and the arrows go on from there.
    <div role="rowgroup" aria-label="Reaches" on.keydown={cursor.press_key(event)}>
      for reach, capacity in game.village.capacities key reach {
        if not folding.folded.has(Size(reach)) { <ReachRow reach={reach} capacity={capacity}/> }
      }
    </div>
  </div>
}

view Hours(title: Str, measure: Str, tail: Str, has_switch: Bool = false) {
  <div class="line hours" role="row">
    <div class="corner" role="columnheader"><b>{title}</b><small>{measure}</small></div>
    for hour in 0..game.village.day {
      <div
        class="hour"
        class.now={hour == clock.hour}
        role="columnheader"
        on.click={clock.show(hour)}
      >
        "{words.clock_hour(hour)}"<small>":00"</small>
      </div>
    }
    <small class="tail" role="columnheader">{tail}</small>
    if has_switch { <FoldSwitch/> }
  </div>
}
