// Gates and reaches share one set of hours, so a turn's water shows as a staircase across them.
import ../game
import ../hand
import ../words
import ./gates { GateRow }

pub view Grid() {
  <div
    class="hours-grid"
    class.crowded={game.village.farmers.size > 4}
    role="grid"
    aria-label="Schedule"
    style.--hours={game.village.day}
  >
    <Hours title="Gate" measure="share"/>
    for gate, farmer in game.village.farmers key gate {
      <GateRow gate={gate} farmer={farmer} turn={hand.sheet.schedule[gate]}/>
    }
  </div>
}

view Hours(title: Str, measure: Str) {
  <div class="line hours" role="row">
    <div class="corner" role="columnheader"><b>{title}</b><small>{measure}</small></div>
    for hour in 0..game.village.day {
      <div class="hour" role="columnheader">"{words.clock_hour(hour)}"<small>":00"</small></div>
    }
  </div>
}
