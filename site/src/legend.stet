// Puts the cell under the pointer into words, and otherwise explains the grid's symbols.
import ./game
import ./hand
import ./narration
import ./rules/sheets { Cell }
import ./rules/villages { Spot }
import ./rules/waters
import ./words { letter, listed, time }

pub view Legend() {
  <div class="legend">
    match hand.traced {
      some(:gate(cell)) => <p>{upstream(cell)}</p>
      some(:reach(spot)) => <p>"{contents(spot)} {downstream(spot)}"</p>
      none => {
        if not game.puzzle.readings.is_empty() {
          <span><b class="gauge">"3"</b>"a gauge reading"</span>
          <span><b class="gauge met">"3"</b>"matched"</span>
          <span><b class="gauge exceeded">"3"</b>"sent too much"</span>
        }
        <span>"Point at any cell to trace its water."</span>
      }
    }
  </div>
}

fn upstream(cell: Cell) -> Text {
  farmer = game.village.farmers[cell.gate]
  release = cell.hour - farmer.distance()
  if release < 0 { return narration.too_early(farmer) }
  stops =
    List.filled_by(farmer.route.size, leg => "{letter(farmer.route[leg])} at {time(release + leg)}")
  "To get to {farmer.name} at {time(cell.hour)}, water passes {listed(stops, "and")}."
}

fn contents(spot: Spot) -> Text {
  water = waters.at(game.puzzle, hand.preview.schedule, spot)
  reading = if water.gauge is some(gauge) { ", and its gauge read {gauge.flow}" } else { "" }
  "You send {water.load} down reach {letter(spot.reach)} at {time(spot.hour)}{reading}."
}

fn downstream(spot: Spot) -> Text {
  if spot.hour < game.puzzle.land.first_hour(spot.reach) { return "No water can be here so early." }
  arrivals = game.village.farmers.filter_map(farmer => {
    hour = spot.hour + (try farmer.delay_from(spot.reach))
    if hour < game.village.day { some("{farmer.name} at {time(hour)}") } else { none }
  })

  if arrivals.is_empty() { return "Water here would come too late for any gate." }
  "Water here can go to {listed(arrivals, "and")}."
}
