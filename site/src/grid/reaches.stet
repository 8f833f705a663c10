// The rows that show what the schedule sends down each reach, against the gauges.
import ../game
import ../hand
import ../rules/villages { Spot }
import ../rules/waters { Water }
import ../words
import ./cursor

pub view ReachRow(reach: Size, capacity: Int) {
  <div class="line reach reach-{reach}" role="row">
    <div class="which" role="rowheader">
      <b>{words.letter(reach)}</b>
      <span class="width" style.height="{capacity * 2}px"></span>
      <span class="capacity">"{capacity}"</span>
    </div>
    for hour in 0..game.village.day {
      <ReachCell spot={Spot { reach, hour }}/>
    }
    <div class="served" role="gridcell">
      for gate, farmer in game.village.farmers key gate {
        if farmer.route.has(reach) {
          <i class="farmer-{gate}" role="img" aria-label={farmer.name}></i>
        }
      }
    </div>
  </div>
}

view ReachCell(spot: Spot) {
  live water = waters.at(game.puzzle, hand.preview.schedule, spot)

  <div
    id={cursor.id_of(:reach(spot))}
    class="cell"
    class.early={spot.hour < game.puzzle.land.first_hour(spot.reach)}
    class.clash={@water.spills}
    class.traced={hand.traced?.has_spot(game.village, spot) else false}
    role="gridcell"
    aria-label="Reach {words.letter(spot.reach)} at {words.time(spot.hour)}"
    aria-description={describe(@water)}
    tabindex={if cursor.place == :reach(spot) { 0 } else { -1 }}
    on.focus={cursor.settle_on(:reach(spot))}
    on.pointermove={hand.point_at(:reach(spot))}
    on.click={hand.inspect(spot)}
  >
    <div class="layers">
      for gate in 0..game.village.farmers.size {
        flow = game.village.flow_to(gate, hand.preview.schedule, spot)
        if flow > 0 {
          <div class="farmer-{gate}" style.height="{flow * 100 / @water.capacity}%"></div>
        }
      }
    </div>
    if @water.gauge is some(gauge) {
      <b class="gauge" class.met={gauge.is_matched} class.exceeded={gauge.is_exceeded}>
        "{gauge.flow}"
      </b>
      if @water.load > 0 and not gauge.is_matched { <small class="sent">"{@water.load}"</small> }
    } else if @water.load > 0 {
      <span class="load">"{@water.load}"</span>
    }
  </div>
}

fn describe(water: Water) -> Text {
  reading = if water.gauge is some(gauge) { ", gauge read {gauge.flow}" } else { "" }
  "carries {water.load} of {water.capacity}{reading}"
}
