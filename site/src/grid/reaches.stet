// The rows that show what the schedule sends down each reach, against the gauges.
import ../game
import ../hand
import ../rules/villages { Spot }
import ../words
import ./cursor

pub view ReachRow(reach: Size, capacity: Int) {
  <div class="line reach reach-{reach}" role="row">
    <div class="which" role="rowheader">
      <b>{words.letter(reach)}</b>
      <span class="width" style.height="{capacity * 2}px"></span>
      <span class="capacity">"{capacity}"</span>
    </div>
    for hour in 0..game.village.day {
      <ReachCell spot={Spot { reach, hour }} capacity={capacity}/>
    }
    <div class="served" role="gridcell">
      for gate, farmer in game.village.farmers key gate {
        if farmer.route.has(reach) {
          <i class="farmer-{gate}" role="img" aria-label={farmer.name}></i>
        }
      }
    </div>
  </div>
}

view ReachCell(spot: Spot, capacity: Int) {
  live load = game.village.load(hand.sheet.schedule, spot)
  live reading = game.puzzle.reading_at(spot)

  <div
    id={cursor.id_of(:reach(spot))}
    class="cell"
    class.early={spot.hour < game.puzzle.land.first_hour(spot.reach)}
    class.clash={@load > capacity}
    class.traced={hand.traced?.has_spot(game.village, spot) else false}
    role="gridcell"
    aria-label="Reach {words.letter(spot.reach)} at {words.time(spot.hour)}"
    aria-description={describe(@load, capacity, @reading)}
    tabindex={if cursor.place == :reach(spot) { 0 } else { -1 }}
    on.focus={cursor.settle_on(:reach(spot))}
    on.pointermove={hand.point_at(:reach(spot))}
    on.click={hand.inspect(spot)}
  >
    <div class="layers">
      for gate in 0..game.village.farmers.size {
        flow = game.village.flow_to(gate, hand.sheet.schedule, spot)
        if flow > 0 {
          <div class="farmer-{gate}" style.height="{flow * 100 / capacity}%"></div>
        }
      }
    </div>
    if @reading is some(flow) {
      <b class="gauge" class.met={@load == flow} class.exceeded={@load > flow}>"{flow}"</b>
      if @load > 0 and @load != flow { <small class="sent">"{@load}"</small> }
    } else if @load > 0 {
      <span class="load">"{@load}"</span>
    }
  </div>
}

fn describe(load: Int, capacity: Int, reading: Int?) -> Text {
  gauge = if reading is some(flow) { ", gauge read {flow}" } else { "" }
  "carries {load} of {capacity}{gauge}"
}
