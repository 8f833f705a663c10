import ../clock
import ../game
import ../hand
import ../rules/parcels
import ./geometry { Curve, Point }

pub view Gate(gate: Size, ditch: Curve) {
  live is_open = hand.preview.schedule[gate]?.covers(clock.hour) else false

  <path class="ditch" class.open={@is_open} d={ditch.path()}/>
  <g transform="translate({ditch.at(0.2).text()}) rotate({ditch.degrees()})">
    <rect
      class="leaf farmer-{gate}"
      class.open={@is_open}
      x="-3"
      y="-9"
      width="6"
      height="18"
      rx="2"
    />
  </g>
}

// A field has a plant for each measure of its share, which comes up when that measure arrives.
pub view Field(gate: Size, place: Point) {
  farmer = game.village.farmers[gate]
  watered = hand.preview.schedule[gate].map(turn => parcels.delivered(turn, clock.hour)) else 0

  <g class="field farmer-{gate}" transform="translate({place.text()})">
    <rect class="soil" class.wet={watered > 0} x="-44" y="-30" width="88" height="62" rx="9"/>
    for measure in 0..farmer.share {
      <g transform="translate({plant_place(measure, farmer.share).text()})">
        <ellipse class="mound" rx="4.5" ry="2"/>
        <path
          class="plant"
          class.grown={measure < watered}
          d="M0 0Q-9-2-8-10-1-9 0-3 1-12 8-13 9-4 0 0z"
        />
      </g>
    }
    <rect class="plate" x="-42" y="25" width="84" height="20" rx="10"/>
    <text y="39.5">"{farmer.name} {watered}/{farmer.share}"</text>
  </g>
}

fn plant_place(measure: Int, share: Int) -> Point {
  rows = share.ceil_div(5)
  columns = share.ceil_div(rows)
  Point {
    x: (F64(measure % columns) + 0.5) * 80.0 / F64(columns) - 40.0,
    y: (F64(measure / columns) + 0.5) * 46.0 / F64(rows) - 20.0,
  }
}
