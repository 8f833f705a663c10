import ../rules/turns { Farmer }
import ./geometry { Point }

// A field has a plant for each measure of its share, which comes up when that measure arrives.
pub view Field(gate: Size, farmer: Farmer, place: Point, watered: Int) {
  <g class="field farmer-{gate}" transform="translate({place.text()})">
    <rect class="soil" class.wet={watered > 0} x="-44" y="-30" width="88" height="62" rx="9"/>
    for measure in 0..farmer.share {
      <g transform="translate({plant_place(measure, farmer.share).text()})">
        <ellipse class="mound" rx="4.5" ry="2"/>
        <path
          class="plant"
          class.grown={measure < watered}
          d="M0 0Q-9-2-8-10-1-9 0-3 1-12 8-13 9-4 0 0z"
        />
      </g>
    }
    <rect class="plate" x="-42" y="25" width="84" height="20" rx="10"/>
    <text y="39.5">"{farmer.name} {watered}/{farmer.share}"</text>
  </g>
}

fn plant_place(measure: Int, share: Int) -> Point {
  rows = share.ceil_div(5)
  columns = share.ceil_div(rows)
  Point {
    x: (F64(measure % columns) + 0.5) * 80.0 / F64(columns) - 40.0,
    y: (F64(measure / columns) + 0.5) * 46.0 / F64(rows) - 20.0,
  }
}
