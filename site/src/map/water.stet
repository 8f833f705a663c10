// The parcels on their way down the canal.
import ../clock
import ../game
import ../hand
import ../rules/parcels { Parcel }
import ./geometry { Curve, Point }

// `lead` is how far ahead of its companions a parcel is drawn, as a part of a reach.
data Traveler { parcel: Parcel, lead: F64 }

live travelers = travelers_at(clock.hour)

fn travelers_at(hour: Int) -> List<Traveler> {
  var found = List<Traveler>()
  for released in 0..=hour {
    convoy = parcels.released_at(game.village, hand.sheet.schedule, released)
    for place, parcel in convoy {
      if hour - released > game.village.farmers[parcel.gate].distance() { continue }
      gap = min(0.22, 0.8 / F64(convoy.size))
      found.push(Traveler { parcel, lead: (F64(convoy.size - 1) / 2.0 - F64(place)) * gap })
    }
  }

  found
}

pub view Parcels(reaches: List<Curve>, ditches: List<Curve>) {
  for traveler in @travelers key traveler.parcel {
    parcel = traveler.parcel
    <g
      class="parcel farmer-{parcel.gate}"
      transform="translate({place_of(traveler, reaches, ditches).text()})"
    >
      <circle r={7.5 + F64(min(parcel.flow, 6))}/>
      <text y="4.2">"{parcel.flow}"</text>
    </g>
  }
}

fn place_of(traveler: Traveler, reaches: [Curve], ditches: [Curve]) -> Point {
  gate = traveler.parcel.gate
  route = game.village.farmers[gate].route
  progress = max(0.0, clock.now - F64(traveler.parcel.released) + traveler.lead)
  leg = progress.floor().to_int_clamped(0, route.size)
  curve = if route.get(leg) is some(reach) { reaches[reach] } else { ditches[gate] }
  curve.at(min(1.0, progress - F64(leg)))
}

pub view Spill(place: Point) {
  <g class="spill" transform="translate({place.text()})">
    <path d="M-34 2q-6-14 10-15 2-16 18-11 14-9 22 4 18 0 14 15 10 12-6 19-2 14-19 8-14 8-21-5-18 0-18-15z"/>
    <circle r="34"/>
  </g>
}
