// The parcels on their way down the canal.
import ../clock
import ../game
import ../hand
import ../rules/parcels { Lead, Parcel }
import ./geometry { Curve, Point }

data Traveler { parcel: Parcel, lead: Lead }

live travelers = parcels.afloat(hand.preview, clock.hour)
  .map(parcel => Traveler { parcel, lead: parcel.lead(hand.preview) })

pub view Parcels(reaches: List<Curve>, ditches: List<Curve>) {
  for traveler in @travelers key traveler.parcel {
    parcel = traveler.parcel
    <g
      class="parcel farmer-{parcel.gate}"
      transform="translate({place_of(traveler, reaches, ditches).text()})"
    >
      <circle r={7.5 + F64(min(parcel.flow, 6))}/>
      <text y="4.2">"{parcel.flow}"</text>
    </g>
  }
}

fn place_of(traveler: Traveler, reaches: [Curve], ditches: [Curve]) -> Point {
  position = traveler.parcel.position(traveler.lead, game.village, clock.now)
  match position.waterway {
    :reach(reach) => reaches[reach].at(position.part)
    :ditch(gate) => ditches[gate].at(position.part)
  }
}

pub view Spill(place: Point) {
  <g class="spill" transform="translate({place.text()})">
    <path d="M-34 2q-6-14 10-15 2-16 18-11 14-9 22 4 18 0 14 15 10 12-6 19-2 14-19 8-14 8-21-5-18 0-18-15z"/>
    <circle r="34"/>
  </g>
}
