// The canal as it stands at the clock's hour.
import ../clock
import ../game
import ../hand
import ../rules/villages { Spot }
import ../rules/waters { Water }
import ../words
import ./fields { Field, Gate }
import ./geometry { Curve, Signpost }
import ./scenery { Countryside, Sky, Sluice }
import ./water { Parcels, Spill }

data Reach { key number: Size, curve: Curve, water: Water }

live land = game.puzzle.land
live frame = geometry.frame_of(@land)
live curves = @land.channels.map(geometry.curve_of)
live ditches = @land.plots.map(plot => geometry.ditch_to(plot, @land))
live signposts = geometry.signposts(@land)

live reaches =
  List.filled_by(@curves.size, number => reach_at(Spot { reach: number, hour: clock.hour }))

fn reach_at(spot: Spot) -> Reach {
  Reach {
    number: spot.reach,
    curve: @curves[spot.reach],
    water: waters.at(game.puzzle, hand.preview.schedule, spot),
  }
}

fn width_for(flow: Int) -> F64 { 3.0 + 2.2 * F64(flow) }

pub view CanalMap() {
  <svg
    viewBox="{@frame.left} {@frame.top} {@frame.width} {@frame.height}"
    role="img"
    aria-label="Map of the canal"
  >
    <Sky frame={@frame} daytime={clock.now / F64(game.village.day)}/>
    <Countryside frame={@frame} land={@land}/>
    for reach in @reaches if reach.water.spills { <Spill place={reach.curve.at(0.5)}/> }
    for gate, ditch in @ditches key gate { <Gate gate={gate} ditch={ditch}/> }
    <Canal/>
    <Sluice is_open={@reaches[0].water.load > 0}/>
    for gate, ditch in @ditches key gate { <Field gate={gate} place={ditch.to}/> }
    for reach in @reaches { <Sign reach={reach} post={@signposts[reach.number]}/> }
    <Parcels reaches={@curves} ditches={@ditches}/>
  </svg>
}

// Each layer is drawn for every reach before the next, so that the reaches run into each other.
view Canal() {
  for reach in @reaches {
    <path class="post" d="M{reach.curve.at(0.5).text()} L{@signposts[reach.number].sign.text()}"/>
    <path
      class="bank"
      class.over={reach.water.spills}
      class.traced={hand.traced?.has_reach(game.village, reach.number) else false}
      d={reach.curve.path()}
      stroke-width={width_for(reach.water.capacity) + 6.0}
    />
  }
  for reach in @reaches {
    <path class="bed" d={reach.curve.path()} stroke-width={width_for(reach.water.capacity)}/>
  }
  for reach in @reaches {
    <path
      class="stream"
      class.dry={reach.water.load == 0}
      d={reach.curve.path()}
      stroke-width={width_for(min(reach.water.load, reach.water.capacity))}
    />
  }
}

view Sign(reach: Reach, post: Signpost) {
  <g class="sign" class.over={reach.water.spills} transform="translate({post.sign.text()})">
    <rect x="-21" y="-9" width="42" height="18" rx="5"/>
    <text y="4">
      <tspan>{words.letter(reach.number)}</tspan>" {reach.water.load}/{reach.water.capacity}"
    </text>
  </g>
  if reach.water.gauge is some(gauge) {
    <g class="dial" class.met={gauge.is_matched} transform="translate({post.dial.text()})">
      <circle r="9"/>
      <text y="4">"{gauge.flow}"</text>
    </g>
  }
}
