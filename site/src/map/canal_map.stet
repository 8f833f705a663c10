import ../rules/puzzles { Puzzle }
import ../words
import ./fields { Field }
import ./geometry { Point }
import ./scenery { Countryside, Sky, Sluice }

pub view CanalMap(puzzle: Puzzle) {
  live frame = geometry.frame_of(puzzle.land)
  live curves = puzzle.land.channels.map(geometry.curve_of)
  live ditches = puzzle.land.plots.map(plot => geometry.ditch_to(plot, puzzle.land))
  live sign_places = geometry.sign_places(puzzle.land)

  <svg
    viewBox="{@frame.left} {@frame.top} {@frame.width} {@frame.height}"
    role="img"
    aria-label="Map of the canal"
  >
    <Sky frame={@frame} daytime={0.2}/>
    <Countryside frame={@frame} land={puzzle.land}/>
    for gate, ditch in @ditches key gate { <path class="ditch" d={ditch.path()}/> }
    for reach, curve in @curves key reach {
      <path
        class="bank"
        d={curve.path()}
        stroke-width={bed_width(puzzle.village.capacities[reach]) + 6.0}
      />
    }
    for reach, curve in @curves key reach {
      <path
        class="bed"
        d={curve.path()}
        stroke-width={bed_width(puzzle.village.capacities[reach])}
      />
    }
    <Sluice is_open={false}/>
    for gate, farmer in puzzle.village.farmers key gate {
      <Field gate={gate} farmer={farmer} place={@ditches[gate].to} watered={0}/>
    }
    for reach, place in @sign_places key reach {
      <Sign reach={reach} place={place} load={0} capacity={puzzle.village.capacities[reach]}/>
    }
  </svg>
}

fn bed_width(capacity: Int) -> F64 { 2.0 + 2.4 * F64(capacity) }

view Sign(reach: Size, place: Point, load: Int, capacity: Int) {
  <g class="sign" class.over={load > capacity} transform="translate({place.text()})">
    <rect x="-22" y="-9" width="44" height="18" rx="5"/>
    <text y="4"><tspan>{words.letter(reach)}</tspan>" {load}/{capacity}"</text>
  </g>
}
