// The parts of the map that are only there to be looked at.
import ../rules/lands { Land, Tile }
import ./geometry { Frame }

// `daytime` runs from 0 at dawn to 1 at dusk.
pub view Sky(frame: Frame, daytime: F64) {
  live sun_height = 4.0 * daytime * (1.0 - daytime)

  <rect class="sky" x={frame.left} y={frame.top} width={frame.width} height="120"/>
  <rect
    class="twilight"
    x={frame.left}
    y={frame.top}
    width={frame.width}
    height="120"
    opacity={(1.0 - @sun_height) * (1.0 - @sun_height)}
  />
  <g transform="translate({frame.left + 30.0 + (frame.width - 60.0) * daytime} {-84.0 - 36.0 * @sun_height})">
    <circle class="halo" r="22"/>
    <circle class="sun" r="13"/>
  </g>
}

pub view Countryside(frame: Frame, land: Land) {
  <path
    class="far-hills"
    d="M-560 -30V-66l70-14 60 18 70-16 60 14 50-12 44 10 56-24 38 14 52-28 36 16 44-20 50 30 40-14 58 26 52-12 60 16 70-18 80 16 60-12 70 14V-30z"
  />
  <path
    class="near-hills"
    d="M-560 -20V-48l110-10 90 12 100-14 70 12 70-20 56 12 50-16 62 18 58-12 80 20 74-12 100 12 90-12 110 10V-20z"
  />
  <path class="ground" d="M-560 -30q140-14 280-2t280-6 280 4 280-2V{frame.height}H-560z"/>
  for tile in geometry.open_country(land, frame) key (tile.column, tile.row) {
    <Landmark tile={tile}/>
  }
}

pub view Sluice(is_open: Bool) {
  <path class="lake" d="M-30 -4C-70 -6-92 -22-70 -36S-20 -44 8 -47 86 -40 78 -22 50 -5 30 -4z"/>
  <path class="ripple" d="M-52 -28q6-4 12 0t12 0M22 -33q6-4 12 0t12 0"/>
  <rect class="wall" x="-42" y="-9" width="84" height="15" rx="4"/>
  <rect class="spout" x="-12" y="-9" width="24" height="16"/>
  <rect class="board" class.open={is_open} x="-12" y="-11" width="24" height="18" rx="2"/>
  <path class="posts" d="M-14 7V-28H14V7"/>
}

view Landmark(tile: Tile) {
  <g transform="translate({geometry.center(tile).text()}) translate({geometry.scatter(tile, 17) - 8} {geometry.scatter(tile, 13)})">
    match geometry.scatter(tile, 5) {
      0 => <House/>
      1 => <Palm/>
      2 => {
        <g transform="translate(-12 -4) scale(-0.8 0.8)"><Palm/></g>
        <g transform="translate(8 4)"><Palm/></g>
      }
      3 => <path class="rocks" d="M-16 8l4-11 10-3 7 7 1 7zM9 9l3-6 7 1 2 5z"/>
      else => <path class="dune" d="M-26 0q14-10 28 0M-6 12q14-10 30 0"/>
    }
  </g>
}

view Palm() {
  <ellipse class="shade" cy="14" rx="14" ry="3.5"/>
  <path class="trunk" d="M0 14q-2-15 3-28"/>
  <path
    class="fronds"
    d="M3-14q-13-8-22 5 11-5 22-5q-7-15-19-11 11 3 19 11q3-16 16-14-9 5-16 14q15-8 22 5-11-5-22-5q11 3 11 16-4-10-11-16q-11 3-12 15 5-9 12-15z"
  />
}

view House() {
  <ellipse class="shade" cy="13" rx="25" ry="4"/>
  <path class="adobe" d="M-19 13V-14h4v3h4v-3h4v3h4v-3h4V-3H19V13z"/>
  <path class="door" d="M-13 13V5a4 4 0 0 1 8 0v8zM7 2h5v5H7zM-11-7h4v4h-4z"/>
}
