// Where things go on the map. The sluice is at the origin.
import ../rules/lands { Channel, Land, Plot, Tile }

const column_width = 58.0
const row_height = 90.0
const sky_height = 140.0
const margin = 72.0
const enough_room = 8.0
const most_overlap = 7.0

pub data Point { x: F64, y: F64 }

// A quadratic Bézier curve.
pub data Curve { from: Point, control: Point, to: Point }

pub data Frame { left: F64, top: F64, width: F64, height: F64 }

// The centers of a reach's sign, and of the dial that shows on its edge when the gauge is read.
pub data Signpost { sign: Point, dial: Point }

data Area { center: Point, width: F64, height: F64 }

pub fn Point.text(self) -> Text { "{@x.to_fixed(1)} {@y.to_fixed(1)}" }

pub fn Point.distance_to(self, other: Point) -> F64 { (other.x - @x).hypot(other.y - @y) }

fn Point.moved(self, right: F64, down: F64) -> Point { Point { x: @x + right, y: @y + down } }

fn Point.toward(self, other: Point, part: F64) -> Point {
  Point { x: @x + (other.x - @x) * part, y: @y + (other.y - @y) * part }
}

pub fn Curve.at(self, part: F64) -> Point {
  @from.toward(@control, part).toward(@control.toward(@to, part), part)
}

// A point off to one side of the curve, or to the other if `distance` is negative.
pub fn Curve.beside(self, part: F64, distance: F64) -> Point {
  point = @at(part)
  scale = distance / @from.distance_to(@to)
  Point { x: point.x + (@to.y - @from.y) * scale, y: point.y - (@to.x - @from.x) * scale }
}

pub fn Curve.degrees(self) -> F64 { (@to.y - @from.y).atan2(@to.x - @from.x).to_degrees() }

pub fn Curve.path(self) -> Text { "M{@from.text()} Q{@control.text()} {@to.text()}" }

// A number below `limit` that looks random, but is always the same for a tile.
pub fn scatter(tile: Tile, limit: Int) -> Int {
  mixed = tile.column * 37 + tile.row * 101 + 500
  mixed * mixed / 7 % limit
}

pub fn center(tile: Tile) -> Point {
  Point { x: F64(tile.column) * column_width, y: F64(tile.row) * row_height }
}

pub fn curve_of(channel: Channel) -> Curve {
  (from, to) = (center(channel.from), center(channel.to))
  straight = Curve { from, control: from.toward(to, 0.5), to }
  bend = if scatter(channel.to, 2) == 0 { 13.0 } else { -13.0 }
  Curve { ..straight, control: straight.beside(0.5, bend) }
}

// The ditch from a gate into its field.
pub fn ditch_to(plot: Plot, land: Land) -> Curve {
  reach = plot.route.last() else panic("a route has at least one reach")
  curve_of(Channel { from: land.channels[reach].to, to: plot.tile })
}

// Fits the canal and its fields, with the sky above, and is never taller than it's wide.
pub fn frame_of(land: Land) -> Frame {
  var left = 0.0, right = 0.0, bottom = 0.0
  for tile in land.channels.map(channel => channel.to) + land.plots.map(plot => plot.tile) {
    point = center(tile)
    (left, right, bottom) = (min(left, point.x), max(right, point.x), max(bottom, point.y))
  }

  height = sky_height + bottom + margin
  width = max(right - left + 2.0 * margin, height)
  Frame { left: (left + right - width) / 2.0, top: -sky_height, width, height }
}

// Signs stand along their banks, and then each dial takes the roomiest side of its sign.
pub fn signposts(land: Land) -> List<Signpost> {
  choices = land.channels.map(channel => sign_choices(curve_of(channel), land))
  signs = set_apart(choices, []) else panic("the survey finds room for the signs on every map")
  scenery = obstacles(land)
  var figures = copy signs, posts = List<Signpost>()
  for sign in signs {
    dial = roomiest(dial_choices(sign.center), figures.filter(other => other != sign), scenery)
    figures.push(dial)
    posts.push(Signpost { sign: sign.center, dial: dial.center })
  }

  posts
}

// Picks one of each reach's choices so that no two touch, going back on any that leaves no room.
fn set_apart(choices: [List<Area>], take placed: List<Area>) -> List<Area>? {
  areas = choices.get(placed.size) else return placed
  for area in areas {
    if room_at(area, placed) < 1.0 { continue }
    if set_apart(choices, copy placed + [area]) is some(all) { return all }
  }

  none
}

// The places along a reach's banks that aren't across another waterway, the roomiest first.
fn sign_choices(curve: Curve, land: Land) -> List<Area> {
  // A sign is wider than it's tall, so it can stand closer to a reach that runs across the map.
  distance = if curve.from.y == curve.to.y { 25.0 } else { 36.0 }
  places = [0.5, 0.35, 0.65, 0.8].flat_map(part => [
    curve.beside(part, distance),
    curve.beside(part, -distance),
  ])
  scenery = obstacles(land, except: curve)
  places
    .map(place => Area { center: place, width: 42.0, height: 18.0 })
    .filter(area => room_at(area, scenery) > -most_overlap)
    .sorted_by(area => -room_at(area, scenery))
}

fn dial_choices(sign: Point) -> List<Area> {
  offsets = [
    (0.0, -17.0), (0.0, 17.0), (-29.0, 0.0), (29.0, 0.0),
    (-14.0, -17.0), (14.0, -17.0), (-14.0, 17.0), (14.0, 17.0),
  ]
  offsets.map(((right, down)) => Area {
    center: sign.moved(right, down),
    width: 18.0,
    height: 18.0,
  })
}

// Keeping off the other figures comes first, since a little of a bank or a field won't be missed.
fn roomiest(choices: [Area], figures: [Area], scenery: [Area]) -> Area {
  best = choices.max_by(choice => {
    room = room_at(choice, figures)
    if room < 0.0 { room - 100.0 } else { min(room, room_at(choice, scenery)) }
  })

  best else panic("there's always a choice")
}

// The fields, and the stretches of the reaches and the ditches where parcels are seen.
fn obstacles(land: Land, except: Curve? = none) -> List<Area> {
  curves = land.channels.map(curve_of) + land.plots.map(plot => ditch_to(plot, land))
  var areas = List<Area>()
  for curve in curves.filter(other => other != except) {
    for part in [0.2, 0.35, 0.5, 0.65, 0.8] {
      areas.push(Area { center: curve.at(part), width: 20.0, height: 20.0 })
    }
  }

  for plot in land.plots {
    areas.push(Area { center: center(plot.tile).moved(0.0, 7.5), width: 88.0, height: 75.0 })
  }

  areas
}

// The gap to the nearest of some areas, which is negative if they overlap.
fn room_at(area: Area, taken: [Area]) -> F64 {
  var room = enough_room
  for other in taken {
    across = (area.center.x - other.center.x).abs() - (area.width + other.width) / 2.0
    down = (area.center.y - other.center.y).abs() - (area.height + other.height) / 2.0
    room = min(room, max(across, down))
  }

  room
}

// The empty tiles that are wholly inside the frame.
pub fn open_country(land: Land, frame: Frame) -> List<Tile> {
  columns = (frame.width / column_width).to_int_clamped(0, 99)
  rows = ((frame.top + frame.height) / row_height).floor().to_int_clamped(0, 99)
  free = lands.lattice(columns, rows).filter(tile => land.is_free(tile))
  middle = frame.left + frame.width / 2.0
  free.filter(tile => (center(tile).x - middle).abs() < (frame.width - margin) / 2.0)
}
