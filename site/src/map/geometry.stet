// Where things go on the map. The sluice is at the origin.
import ../rules/lands { Channel, Land, Plot, Tile }

const column_width = 58.0
const row_height = 90.0
const sky_height = 140.0
const margin = 72.0
const enough_room = 45.0

pub data Point { x: F64, y: F64 }

// A quadratic Bézier curve.
pub data Curve { from: Point, control: Point, to: Point }

pub data Frame { left: F64, top: F64, width: F64, height: F64 }

// The centers of a reach's sign, and of the dial that shows on its edge when the gauge is read.
pub data Signpost { sign: Point, dial: Point }

pub fn Point.text(self) -> Text { "{@x.to_fixed(1)} {@y.to_fixed(1)}" }

pub fn Point.distance_to(self, other: Point) -> F64 { (other.x - @x).hypot(other.y - @y) }

fn Point.moved(self, right: F64, down: F64) -> Point { Point { x: @x + right, y: @y + down } }

fn Point.toward(self, other: Point, part: F64) -> Point {
  Point { x: @x + (other.x - @x) * part, y: @y + (other.y - @y) * part }
}

pub fn Curve.at(self, part: F64) -> Point {
  @from.toward(@control, part).toward(@control.toward(@to, part), part)
}

// A point off to one side of the curve, or to the other if `distance` is negative.
pub fn Curve.beside(self, part: F64, distance: F64) -> Point {
  point = @at(part)
  scale = distance / @from.distance_to(@to)
  Point { x: point.x + (@to.y - @from.y) * scale, y: point.y - (@to.x - @from.x) * scale }
}

pub fn Curve.degrees(self) -> F64 { (@to.y - @from.y).atan2(@to.x - @from.x).to_degrees() }

pub fn Curve.path(self) -> Text { "M{@from.text()} Q{@control.text()} {@to.text()}" }

// A number below `limit` that looks random, but is always the same for a tile.
pub fn scatter(tile: Tile, limit: Int) -> Int {
  mixed = tile.column * 37 + tile.row * 101 + 500
  mixed * mixed / 7 % limit
}

pub fn center(tile: Tile) -> Point {
  Point { x: F64(tile.column) * column_width, y: F64(tile.row) * row_height }
}

pub fn curve_of(channel: Channel) -> Curve {
  (from, to) = (center(channel.from), center(channel.to))
  straight = Curve { from, control: from.toward(to, 0.5), to }
  bend = if scatter(channel.to, 2) == 0 { 13.0 } else { -13.0 }
  Curve { ..straight, control: straight.beside(0.5, bend) }
}

// The ditch from a gate into its field.
pub fn ditch_to(plot: Plot, land: Land) -> Curve {
  reach = plot.route.last() else panic("a route has at least one reach")
  curve_of(Channel { from: land.channels[reach].to, to: plot.tile })
}

// Fits the canal and its fields, with the sky above, and is never taller than it's wide.
pub fn frame_of(land: Land) -> Frame {
  var left = 0.0, right = 0.0, bottom = 0.0
  for tile in land.channels.map(channel => channel.to) + land.plots.map(plot => plot.tile) {
    point = center(tile)
    (left, right, bottom) = (min(left, point.x), max(right, point.x), max(bottom, point.y))
  }

  height = sky_height + bottom + margin
  width = max(right - left + 2.0 * margin, height)
  Frame { left: (left + right - width) / 2.0, top: -sky_height, width, height }
}

pub fn signposts(land: Land) -> List<Signpost> {
  signs = sign_places(land)
  List.filled_by(signs.size, reach => {
    is_above = signs[reach].y < curve_of(land.channels[reach]).at(0.5).y
    Signpost {
      sign: signs[reach],
      dial: signs[reach].moved(0.0, if is_above { -17.0 } else { 17.0 }),
    }
  })
}

// Where each reach's sign stands: wherever along its banks has the most room.
fn sign_places(land: Land) -> List<Point> {
  var places = List<Point>()
  for curve in land.channels.map(curve_of) {
    var taken = obstacles(land, curve)
    for place in places {
      taken.extend([place.moved(-12.0, 0.0), place.moved(12.0, 0.0)])
    }

    // A sign is wider than it's tall, so it can stand closer to a reach that runs across the map.
    distance = if curve.from.y == curve.to.y { 25.0 } else { 36.0 }
    var best = curve.beside(0.5, distance)
    for part in [0.5, 0.35, 0.65] {
      for place in [curve.beside(part, distance), curve.beside(part, -distance)] {
        if room_at(place, taken) > room_at(best, taken) { best = place }
      }
    }

    places.push(best)
  }

  places
}

// Points along the other reaches and the ditches, and down the sides of the fields.
fn obstacles(land: Land, own: Curve) -> List<Point> {
  curves = land.channels.map(curve_of) + land.plots.map(plot => ditch_to(plot, land))
  var points = List<Point>()
  for curve in curves.filter(other => other != own) {
    for part in [0.2, 0.5, 0.8] { points.push(curve.at(part)) }
  }

  for plot in land.plots {
    for right in [-44.0, 44.0] {
      for down in [-24.0, 6.0, 36.0] { points.push(center(plot.tile).moved(right, down)) }
    }
  }

  points
}

fn room_at(point: Point, taken: [Point]) -> F64 {
  var room = enough_room
  for other in taken { room = min(room, point.distance_to(other)) }
  room
}

// The empty tiles that are wholly inside the frame.
pub fn open_country(land: Land, frame: Frame) -> List<Tile> {
  columns = (frame.width / column_width).to_int_clamped(0, 99)
  rows = ((frame.top + frame.height) / row_height).floor().to_int_clamped(0, 99)
  free = lands.lattice(columns, rows).filter(tile => land.is_free(tile))
  middle = frame.left + frame.width / 2.0
  free.filter(tile => (center(tile).x - middle).abs() < (frame.width - margin) / 2.0)
}
