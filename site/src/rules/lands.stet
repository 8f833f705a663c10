// Digs a random canal on a lattice of hexagons. Each joint and each field gets a tile to itself, so
// nothing on the map can overlap.
import random { Rng }

// Tiles in a row are two columns apart, and each row is set off by one column from the last.
pub data Tile { column: Int, row: Int }

pub data Channel { from: Tile, to: Tile }

// A field, and the reaches that lead to its gate.
pub data Plot { tile: Tile, route: List<Size> }

// A reach comes after the one that feeds it.
pub data Land { tiles: List<Tile>, channels: List<Channel>, plots: List<Plot> }

pub data Extent { columns: Int, rows: Int, reaches: Int, plots: Int, longest_route: Int }

pub const sluice = Tile { column: 0, row: 0 }

fn Tile.touches(self, other: Tile) -> Bool {
  ((@column - other.column).abs(), (@row - other.row).abs()) is (2, 0) | (1, 1)
}

// The reach that feeds this one, or none for the one that leaves the sluice.
pub fn Land.above(self, reach: Size) -> Size? {
  @channels.find_where(channel => channel.to == @channels[reach].from)
}

pub fn Land.route_to(self, reach: Size) -> List<Size> {
  above = @above(reach) else return [reach]
  @route_to(above) + [reach]
}

// The hour in which water that's let go at dawn passes this reach.
pub fn Land.first_hour(self, reach: Size) -> Int { @route_to(reach).size - 1 }

fn Land.branches_below(self, reach: Size) -> Int {
  @channels.count(channel => channel.from == @channels[reach].to)
}

pub fn Land.free_tiles(self) -> List<Tile> {
  @tiles.filter(tile => @channels.all(it => it.to != tile) and @plots.all(it => it.tile != tile))
}

pub fn lattice(columns: Int, rows: Int) -> List<Tile> {
  var tiles = List<Tile>()
  for row in 1..=rows {
    for column in -columns..=columns {
      if (column + row) % 2 == 0 { tiles.push(Tile { column, row }) }
    }
  }

  tiles
}

// Every reach that could be dug next. Water doesn't run uphill, and only one reach leaves the
// sluice.
fn Land.openings(self, longest_route: Int) -> List<Channel> {
  var joints: List<Tile> = if @channels.is_empty() { [sluice] } else { [] }
  for reach, channel in @channels {
    if @route_to(reach).size < longest_route { joints.push(channel.to) }
  }

  // A joint in the crook of the canal would leave no room for the signs.
  free = @free_tiles().filter(tile => @channels.count(it => it.to.touches(tile)) <= 2)
  joints.flat_map(from => {
    free.filter(to => to.touches(from) and to.row >= from.row).map(to => Channel { from, to })
  })
}

fn dig_canal(extent: Extent, edit rng: Rng) -> Land? {
  var land = Land { tiles: lattice(extent.columns, extent.rows), channels: [], plots: [] }
  for _ in 0..extent.reaches {
    land.channels.push(try rng.choice(land.openings(extent.longest_route)))
  }

  reaches = List.filled_by(extent.reaches, reach => reach)
  if reaches.all(reach => land.branches_below(reach) < 2) { return none }
  in_order = reaches.sorted_by(reach => (land.route_to(reach).size, land.channels[reach].to.column))
  Land { ..land, channels: in_order.map(reach => land.channels[reach]) }
}

// Every branch ends at a gate. No two gates share a joint, since no gauge could tell them apart.
fn add_plots(take land: Land, count: Int, edit rng: Rng) -> Land? {
  reaches = List.filled_by(land.channels.size, reach => reach)
  ends = reaches.filter(reach => land.branches_below(reach) == 0)
  if ends.size > count { return none }
  along_the_way = rng.sample(reaches.filter(reach => not ends.has(reach)), count - ends.size)
  for reach in (ends + along_the_way).sorted() {
    joint = land.channels[reach].to
    tile = try rng.choice(land.free_tiles().filter(it => it.touches(joint) and it.row >= joint.row))
    land.plots.push(Plot { tile, route: land.route_to(reach) })
  }

  land
}

// Starts again whenever the canal boxes itself in.
pub fn dig(extent: Extent, edit rng: Rng) -> Land {
  loop {
    canal = dig_canal(extent, edit rng) else continue
    if add_plots(canal, extent.plots, edit rng) is some(land) { return land }
  }
}
