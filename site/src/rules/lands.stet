// Digs a random canal on a lattice of hexagons. Each joint and each field gets a tile to itself, so
// nothing on the map can overlap.
import random { Rng }
import ./draws

// Tiles in a row are two columns apart, and each row is set off by one column from the last.
pub data Tile { column: Int, row: Int }

pub data Channel { from: Tile, to: Tile }

// A field, and the reaches that lead to its gate.
pub data Plot { tile: Tile, route: List<Size> }

// A reach comes after the one that feeds it.
pub type Land {
  pub readonly tiles: List<Tile>,
  pub readonly channels: List<Channel>,
  pub readonly plots: List<Plot>,
}
  claim not @tiles.has(sluice)
  claim is_tree(@channels)
  claim every plot in @plots {
    runs_from_sluice(plot.route, @channels) and plot.tile.touches(foot_of(plot.route, @channels))
  }

pub data Extent { columns: Int, rows: Int, reaches: Int, plots: Int, longest_route: Int }

pub const sluice = Tile { column: 0, row: 0 }

// The sluice, or the foot of a reach.
pub spec fn is_joint(tile: Tile, channels: [Channel]) -> Bool {
  tile == sluice or any feeder in channels { feeder.to == tile }
}

// Every reach is fed by the sluice or by another, and branches never run together again.
pub spec fn is_tree(channels: [Channel]) -> Bool {
  every reach, channel in channels {
    is_joint(channel.from, channels)
      and channel.to != sluice
      and every other in 0..reach { channels[other].to != channel.to }
  }
}

// A route starts at the sluice, and each of its reaches starts where the one before it ends.
pub spec fn runs_from_sluice(route: [Size], channels: [Channel]) -> Bool {
  route.size > 0
    and (every reach in route { reach < channels.size })
    and channels[route[0]].from == sluice
    and every leg in 1..route.size { channels[route[leg]].from == channels[route[leg - 1]].to }
}

pub spec fn foot_of(route: [Size], channels: [Channel]) -> Tile {
  require runs_from_sluice(route, channels)

  channels[route[route.size - 1]].to
}

pub spec fn has_no_repeats(route: [Size]) -> Bool {
  every later in 0..route.size {
    every earlier in 0..later { route[earlier] != route[later] }
  }
}

// So a reach has just one delay to each gate.
pub proof fn no_reach_is_passed_twice(route: [Size], channels: [Channel]) {
  require is_tree(channels), runs_from_sluice(route, channels)
  claim has_no_repeats(route)

  if route.size > 1 { no_reach_is_passed_twice(route[..route.size - 1], channels) }
}

fn Tile.touches(self, other: Tile) -> Bool {
  claim result
    == if @row == other.row {
      @column == other.column + 2 or @column == other.column - 2
    } else {
      (@row == other.row + 1 or @row == other.row - 1)
        and (@column == other.column + 1 or @column == other.column - 1)
    }

  ((@column - other.column).abs(), (@row - other.row).abs()) is (2, 0) | (1, 1)
}

// The reach that feeds this one, or none for the one that leaves the sluice.
pub fn Land.above(self, reach: Size) -> Size? {
  @channels.find_where(channel => channel.to == @channels[reach].from)
}

pub fn Land.route_to(self, reach: Size) -> List<Size> {
  require reach < @channels.size
  claim runs_from_sluice(result, @channels) and result.last() == reach

  above = @above(reach) else return [reach]
  @route_to(above) + [reach]
}

// The hour in which water that's let go at dawn passes this reach.
pub fn Land.first_hour(self, reach: Size) -> Int { @route_to(reach).size - 1 }

fn Land.branches_below(self, reach: Size) -> Int {
  @channels.count(channel => channel.from == @channels[reach].to)
}

pub fn Land.is_free(self, tile: Tile) -> Bool {
  @channels.all(it => it.to != tile) and @plots.all(it => it.tile != tile)
}

fn Land.free_tiles(self) -> List<Tile> { @tiles.filter(tile => @is_free(tile)) }

pub fn lattice(columns: Int, rows: Int) -> List<Tile> {
  claim every tile in result { tile.row > sluice.row }

  var tiles = List<Tile>()
  for row in 1..=rows {
    for column in -columns..=columns {
      if (column + row) % 2 == 0 { tiles.push(Tile { column, row }) }
    }
  }

  tiles
}

// Every reach that could be dug next. Water doesn't run uphill, and only one reach leaves the
// sluice.
fn Land.openings(self, longest_route: Int) -> List<Channel> {
  claim every opening in result {
    is_joint(opening.from, @channels) and @tiles.has(opening.to) and @is_free(opening.to)
  }

  var joints: List<Tile> = if @channels.is_empty() { [sluice] } else { [] }
  for reach, channel in @channels {
    if @route_to(reach).size < longest_route { joints.push(channel.to) }
  }

  // A joint in the crook of the canal would leave no room for the signs.
  free = @free_tiles().filter(tile => @channels.count(it => it.to.touches(tile)) <= 2)
  channels_between(joints, free)
}

fn channels_between(joints: [Tile], free: [Tile]) -> List<Channel> {
  claim every channel in result { joints.has(channel.from) and free.has(channel.to) }

  var found = List<Channel>()
  for from in joints {
    for to in free {
      if to.touches(from) and to.row >= from.row { found.push(Channel { from, to }) }
    }
  }

  found
}

fn dig_canal(extent: Extent, edit rng: Rng) -> Land? {
  claim if result is some(canal) { canal.plots.is_empty() }

  var land = Land { tiles: lattice(extent.columns, extent.rows), channels: [], plots: [] }
  for _ in 0..extent.reaches {
    land.channels.push(try draws.one_of(land.openings(extent.longest_route), edit rng))
  }

  reaches = List.filled_by(extent.reaches, reach => reach)
  if reaches.all(reach => land.branches_below(reach) < 2) { return none }
  spec as_dug = reaches
  in_order = reaches.sorted_by(reach => (land.route_to(reach).size, land.channels[reach].to.column))
  channels = in_order.map(reach => land.channels[reach])
  proof permutation_map(in_order, as_dug, reach => land.channels[reach])
  prove as_dug.map(reach => land.channels[reach]) == land.channels
  proof order_keeps_a_tree(land.channels, channels)
  Land { tiles: land.tiles, channels, plots: [] }
}

proof fn order_keeps_a_tree(dug: [Channel], ordered: [Channel]) {
  require is_tree(dug), is_permutation(ordered, dug)
  claim is_tree(ordered)
}

// Every branch ends at a gate. No two gates share a joint, since no gauge could tell them apart.
fn add_plots(take land: Land, count: Int, edit rng: Rng) -> Land? {
  reaches = List.filled_by(land.channels.size, reach => reach)
  ends = reaches.filter(reach => land.branches_below(reach) == 0)
  if ends.size > count { return none }
  along_the_way = rng.sample(reaches.filter(reach => not ends.has(reach)), count - ends.size)
  for reach in (ends + along_the_way).sorted() {
    joint = land.channels[reach].to
    beside = land.free_tiles().filter(it => it.touches(joint) and it.row >= joint.row)
    tile = try draws.one_of(beside, edit rng)
    land.plots.push(Plot { tile, route: land.route_to(reach) })
  }

  land
}

// Starts again whenever the canal boxes itself in.
pub fn dig(extent: Extent, edit rng: Rng) -> Land {
  loop {
    canal = dig_canal(extent, edit rng) else continue
    if add_plots(canal, extent.plots, edit rng) is some(land) { return land }
  }
}
