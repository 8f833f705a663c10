const extent = Extent { columns: 4, rows: 5, reaches: 8, plots: 6, longest_route: 4 }

test "no tile is used twice, and the canal branches" (seed: u16) {
  var rng = random.new(seed)
  land = dig(extent, edit rng)
  expect land.channels.size == 8 and land.plots.size == 6
  expect land.free_tiles().size == land.tiles.size - 14
  expect Set.of(land.channels.map(channel => channel.from)).size < 8
}

test "each route runs unbroken from the sluice to its field, and every reach is on one" (
  seed: u16,
) {
  var rng = random.new(seed)
  land = dig(extent, edit rng)
  for plot in land.plots {
    var at = sluice
    for reach in plot.route {
      channel = land.channels[reach]
      expect channel.from == at and channel.to.touches(at) and channel.to.row >= at.row
      at = channel.to
    }

    expect plot.tile.touches(at) and plot.route.size <= 4 and plot.route == plot.route.sorted()
  }

  expect Set.of(land.plots.flat_map(plot => plot.route)).size == 8
}
