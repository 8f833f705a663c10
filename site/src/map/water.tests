// Reads the whole map back at each hour, and compares it with the model.
import test_tabs { BrowserTab, css }
import ../checks/waterworks
import ../rules/lands { Tile }
import ../testing/scenes { Scene, letter }
import ./geometry

with test_tabs

fn center(tile: Tile) -> Point {
  Point { x: F64(tile.column) * 58.0, y: F64(tile.row) * 90.0 }
}

fn place_drawn(tab: BrowserTab, target: Str) -> Point {
  transform = tab.attribute(css(target), "transform") else panic("{target} has no place")
  numbers = transform
    .replace("translate(", "")
    .replace(")", "")
    .split(' ')
    .list()
    .map(word => word.to_float() else panic("{transform} isn't a place"))
  Point { x: numbers[0], y: numbers[1] }
}

fn Curve.distance_to(self, point: Point) -> F64 {
  var least = 1000.0
  for step in 0..=200 {
    least = min(least, @at(F64(step) / 200.0).distance_to(point))
  }

  least
}

fn reach_curves(scene: Scene) -> List<Curve> { scene.puzzle.land.channels.map(geometry.curve_of) }

fn ditch_curves(scene: Scene) -> List<Curve> {
  scene.puzzle.land.plots.map(plot => geometry.ditch_to(plot, scene.puzzle.land))
}

// Whether a path with these classes is drawn along a curve.
fn is_drawn(tab: BrowserTab, classes: Str, curve: Curve) -> Bool {
  tab.count(css("{classes}[d='{curve.path()}']")) == 1
}

// How many measures an hour a path is drawn wide enough for.
fn measures_wide(tab: BrowserTab, classes: Str, curve: Curve) -> Int? {
  width = try tab.attribute(css("{classes}[d='{curve.path()}']"), "stroke-width")
  (((try width.to_float()) - 3.0) / 2.2).round().to_int()
}

fn expect_layout(tab: BrowserTab, scene: Scene) {
  land = scene.puzzle.land
  for reach, curve in reach_curves(scene) {
    channel = land.channels[reach]
    expect curve.from == center(channel.from) and curve.to == center(channel.to)
    expect measures_wide(tab, ".bed", curve) == scene.puzzle.village.capacities[reach]
    sign = geometry.signposts(land)[reach].sign
    expect curve.distance_to(sign) < 37.0
    expect tab.texts(css(".sign[transform='translate({sign.text()})'] tspan")) == [letter(reach)]
  }

  for gate, ditch in ditch_curves(scene) {
    plot = land.plots[gate]
    expect ditch.from == center(land.channels[plot.route[plot.route.size - 1]].to)
    expect ditch.to == center(plot.tile) == place_drawn(tab, ".field.farmer-{gate}")
    expect is_drawn(tab, ".ditch", ditch)
    expect tab.count(css("[transform^='translate({ditch.at(0.2).text()})'] .leaf.farmer-{gate}"))
      == 1
  }
}

fn expect_reaches(tab: BrowserTab, scene: Scene, hour: Int) {
  var signs = List<Text>(), dials = List<Text>(), met = List<Text>(), spilling = List<Text>()
  for reach, curve in reach_curves(scene) {
    (load, spills) = (scene.load(reach, hour), scene.spills(reach, hour))
    capacity = scene.puzzle.village.capacities[reach]
    sign = "{letter(reach)} {load}/{capacity}"
    signs.push(sign)
    if spills { spilling.push(sign) }
    if scene.gauge(reach, hour) is some(flow) {
      dial = geometry.signposts(scene.puzzle.land)[reach].dial
      expect tab.texts(css(".dial[transform='translate({dial.text()})']")) == ["{flow}"]
      dials.push("{flow}")
      if flow == load { met.push("{flow}") }
    }

    expect measures_wide(tab, ".stream", curve) == min(load, capacity)
    expect is_drawn(tab, ".stream.dry", curve) == (load == 0)
    expect is_drawn(tab, ".bank.over", curve) == spills
    expect (tab.count(css(".spill[transform='translate({curve.at(0.5).text()})']")) == 1) == spills
  }

  expect tab.texts(css(".sign")) == signs and tab.texts(css(".sign.over")) == spilling
  expect tab.count(css(".spill")) == spilling.size
  expect tab.texts(css(".dial")) == dials and tab.texts(css(".dial.met")) == met
}

fn expect_gates(tab: BrowserTab, scene: Scene, hour: Int) {
  var released = 0
  for gate, ditch in ditch_curves(scene) {
    (farmer, turn) = (scene.puzzle.village.farmers[gate], scene.schedule[gate])
    released += waterworks.taken(turn, hour + waterworks.hours_from_sluice(scene.puzzle.land, gate))
    is_open = waterworks.taken(turn, hour) > 0
    expect (tab.count(css(".leaf.open.farmer-{gate}")) == 1) == is_open
    expect is_drawn(tab, ".ditch.open", ditch) == is_open

    watered = List.filled_by(hour, earlier => waterworks.taken(turn, earlier)).sum()
    expect tab.texts(css(".field.farmer-{gate}")) == ["{farmer.name} {watered}/{farmer.share}"]
    expect tab.count(css(".field.farmer-{gate} .grown")) == watered
  }

  // The sluice is open just when it's letting someone's water go.
  expect (tab.count(css(".board.open")) == 1) == (released > 0)
}

// Finds each parcel by where it's drawn. The ditches are numbered on from the reaches.
fn expect_parcels(tab: BrowserTab, scene: Scene, hour: Int) {
  curves = reach_curves(scene) + ditch_curves(scene)
  var drawn = List<Text>(), places = List<Point>()
  for from_end in 1..=tab.count(css(".parcel")) {
    target = ".parcel:nth-last-child({from_end})"
    place = place_drawn(tab, target)
    expect places.all(other => other.distance_to(place) > 8.0)
    places.push(place)
    for number, curve in curves {
      if curve.distance_to(place) > 1.0 { continue }
      owner = tab.attribute(css(target), "class") else ""
      drawn.push("{tab.texts(css(target))[0]} in {number} as {owner}")
    }
  }

  var due = List<Text>()
  reaches = scene.puzzle.land.channels.size
  for gate, turn in scene.schedule {
    for reach in 0..reaches {
      flow = waterworks.carried(scene.puzzle.land, gate, turn, reach, hour)
      if flow > 0 { due.push("{flow} in {reach} as parcel farmer-{gate}") }
    }

    flow = waterworks.taken(turn, hour)
    if flow > 0 {
      due.push("{flow} in {reaches + gate} as parcel farmer-{gate}")
    }
  }

  expect drawn.sorted() == due.sorted() and places.size == due.size
}

test "at each hour, the map has every parcel, spill, gate and figure where the model does" {
  set_time_limit(120s)
  scene = Scene(each(scenes.samples))
  tab = scene.open()
  expect_layout(tab, scene)
  for hour in 0..=scene.puzzle.village.day {
    tab.type("Hour on the map", "{hour}")
    expect_reaches(tab, scene, hour)
    expect_gates(tab, scene, hour)
    expect_parcels(tab, scene, hour)
  }
}
