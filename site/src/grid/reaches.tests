import test_tabs { BoundingBox, BrowserTab, css, open_tab }
import ../checks/waterworks
import ../testing/playing { dotted, pick, remark }
import ../testing/scenes { Scene, letter }

with test_tabs

test "the reaches start with their capacities and readings" {
  tab = open_tab("/")
  expect tab.texts(css(".capacity")) == ["4", "2", "2", "2"]
  expect tab.texts(css(".share")) == ["10", "4", "4"]
  expect List.filled_by(4, reach => dotted(tab, ".reach-{reach} .cell"))
    == ["........", ".0......", "...2....", "..2....."]
  expect List.filled_by(4, reach => tab.count(css(".reach-{reach} .served i"))) == [3, 1, 2, 1]
}

test "a turn's water shows an hour earlier in each reach above it" {
  tab = open_tab("/")
  pick(tab, "Leila", 10, 13)
  pick(tab, "Amina", 8, 12)
  expect dotted(tab, ".reach-0 .cell") == "23333..."
  expect dotted(tab, ".reach-3 .cell") == "..21111."
}

test "a gauge shows whether it's matched or exceeded" {
  tab = open_tab("/")
  expect tab.texts(css(".cell .met")) == ["0"]
  pick(tab, "Idris", 9, 10)
  pick(tab, "Amina", 8, 12)
  expect tab.texts(css(".cell .met")) == ["2"] and tab.count(css("#reach-2-3 .met")) == 1
  expect tab.texts(css(".cell .exceeded")) == ["0"] and tab.texts(css(".sent")) == ["2"]
}

test "a clash is shown upstream, at the hour when the two waters meet" {
  tab = open_tab("/")
  pick(tab, "Idris", 8, 9)
  pick(tab, "Leila", 10, 11)
  expect tab.texts(css(".clash")) == ["4"]
  expect tab.attribute(css(".clash"), "aria-label") == "Reach C at 8:00"
  expect remark(tab)
    == "Reach C spills at 8:00. It holds 2, but is sent 2 for Idris and 2 for Leila."
}

fn expect_layers(tab: BrowserTab, cell_id: Str, flows: [Int], capacity: Int) {
  var count = 0
  for gate, flow in flows {
    if flow == 0 { continue }
    count += 1
    style = tab.attribute(css("{cell_id} .layers .farmer-{gate}"), "style") else ""
    expect style.starts_with("height: {flow * 100 / capacity}%")
  }

  expect tab.count(css("{cell_id} .layers div")) == count
}

fn expect_cell(tab: BrowserTab, scene: Scene, reach: Size, hour: Int) {
  id = "#reach-{reach}-{hour}"
  (load, capacity) = (scene.load(reach, hour), scene.puzzle.village.capacities[reach])
  gauge = scene.gauge(reach, hour)
  expect_layers(tab, id, scene.flows(reach, hour), capacity)
  expect tab.attribute(css(id), "aria-label") == "Reach {letter(reach)} at {hour + 6}:00"
  expect (tab.count(css("{id}.clash")) == 1) == (load > capacity)
  figures: List<Text> = if load > 0 and load != gauge { ["{load}"] } else { [] }
  expect tab.texts(css("{id} .load, {id} .sent")) == figures
  if gauge is some(flow) {
    expect tab.texts(css("{id} .gauge")) == ["{flow}"]
    expect (tab.count(css("{id} .met")) == 1) == (load == flow)
    expect (tab.count(css("{id} .exceeded")) == 1) == (load > flow)
  }

  expect tab.attribute(css(id), "aria-description")
    == "carries {load} of {capacity}" + (gauge.map(flow => ", gauge read {flow}") else "")
}

test "every reach's cell shows whose water is in it, how much, and whether it spills" {
  set_time_limit(120s)
  scene = Scene(each(scenes.samples))
  (village, land, tab) = (scene.puzzle.village, scene.puzzle.land, scene.open())
  expect tab.count(css(".cell .gauge")) == scene.puzzle.readings.size
  expect tab.texts(css(".capacity")) == village.capacities.map(capacity => "{capacity}")
  for reach in 0..village.capacities.size {
    for hour in 0..village.day { expect_cell(tab, scene, reach, hour) }
    for gate in 0..village.farmers.size {
      hours = waterworks.hours_to_gate(land, reach, gate)
      expect (tab.count(css(".reach-{reach} .served .farmer-{gate}")) == 1) == (hours is not none)
      if hours is some(to_go) {
        expect tab.count(css(".reach-{reach} .early"))
          == waterworks.hours_from_sluice(land, gate) - to_go
      }
    }
  }
}

// Layout is in fractions of a pixel, so an edge may be out by a hair.
fn trimmed(box: BoundingBox) -> BoundingBox {
  BoundingBox { x: box.x + 0.1, y: box.y + 0.1, width: box.width - 0.2, height: box.height - 0.2 }
}

// Each figure is large enough to read, lies wholly in its own cell, and covers no other.
fn expect_clear_figures(tab: BrowserTab, id: Str) {
  room = tab.bounding_box(css(id))
  figures = tab.bounding_boxes(css("{id} .gauge, {id} .sent, {id} .load")).map(trimmed)
  for at, figure in figures {
    expect not figures[..at].any(other => other.overlaps(figure))
    expect room.x <= figure.x and figure.x + figure.width <= room.x + room.width
    expect room.y <= figure.y and figure.y + figure.height <= room.y + room.height
    expect figure.height > 10.0
  }
}

test "a gauge doesn't hide what's sent past it" {
  set_time_limit(120s)
  tab = open_tab("/?canal=village-3")
  pick(tab, "Amina", 12, 12)
  pick(tab, "Omar", 13, 14)
  pick(tab, "Zahra", 10, 11)
  expect tab.texts(css(".tally span")) == ["1 of 9 gauges", "2 spills"]
  for width in [1280, 390] {
    tab.resize(width, 800)
    expect tab.texts(css("#reach-0-4.clash .gauge, #reach-0-4.clash .sent")) == ["2", "15"]
    expect tab.texts(css("#reach-1-5.clash")) == ["12"] and tab.count(css(".clash")) == 2
    expect tab.texts(css("#reach-2-6 .gauge, #reach-2-6 .sent")) == ["2", "3"]
    for id in ["#reach-0-4", "#reach-1-5", "#reach-2-6"] { expect_clear_figures(tab, id) }
  }
}

test "in every size of puzzle and window, each reading and amount is clear of the rest" {
  set_time_limit(120s)
  sample = each(scenes.floods + scenes.samples[3..5])
  scene = Scene(sample)
  (village, tab) = (scene.puzzle.village, scene.open())
  if sample.1 is :flood(_) { expect tab.count(css(".clash .gauge")) > 0 }
  for (width, height) in [
    (1920, 1080), (1280, 800), (1100, 800), (1060, 800), (390, 800), (360, 740),
  ] {
    tab.resize(width, height)
    for reach in 0..village.capacities.size {
      for hour in 0..village.day {
        if scene.load(reach, hour) == 0 and scene.gauge(reach, hour) is none { continue }
        expect_clear_figures(tab, "#reach-{reach}-{hour}")
      }
    }
  }
}
