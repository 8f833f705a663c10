import test_tabs { BrowserTab, css, open_tab }
import ./checks/waterworks { hours_from_sluice, hours_to_gate }
import ./map/geometry
import ./rules/lands { Channel }
import ./testing/playing { cell }
import ./testing/scenes { Scene }

with test_tabs

fn expect_traced(tab: BrowserTab, ids: [Text], channels: [Channel]) {
  expect tab.count(css(".bank.traced")) == channels.size
  for channel in channels {
    expect tab.count(css(".bank.traced[d='{geometry.curve_of(channel).path()}']")) == 1
  }

  expect tab.count(css(".cell.traced")) == ids.size
  expect tab.count(css(ids.map(id => "#{id}.traced").join(", "))) == ids.size
}

fn legend(tab: BrowserTab) -> Text { tab.texts(css(".legend")).join("").replace(" and ", ", ") }

test "a gate's water is traced back through each reach, an hour at a time" {
  set_time_limit(120s)
  scene = Scene(("village-2", :guesses(3)))
  (village, land, tab) = (scene.puzzle.village, scene.puzzle.land, scene.open())
  for gate, farmer in village.farmers {
    earliest = hours_from_sluice(land, gate)
    tab.focus(cell(farmer.name, earliest - 1 + 6))
    expect legend(tab).ends_with("so that gate can't open before {earliest + 6}:00.")

    for hour in [earliest, village.day - 1] {
      var ids: List<Text> = ["gate-{gate}-{hour}"], stops = List<Text>()
      for reach in 0..village.capacities.size {
        passing = hour - (hours_to_gate(land, reach, gate) else continue)
        ids.push("reach-{reach}-{passing}")
        stops.push("{scenes.letter(reach)} at {passing + 6}:00")
      }

      tab.focus(cell(farmer.name, hour + 6))
      expect_traced(tab, ids, land.plots[gate].route.map(reach => land.channels[reach]))
      expect legend(tab)
        == "To get to {farmer.name} at {hour + 6}:00, water passes {stops.join(", ")}."
    }
  }
}

test "a reach's water is traced on to each gate that it can get to by dusk" {
  set_time_limit(120s)
  scene = Scene(("village-2", :guesses(3)))
  (village, land, tab) = (scene.puzzle.village, scene.puzzle.land, scene.open())
  for reach in 0..village.capacities.size {
    for hour in [0, 3, village.day - 2, village.day - 1] {
      var ids: List<Text> = ["reach-{reach}-{hour}"], arrivals = List<Text>(), is_early = false
      for gate, farmer in village.farmers {
        arrival = hour + (hours_to_gate(land, reach, gate) else continue)
        is_early = arrival < hours_from_sluice(land, gate)
        if arrival >= village.day { continue }
        ids.push("gate-{gate}-{arrival}")
        arrivals.push("{farmer.name} at {arrival + 6}:00")
      }

      tab.focus(cell("Reach {scenes.letter(reach)}", hour + 6))
      expect_traced(tab, ids, [land.channels[reach]])
      gauge = scene.gauge(reach, hour).map(flow => ", its gauge read {flow}") else ""
      onward = if is_early {
        "No water can be here so early."
      } else if arrivals.is_empty() {
        "Water here would come too late for any gate."
      } else {
        "Water here can go to {arrivals.join(", ")}."
      }

      expect legend(tab).replace(",, ", ", ")
        == "You send {scene.load(reach, hour)} down reach {scenes.letter(reach)} at {hour + 6}:00{gauge}. {onward}"
    }
  }
}

test "the key to the gauges comes back when the keyboard leaves the grid" {
  tab = open_tab("/")
  tab.focus(cell("Amina", 8))
  expect not tab.has_text(css(".legend"), "sent too much")
  tab.press("shift+tab")
  expect tab.is_focused("Hint") and tab.has_text(css(".legend"), "sent too much")
}

test "however the player points at a cell and leaves it, the hint's own trace comes back" {
  set_time_limit(120s)
  tab = open_tab("/")
  for label in ["Hint", "Go on"] { tab.click(label) }
  (hinted, target) = (legend(tab), each(cell("Idris", 12), cell("Reach D", 12)))
  (arrive, leave) = each(("hover", "hover"), ("focus", "tab"), ("tap", "tap"))
  for (how, at) in [(arrive, target), (leave, css("h1"))] {
    match how {
      "hover" => tab.hover(at)
      "focus" => tab.focus(at)
      "tab" => tab.press("shift+tab")
      else => tab.tap(at)
    }

    expect (legend(tab) == hinted) == (at != target)
  }

  expect tab.count(css("#reach-1-1.traced")) == 1
}

test "pointing at a cell traces its water" {
  tab = open_tab("/")
  tab.hover(cell("Reach C", 9))
  expect tab.texts(css(".legend")) == [
    "You send 0 down reach C at 9:00, and its gauge read 2. "
      + "Water here can go to Idris at 10:00 and Leila at 11:00.",
  ]
  expect tab.count(css(".cell.traced")) == 3 and tab.count(css(".bank.traced")) == 1
  expect tab.count(css("#gate-1-4.traced, #gate-2-5.traced")) == 2
  tab.hover(cell("Leila", 12))
  expect tab.is_visible(
    "To get to Leila at 12:00, water passes A at 9:00, C at 10:00 and D at 11:00."
  )
  expect tab.count(css(".cell.traced")) == 4 and tab.count(css(".bank.traced")) == 3
  expect tab.count(css("#reach-0-3.traced, #reach-2-4.traced, #reach-3-5.traced")) == 3
}
