import test_tabs { css, open_tab, wait }
import ../testing/playing { cell, map_time, pick, solve }

with test_tabs

test "the map names each reach and each field" {
  tab = open_tab("/")
  expect tab.texts(css(".sign")) == ["A 0/4", "B 0/2", "C 0/2", "D 0/2"]
  expect tab.texts(css(".field")) == ["Amina 0/10", "Idris 0/4", "Leila 0/4"]
  expect tab.count(css(".parcel, .grown, .spill")) == 0
}

test "the map plays a new turn as far as its spill, and stops there" {
  tab = open_tab("/")
  tab.set_frame_rate(10)
  pick(tab, "Idris", 8, 9)
  pick(tab, "Leila", 10, 11)
  wait(4s)
  expect map_time(tab) == "8:00" and tab.texts(css(".sign.over")) == ["C 4/2"]

  // C runs from (-58, 90) to (58, 90), and sags by 6.5.
  expect tab.attribute(css(".spill"), "transform") == "translate(0.0 96.5)"
  tab.type("Hour on the map", "3")
  expect tab.count(css(".spill")) == 0
}

test "a parcel moves down one reach an hour, and then into its field" {
  tab = open_tab("/")
  pick(tab, "Leila", 10, 10)
  tab.type("Hour on the map", "0")
  expect tab.count(css(".parcel")) == 0
  tab.type("Hour on the map", "2")
  expect tab.texts(css(".parcel")) == ["4"]
  expect tab.attribute(css(".parcel"), "transform") == "translate(0.0 96.5)"
  tab.type("Hour on the map", "4")
  expect tab.count(css(".parcel")) == 1 and tab.count(css(".leaf.open.farmer-2")) == 1
  tab.type("Hour on the map", "5")
  expect tab.count(css(".parcel, .leaf.open")) == 0 and tab.count(css(".grown")) == 4
}

test "a click on a reach's cell shows that hour on the map" {
  tab = open_tab("/")
  solve(tab)
  tab.click(cell("Reach C", 9))
  expect tab.texts(css(".sign")) == ["A 4/4", "B 2/2", "C 2/2", "D 2/2"]
  expect tab.texts(css(".dial.met")) == ["2"]
  tab.click(cell("Reach C", 11))
  expect tab.texts(css(".field")) == ["Amina 4/10", "Idris 2/4", "Leila 4/4"]
}

test "solving plays the whole day, which can be run again and paused" {
  tab = open_tab("/")
  tab.set_frame_rate(10)
  solve(tab)
  wait(8s)
  expect tab.texts(css(".field")) == ["Amina 10/10", "Idris 4/4", "Leila 4/4"]
  tab.click("Run the day")
  wait(2s)
  tab.click("Pause")
  wait(2s)
  expect map_time(tab) == "8:00"
}

test "with animations off, the map goes straight to a new turn's spill" {
  tab = open_tab("/")
  tab.set_reduced_motion(true)
  pick(tab, "Idris", 8, 9)
  pick(tab, "Leila", 10, 11)
  expect tab.is_visible("Run the day") and tab.texts(css(".sign.over")) == ["C 4/2"]
}

test "a new turn is played to its own end, past a spill that it has no part in" {
  tab = open_tab("/")
  tab.set_frame_rate(10)
  pick(tab, "Amina", 8, 9)
  pick(tab, "Idris", 11, 12)
  wait(5s)
  expect map_time(tab) == "13:00"
}

test "in a fork, one reach's gauge doesn't cover the other's sign" {
  tab = open_tab("/?canal=hamlet-25")
  tab.type("Hour on the map", "4")
  expect tab.texts(css(".dial")) == ["4", "1"]
  dial = tab.bounding_box(css(".dial", text: "1"))
  expect not dial.overlaps(tab.bounding_box(css(".sign", text: "D 0/2")))
}

test "at the slider's end the day is done, and it's run again from dawn" {
  tab = open_tab("/")
  pick(tab, "Amina", 9, 13)
  tab.type("Hour on the map", "8")
  expect map_time(tab) == "Done" and tab.texts(css(".field.farmer-0")) == ["Amina 10/10"]
  expect tab.count(css(".parcel, .hour.now")) == 0
  tab.type("Hour on the map", "7")
  expect map_time(tab) == "13:00" and tab.texts(css(".field.farmer-0")) == ["Amina 8/10"]
  expect tab.texts(css(".parcel")) == ["2"] and tab.texts(css(".hour.now")) == ["13:00", "13:00"]
  tab.type("Hour on the map", "8")
  tab.click("Run the day")
  expect map_time(tab) == "6:00" and tab.is_visible("Pause")
}
