import test_tabs { css, wait }
import ../testing/playing { cell, pick, row }
import ../testing/scenes { Scene }
import ../testing/windows { Pointer, middle, open_window, press_at, scroll_to }

with test_tabs

test "on a tablet, a tap that's high or low on a ✕ clears that farmer's turn" {
  set_time_limit(120s)
  tab = open_window(:finger, 1280, 800)
  tab.visit("/?canal=valley-7")
  for name in ["Amina", "Idris"] {
    for hour in [10, 11] { tab.tap(cell(name, hour)) }
  }

  for (name, below, kept) in [
    ("Amina", 9.0, "2 × 2h"), ("Amina", 12.0, "2 × 2h"), ("Idris", -9.0, "3 × 2h"),
  ] {
    expect tab.texts(css(".sum span")) == ["3 × 2h", "2 × 2h"]
    (x, y) = middle(tab.bounding_box("Clear {name}'s turn"))
    press_at(tab, :finger, x, y + below)
    expect tab.texts(css(".sum span")) == [kept]
    tab.tap("Undo")
  }
}

test "a tap in a row that has no ✕ doesn't go to the next row's" {
  tab = open_window(:finger, 1280, 800)
  tab.visit("/?canal=valley-7")
  pick(tab, "Idris", 10, 11)
  (x, y) = middle(tab.bounding_box("Clear Idris's turn"))
  press_at(tab, :finger, x, y - 21.0)
  expect row(tab, 1) == "....22........"
}

// Idris has a neighbor on each side. His own turn comes and goes with the presses, and so does his
// ✕.
test "in every size and window, no press along the edges of a row changes another's turn" {
  set_time_limit(120s)
  (name, pointer, width) = each(
    ("valley-4", Pointer.finger, 1280),
    ("valley-4", Pointer.mouse, 1280),
    ("village-2", Pointer.finger, 800),
    ("hamlet-1", Pointer.finger, 360),
    ("spring-2", Pointer.finger, 1280),
  )
  tab = Scene((name, :rush)).open_in(open_window(pointer, width, 800))
  tab.set_reduced_motion(true)
  tab.set_frame_rate(2)
  (line, others) = (".gate.farmer-1", css(".gate:not(.farmer-1) .flowing"))
  scroll_to(tab, css(line), 400.0)
  turns = tab.texts(others)
  for column in ["Clear Amina's turn", cell("Idris", 13)] {
    (x, _) = middle(tab.bounding_box(column))
    for inset in [1.5, 6.0] {
      for is_top in [false, false, true, true] {
        box = tab.bounding_box(css(line))
        press_at(tab, pointer, x, if is_top { box.y + inset } else { box.y + box.height - inset })
        expect tab.texts(others) == turns

        // Stet ignores a press that comes just after one on another control in the same place.
        wait(1s)
      }
    }
  }

  expect tab.texts(css("{line} .flowing")).size == 1 and tab.count(css("#gate-1-7 .flowing")) == 1
}

test "a tap above a half-picked turn doesn't end it, and a key still presses a ✕" {
  tab = open_window(:finger, 360, 800)
  tab.visit("/")
  scroll_to(tab, cell("Idris", 9), 400.0)
  tab.tap(cell("Idris", 9))
  box = tab.bounding_box(cell("Idris", 12))
  press_at(tab, :finger, middle(box).0, box.y - 4.0)
  expect row(tab, 1) == "........"
  tab.tap(cell("Idris", 10))
  expect row(tab, 1) == "...22..."
  tab.tap(cell("Leila", 10))
  tab.press_in("Clear Idris's turn", "enter")
  expect row(tab, 1) == "........"
}
