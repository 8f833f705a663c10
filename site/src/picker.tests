import test_tabs { BrowserTab, css, open_tab }
import ./testing/playing { cell, map_time, solve, title, tool }
import ./testing/saves { store, ticks_for, ticks_up_to }
import ./testing/windows { Pointer, open_window }

with test_tabs

// Each size and its count is whole, in its own button and in the window.
fn expect_sizes_fit(tab: BrowserTab, width: Int, solved: Int) {
  expect not tab.overflows_horizontally(css("html"))
  expect not tab.overflows_horizontally(css("header button, header .badge"))
  expect tab.texts(css("header .badge")) == List.filled(4, "{solved}")
  buttons = tab.bounding_boxes(css("header button"))
  for at, button in buttons {
    expect button.x >= 0.0 and button.x + button.width <= F64(width)
    expect not buttons[..at].any(other => other.overlaps(button))
  }

  for at, badge in tab.bounding_boxes(css("header .badge")) {
    expect buttons[at].y <= badge.y and badge.y + badge.height <= buttons[at].y + buttons[at].height
  }
}

test "on a phone, the sizes fit once a puzzle of each is solved" {
  tab = open_window(:finger, 390, 800)
  store(tab, ticks_up_to(1))
  tab.visit("/?canal=valley-8")
  expect_sizes_fit(tab, 390, 1)
}

// A scroll bar takes 15 pixels of the narrowest window. The header's layout changes above 640.
test "however many are solved, the page fits every width, and shows each size and its count" {
  set_time_limit(120s)
  (tab, solved) =
    (open_window(each(Pointer.finger, Pointer.mouse), 360, 800), each(1, 10, 100, 1000, 9999))
  store(tab, ticks_up_to(solved))
  tab.visit("/?canal=valley-{if solved == 9999 { 9999 } else { 8 }}")
  for width in [345, 360, 390, 480, 640, 641, 800, 993, 1216] {
    tab.resize(width, 800)
    expect_sizes_fit(tab, width, solved)
  }
}

test "a size's button opens its first unsolved puzzle afresh, unless that size is already open" {
  set_time_limit(120s)
  tab = open_tab("/")
  store(tab, ticks_for(["valley-1", "valley-2", "valley-4"]))
  tab.visit("/?canal=valley-300")
  for target in ["Shut", cell("Amina", 12), cell("Reach A", 12), "Valley"] { tab.click(target) }
  expect tab.address() == "/?canal=valley-300" and tool(tab) == "Shut" and map_time(tab) == "12:00"
  tab.click("Spring")
  expect tab.address() == "/?canal=spring-1" and tool(tab) == "Water" and map_time(tab) == "6:00"
  tab.click("Valley")
  expect tab.address() == "/?canal=valley-3" and title(tab) == "No. 3"
  tab.visit("/?canal=valley-300")
  expect tab.count(css("#gate-0-6 .mark-shut")) == 1 and tab.count(css(".mark")) == 1
}

test "the last puzzle has no next, and Next canal goes round to the first" {
  tab = open_tab("/")
  tab.set_reduced_motion(true)
  store(tab, ticks_for(["spring-1"]))
  tab.visit("/?canal=spring-9999")
  expect title(tab) == "No. 9999" and tab.is_disabled("Next puzzle")
  while not tab.is_visible("Next canal") { tab.click(css(".next")) }
  expect tab.texts(css("[aria-label='Spring'] .badge")) == ["2"]
  tab.click("Next canal")
  expect title(tab) == "No. 1 ✓" and tab.address() == "/?canal=spring-1"
}

test "a puzzle that's solved twice counts once, and stays solved" {
  tab = open_tab("/")
  solve(tab)
  solve(tab)
  expect tab.texts(css(".badge")) == ["1"]
  tab.click("Next canal")
  expect title(tab) == "No. 2"
  tab.click("Previous puzzle")
  tab.click("Clear Idris's turn")
  expect title(tab) == "No. 1 ✓" and not tab.is_visible("Next canal")
}
