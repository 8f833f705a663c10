// Tests of the page as a whole, and above all that it fits the window.
import test_tabs { BrowserTab, css, open_tab }
import ./testing/playing { amounts, cell, open_list, pick, reach_rows, remark }
import ./testing/saves { store, ticks_up_to }
import ./testing/scenes { Scene }
import ./testing/windows { Pointer, open_window, press }

with test_tabs

test "README.md's example solves Spring 1, for the reasons that it gives" {
  tab = open_tab("/?canal=spring-1")
  pick(tab, "Amina", 9, 13)
  expect tab.texts(css(".sum span")) == ["2 × 5h"]
  pick(tab, "Leila", 9, 10)
  pick(tab, "Idris", 9, 10)
  expect remark(tab).starts_with("Reach A spills")
  pick(tab, "Idris", 10, 11)
  expect remark(tab)
    == "Every field has its share, and every gauge agrees. The schedule is rebuilt!"
}

test "the largest canal fits a phone" {
  tab = open_window(:mouse, 360, 740)
  tab.visit("/?canal=valley-1")
  expect not tab.overflows_horizontally(css("html"))
}

// The page's top is in the window too, so nothing has scrolled.
fn expect_on_laptop(tab: BrowserTab, selector: Str) {
  for box in tab.bounding_boxes(css("header, {selector}")) {
    expect box.y >= 0.0 and box.y + box.height <= 800.0
  }
}

test "a Valley's first row, last row and tracing sentence fit a laptop" {
  tab = open_window(:mouse, 1280, 800)
  tab.visit("/?canal=valley-7")
  tab.hover(cell("Tariq", 13))
  expect tab.texts(css(".legend p")) == [
    "To get to Tariq at 13:00, water passes A at 8:00, C at 9:00, E at 10:00, G at 11:00 and J at 12:00.",
  ]
  expect_on_laptop(tab, ".gate.farmer-0, .reach-9, .legend p")
}

// Every puzzle of a size has the same rows, so only the words around them can differ. A flood has
// the longest remark about a spill, and reach A the longest sentences. A scroll bar takes 15
// pixels.
test "in every size of puzzle, the grid and each tracing sentence fit a laptop" {
  set_time_limit(120s)
  scene = Scene(each(scenes.floods))
  (village, tab) = (scene.puzzle.village, scene.open_in(open_window(each(Pointer.all), 1265, 800)))
  expect_on_laptop(tab, ".line, .legend span")
  for hour in 0..village.day {
    tab.hover(css("#reach-0-{hour}"))
    expect_on_laptop(tab, ".line, .legend p")
  }

  tab.hover(css("#gate-{village.farmers.size - 1}-{village.day - 1}"))
  expect_on_laptop(tab, ".line, .legend p")
}

// So what fits with nothing solved always does. This is the widest that the header gets.
test "with every puzzle solved, the desk is where it is with none" {
  set_time_limit(120s)
  tab = open_window(each(Pointer.all), 1265, 800)
  tab.visit("/?canal={each("village", "valley")}-9999")
  desk = tab.bounding_box(css(".desk"))
  store(tab, ticks_up_to(9999))
  expect tab.texts(css("header .badge")) == List.filled(4, "9999")
  expect tab.bounding_box(css(".desk")) == desk
}

// Each count and amount is in the window and clear of the cells, the turn's size and the rest, and
// the list is clear of the whole desk.
fn expect_clear_notes(tab: BrowserTab) {
  (desk, list) = (tab.bounding_box(css(".desk")), tab.bounding_box(css(".turn-list")))
  expect not list.overlaps(desk) and not tab.overflows_horizontally(css("html"))
  boxes = tab.bounding_boxes(css(".count, .amounts, .sum span, .sum button"))
  cells = tab.bounding_boxes(css(".hours-grid .gate .cell"))
  for at, box in boxes {
    expect not boxes[..at].any(other => other.overlaps(box))
    expect not cells.any(other => other.overlaps(box))
    expect box.x + box.width <= desk.x + desk.width
  }
}

// No list is longer than Amina's in Valley 7.
test "a Valley fits a laptop or a tablet beside the longest list, folded or not" {
  set_time_limit(120s)
  (pointer, width, solved) = each(
    (Pointer.mouse, 1280, 0),
    (Pointer.mouse, 1265, 0),
    (Pointer.finger, 1280, 0),
    (Pointer.finger, 1280, 100),
    (Pointer.finger, 1280, 1000),
  )
  tab = open_window(pointer, width, 800)
  store(tab, ticks_up_to(solved))
  tab.visit("/?canal=valley-7")
  press(tab, pointer, "Amina: 44 left")
  for is_folded in [false, true] {
    if is_folded { press(tab, pointer, "Fewer rows") }
    if pointer == :finger { tab.tap(cell("Reach A", 12)) } else { tab.hover(cell("Reach A", 12)) }
    expect reach_rows(tab) == if is_folded { "ABCDFI" } else { "ABCDEFGHIJ" }
    expect tab.is_visible("Folded: E, G, H and J") == is_folded

    (sentence, shown) = (tab.texts(css(".legend p")).join(""), amounts(tab))
    expect sentence.starts_with("You send 0 down reach A at 12:00")
    expect sentence.ends_with("and Tariq at 17:00.")
    expect shown[0] == "0, 1, 2, 3 or 6" and shown[7] == "0, 1 or 2" and not shown.has("")
    expect tab.count(css(".amounts")) == 8
    expect_on_laptop(tab, ".fold, .folded, .line, .legend p, .amounts, .turn-list")
    expect_clear_notes(tab)
  }
}

// No list has more flows than Amina's in Valley 16.
test "a Valley fits a laptop beside the list with the most flows" {
  set_time_limit(120s)
  tab = open_window(:mouse, each(1280, 1265), 800)
  tab.visit("/?canal=valley-16")
  open_list(tab, "Amina")
  tab.hover(cell("Reach A", 6))
  expect amounts(tab)[0] == "0, 1, 2, 3, 4 or 6" and not amounts(tab).has("")
  expect_on_laptop(tab, ".line, .legend p, .amounts, .turn-list")
  expect_clear_notes(tab)
}

test "in every size of puzzle and window, the largest amounts are clear of the rest" {
  set_time_limit(120s)
  sample = each(scenes.floods)
  :flood(hour) = sample.1 else panic("these are floods")
  tab = Scene(sample).open_in(open_window(each(Pointer.all), 1265, 800))
  for width in [1265, 1100, 360] {
    tab.resize(width, 800)
    if width == 1265 { open_list(tab, "Amina") }
    tab.hover(css("#reach-0-{hour}"))
    expect not amounts(tab).has("")
    if width == 1265 { expect_on_laptop(tab, ".line, .legend p, .amounts") }
    expect_clear_notes(tab)
  }
}

test "the longest hint of any Valley doesn't push the grid down a laptop's window" {
  set_time_limit(120s)
  tab = open_window(each(Pointer.all), 1265, 800)
  tab.set_reduced_motion(true)
  tab.visit("/?canal=valley-3107")
  grid = tab.bounding_box(css(".hours-grid"))
  while remark(tab).size < 177 {
    expect not tab.is_visible("Next canal")
    tab.click(css(".next"))
    expect tab.bounding_box(css(".hours-grid")) == grid
    expect_on_laptop(tab, ".legend")
  }
}

test "nothing that's done at random breaks the page" {
  set_time_limit(120s)
  tab = open_tab("/?canal=hamlet-1")
  tab.set_frame_rate(4)
  tab.run_random_steps(60)
}
