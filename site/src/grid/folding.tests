import test_tabs { BrowserTab, css, open_blank_tab, open_tab }
import ../testing/playing { amounts, cell, counts, open_list, pick, reach_rows, remark, row, title }
import ../testing/saves { open_with, set_aside, stored_text }
import ../testing/scenes { Scene }
import ../testing/windows { open_window }

with test_tabs

const switch = "Fewer rows"

fn open_folded(name: Str) -> BrowserTab {
  tab = open_tab("/?canal={name}")
  tab.click(switch)
  tab
}

// An empty `folded` means that there's no line at all.
fn expect_rows(tab: BrowserTab, shown: Str, folded: Str) {
  lines: List<Text> = if folded.is_empty() { [] } else { ["Folded: {folded}"] }
  expect reach_rows(tab) == shown and tab.texts(css(".folded")) == lines
}

test "the switch folds the reaches with no gauge, and changes no count" {
  tab = open_tab("/?canal=valley-7")
  expect not tab.is_checked(switch)
  expect_rows(tab, "ABCDEFGHIJ", "")
  tab.click(switch)
  expect_rows(tab, "ABCDFI", "E, G, H and J")
  expect counts(tab) == [44, 32, 36, 20, 29, 16, 10, 11] and tab.is_disabled("Undo")
  expect stored_text(tab) is none
  tab.click(switch)
  expect_rows(tab, "ABCDEFGHIJ", "")
}

test "the switch stays on from puzzle to puzzle, and folds nothing where there are no gauges" {
  tab = open_folded("valley-7")
  tab.click("Next puzzle")
  expect_rows(tab, "ABE", "C, D, F, G, H, I and J")
  tab.reload()
  expect_rows(tab, "ABE", "C, D, F, G, H, I and J")
  tab.visit("/?canal=spring-216")
  expect_rows(tab, "ABCD", "")
  expect tab.is_checked(switch)
  tab.visit("/?canal=spring-1")
  expect_rows(tab, "BCD", "A")
  tab.click(switch)
  tab.reload()
  expect_rows(tab, "ABCD", "")
}

test "folding leaves the map, the routes and the tracing, and Start over and Undo leave it" {
  tab = open_folded("valley-7")
  open_list(tab, "Tariq")
  tab.click("Draw 2 × 3h from 13:00")
  expect_rows(tab, "ABCDFI", "E, G, H and J")
  expect tab.count(css(".sign")) == 10 and tab.texts(css(".farmer-7 .name small")) == ["A›C›E›G›J"]
  tab.hover(cell("Tariq", 14))
  expect tab.texts(css(".legend p")) == [
    "To get to Tariq at 14:00, water passes A at 9:00, C at 10:00, E at 11:00, G at 12:00 and J at 13:00.",
  ]
  tab.click("Start over")
  expect row(tab, 7) == ".............." and tab.is_checked(switch)
  tab.click("Undo")
  expect row(tab, 7) == ".......222...." and tab.is_checked(switch)
}

test "pressing the switch is no step for Undo, and costs Redo nothing" {
  tab = open_tab("/")
  pick(tab, "Idris", 10, 11)
  tab.click(switch)
  tab.press("ctrl+z")
  expect row(tab, 1) == "........" and tab.is_checked(switch) and tab.is_disabled("Undo")
  tab.click(switch)
  tab.click("Redo")
  expect row(tab, 1) == "....22.." and not tab.is_checked(switch)
}

test "work that was saved before there was a switch opens, and the switch leaves it as it was" {
  saved =
    `{"last_opened":"spring-1","sheets":{"spring-1":{"turns":[{"gate":1,"start":4,"hours":2}],`
      + `"crossed":[{"gate":2,"start":3,"hours":4}],"was_solved":true}}}`
  tab = open_with(saved)
  for is_on in [false, true] {
    if is_on {
      tab.click(switch)
      tab.reload()
    }

    expect tab.is_checked(switch) == is_on and title(tab) == "No. 1 ✓"
    expect row(tab, 1) == "....22.." and counts(tab) == [2, 8, 5]
  }

  expect_rows(tab, "BCD", "A")
  expect stored_text(tab) == saved and set_aside(tab) is none
}

test "tabs share the switch, and it costs the other tab neither its stroke nor its Undo" {
  (one, other) = (open_tab("/"), open_tab("/"))
  pick(one, "Amina", 9, 13)
  one.click(cell("Idris", 10))
  other.click(switch)
  expect_rows(one, "BCD", "A")
  one.click(cell("Idris", 11))
  expect row(other, 1) == "....22.."
  one.click(switch)
  expect_rows(other, "ABCD", "")
  for _ in 0..2 { one.click("Undo") }
  expect other.count(css(".flowing")) == 0
}

test "a saved switch that can't be read is off, and it works when the browser won't save it" {
  tab = open_blank_tab()
  tab.store(:local, "fewer_rows", "perhaps")
  tab.visit("/")
  expect_rows(tab, "ABCD", "")
  tab.set_storage_full(true)
  tab.click(switch)
  expect_rows(tab, "BCD", "A")
}

// The page that's then up is about reach C, and the next is about A, which has no gauge.
fn open_hint_for_idris() -> BrowserTab {
  tab = open_folded("spring-1")
  for (name, turn) in [("Amina", "2 × 5h"), ("Leila", "2 × 2h")] {
    open_list(tab, name)
    tab.click("Draw {turn} from 9:00")
  }

  for label in ["Hint", "Go on"] { tab.click(label) }
  tab
}

test "a hint's page about a folded reach shows its row, for as long as the page is up" {
  tab = open_hint_for_idris()
  expect remark(tab).starts_with("Reach C read 2 at 9:00")
  expect_rows(tab, "BCD", "A")
  tab.click("Go on")
  expect remark(tab).starts_with("Reach A holds 4, and at 7:00 others need at least 4")
  expect_rows(tab, "ABCD", "")
  expect tab.count(css("#reach-0-1.traced")) == 1
  tab.hover(cell("Reach D", 12))
  expect_rows(tab, "ABCD", "")
  tab.click("Back")
  expect_rows(tab, "BCD", "A")
  for label in ["Go on", "Fill it in"] { tab.click(label) }
  expect tab.is_visible("Next canal")
  expect_rows(tab, "BCD", "A")
}

test "a row that folds while it's pointed at takes its trace and its amounts with it" {
  tab = open_hint_for_idris()
  tab.click("Go on")
  tab.hover(cell("Reach A", 7))
  expect amounts(tab) == ["2", "0, 1 or 2", "2"]
  tab.press("escape")
  expect_rows(tab, "BCD", "A")
  expect amounts(tab) == ["", "", ""] and tab.count(css(".traced")) == 0
}

test "a reach has its row while it spills, even before the stroke is finished" {
  tab = open_folded("spring-1")
  pick(tab, "Amina", 9, 13)
  pick(tab, "Leila", 9, 10)
  expect_rows(tab, "BCD", "A")
  tab.focus(cell("Idris", 9))
  for key in ["enter", "right"] { tab.press(key) }
  expect_rows(tab, "ABCD", "")
  tab.press("enter")
  expect remark(tab).starts_with("Reach A spills at 7:00.")
  expect tab.texts(css(".reach-0 .clash")) == ["6"]
  tab.click("Undo")
  expect_rows(tab, "BCD", "A")
}

test "on any sheet, folding takes away just the quiet rows, and changes nothing else" {
  set_time_limit(120s)
  scene = Scene(each(scenes.samples))
  (village, tab) = (scene.puzzle.village, scene.open())
  var shown = "", quiet = List<Text>()
  for reach in 0..village.capacities.size {
    var is_needed = false
    for hour in 0..village.day {
      if scene.gauge(reach, hour) is not none or scene.spills(reach, hour) { is_needed = true }
    }

    if is_needed { shown.add(scenes.letter(reach)) } else { quiet.push(scenes.letter(reach)) }
  }

  rest = css(".gate, .clash, .gauge, .sign, .tally, .remark, .numbers")
  unfolded = tab.texts(rest)
  tab.click(switch)
  expect reach_rows(tab) == shown and tab.texts(rest) == unfolded
  line = tab.texts(css(".folded")).join("").replace(" and ", ", ")
  expect line == if quiet.is_empty() { "" } else { "Folded: {quiet.join(", ")}" }
}

test "a hint's words and the amounts are the same with the switch on as off" {
  set_time_limit(120s)
  (fewer, plain) = (open_folded("hamlet-5"), open_tab("/?canal=hamlet-5", browser: "another"))
  expect reach_rows(fewer).size < reach_rows(plain).size
  for tab in [fewer, plain] { tab.set_frame_rate(1) }
  while not plain.is_visible("Next canal") {
    for tab in [fewer, plain] { tab.click(css(".next")) }
    expect remark(fewer) == remark(plain)
    expect fewer.count(css(".reach .traced")) == plain.count(css(".reach .traced"))
    for tab in [fewer, plain] { tab.focus(cell("Reach {reach_rows(fewer)[..1]}", 9)) }
    expect amounts(fewer) == amounts(plain) and counts(fewer) == counts(plain)
  }

  expect fewer.is_visible("Next canal")
}

// Presses a key once for each name, and expects to land in that row at 12:00.
fn expect_moves(tab: BrowserTab, key: Str, names: [Text]) {
  for name in names {
    tab.press(key)
    expect tab.is_focused(cell(name, 12))
  }
}

test "the arrows pass over folded rows" {
  tab = open_folded("valley-7")
  tab.focus(cell("Tariq", 12))
  expect_moves(tab, "down", "ABCDFII".chars.list().map(it => "Reach {it}"))
  expect_moves(tab, "up", ["Reach F", "Reach D"])
}

test "the arrows cross between the gates and the reaches when the first reach is folded" {
  tab = open_folded("spring-1")
  tab.focus(cell("Leila", 12))
  expect_moves(tab, "down", ["Reach B"])
  expect_moves(tab, "up", ["Leila", "Idris", "Amina", "Amina"])
}

test "when the keyboard folds the cursor's row, Tab still gets to a cell" {
  tab = open_tab("/?canal=valley-7")
  tab.focus(cell("Reach J", 12))
  tab.press("shift+tab")
  tab.press(each("space", "enter"))
  expect tab.is_focused(switch) and reach_rows(tab) == "ABCDFI"
  expect_moves(tab, "tab", ["Reach I"])
  expect_moves(tab, "up", ["Reach F"])
}

test "when a hint's row folds under the focus, the keys go on from where it was" {
  (key, name) = each(("up", "Leila"), ("down", "Reach B"), ("tab", "Reach B"))
  tab = open_hint_for_idris()
  tab.click("Go on")
  tab.focus(cell("Leila", 12))
  expect_moves(tab, "down", ["Reach A"])
  tab.press("escape")
  expect_rows(tab, "BCD", "A")
  expect_moves(tab, key, [name])
}

test "whatever size the cursor was left on, the grid has one cell for Tab to stop at" {
  tab = open_folded("valley-7")
  tab.focus(cell("Reach {each("A", "F", "I")}", 19))
  for label in ["Next puzzle", "Village", "Hamlet", "Spring"] {
    tab.click(label)
    expect tab.count(css(".cell[tabindex='0']")) == 1
  }
}

// So whatever fits with every row also fits with any of them folded.
test "in every size and window, the switch has room, and its line takes less than one row" {
  set_time_limit(120s)
  tab = open_tab("/?canal={each("spring-1", "hamlet-5", "village-2", "valley-301")}")
  for width in [1265, 1000, 600, 360] {
    tab.resize(width, 800)
    (rows, height) = (reach_rows(tab).size, tab.bounding_box(css(".desk")).height)
    row_height = tab.bounding_box(css(".reach-0")).height
    tab.click(switch)
    freed = F64(rows - reach_rows(tab).size) * row_height
    expect freed > 0.0 and tab.bounding_box(css(".desk")).height < height - freed + row_height

    (fold, heading) = (tab.bounding_box(css(".fold")), tab.bounding_box(css(".hours:has(.fold)")))
    expect fold.x + fold.width <= heading.x + heading.width + 0.5
    expect not tab.bounding_boxes(css(".hour, .cell, .count, .tail")).any(it => it.overlaps(fold))
    line = tab.bounding_box(css(".folded"))
    expect not tab.bounding_boxes(css(".fold label, .cell, .legend")).any(it => it.overlaps(line))
    tab.click(switch)
  }
}

test "on a phone, a tap folds the rows, and the line can be read whole" {
  tab = open_window(:finger, 390, 800)
  tab.visit("/?canal=valley-8")
  tab.tap(switch)
  expect tab.is_checked(switch) and tab.is_visible("Folded: C, D, F, G, H, I and J")
  line = tab.bounding_box(css(".folded"))
  expect line.x >= 0.0 and line.x + line.width <= 390.0
  expect line.y >= 0.0 and line.y + line.height <= 800.0
  expect not tab.overflows_horizontally(css(".folded"))
  expect not tab.overflows_horizontally(css("html"))
}
