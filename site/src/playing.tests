// Steps that the page's tests share. Most of them play the first puzzle, which is this one:
//
//   sluice ─A(4)─┬─B(2)─ Amina, 10
//                └─C(2)─┬─ Idris, 4
//                       └─D(2)─ Leila, 4
//
// B read 0 at 7:00, D read 2 at 8:00, and C read 2 at 9:00.
import test_tabs { BoundingBox, BrowserTab, css, open_blank_tab }

pub type Pointer = mouse | finger

// A tab with no page in it yet.
pub fn open_window(pointer: Pointer, width: Int, height: Int) -> BrowserTab {
  tab = open_blank_tab()
  if pointer == :finger { tab.add_touch_screen() }
  tab.resize(width, height)
  tab
}

// Gives numbers 1 to `count` of every size their ticks.
pub fn store_solved(tab: BrowserTab, count: Int) {
  var sheets = List<Text>()
  for level in ["spring", "hamlet", "village", "valley"] {
    for number in 1..=count {
      sheets.push(`"` + "{level}-{number}" + `":{"was_solved":true}`)
    }
  }

  tab.store(:local, "progress", `{"sheets":{` + sheets.join(",") + "}}")
}

pub fn middle(box: BoundingBox) -> (F64, F64) {
  (box.x + box.width / 2.0, box.y + box.height / 2.0)
}

// Scrolls until the target is `y` pixels from the window's top, or the page can go no further.
pub fn scroll_to(tab: BrowserTab, target: Str, y: F64) {
  page = tab.bounding_box(css(".page"))
  tab.point_at(css(".page"), 1.0, 1.0 - page.y)
  tab.scroll_by(css(".page"), 0.0, tab.bounding_box(target).y - y)
}

// Presses a point of the window, whatever is there by now.
pub fn press_at(tab: BrowserTab, pointer: Pointer, x: F64, y: F64) {
  page = tab.bounding_box(css(".page"))
  if pointer == :finger {
    tab.finger_down(css(".page"), x - page.x, y - page.y)
    tab.finger_up()
  } else {
    tab.point_at(css(".page"), x - page.x, y - page.y)
    tab.pointer_down()
    tab.pointer_up()
  }
}

pub fn cell(name: Str, hour: Int) -> Text { css("[aria-label='{name} at {hour}:00']") }

// Clicks the first and the last hour of a turn.
pub fn pick(tab: BrowserTab, name: Str, first: Int, last: Int) {
  tab.click(cell(name, first))
  tab.click(cell(name, last))
}

pub fn solve(tab: BrowserTab) {
  pick(tab, "Amina", 9, 13)
  pick(tab, "Idris", 10, 11)
  pick(tab, "Leila", 9, 10)
}

// A gate's row from 6:00 on, with a dot for each empty cell.
pub fn row(tab: BrowserTab, gate: Int) -> Text { dotted(tab, ".gate.farmer-{gate} .cell") }

pub fn dotted(tab: BrowserTab, cells: Str) -> Text {
  tab.texts(css(cells)).map(text => if text.is_empty() { "." } else { text }).join("")
}

pub fn remark(tab: BrowserTab) -> Text { tab.texts(css(".remark p")).join("") }

// The puzzle's number, with its tick if it has one.
pub fn title(tab: BrowserTab) -> Text { tab.texts(css(".numbers b")).join("") }

// The tool that's in hand.
pub fn tool(tab: BrowserTab) -> Text { tab.texts(css(".toolbar [aria-pressed='true']")).join("") }

pub fn map_time(tab: BrowserTab) -> Text { tab.texts(css(".timeline b")).join("") }

// Each row's count of turns left, from the top.
pub fn counts(tab: BrowserTab) -> List<Int> {
  tab.texts(css(".count"))
    .map(text => text.strip_suffix(" left")?.to_int() else panic("a count reads as a number left"))
}

pub fn open_list(tab: BrowserTab, name: Str) { tab.click(css(".count[aria-label^='{name}:']")) }

// What each row shows of the amounts at the reach that's pointed at, from the top.
pub fn amounts(tab: BrowserTab) -> List<Text> {
  List.filled_by(
    tab.count(css(".count")),
    gate => tab.texts(css(".farmer-{gate} .amounts")).join(""),
  )
}

// The letters of the reaches whose rows show, from the top.
pub fn reach_rows(tab: BrowserTab) -> Text { tab.texts(css(".which b")).join("") }
