// Plays the page, and reads it back. Most tests play the first puzzle, which is this one:
//
//   sluice ─A(4)─┬─B(2)─ Amina, 10
//                └─C(2)─┬─ Idris, 4
//                       └─D(2)─ Leila, 4
//
// B read 0 at 7:00, D read 2 at 8:00, and C read 2 at 9:00.
import test_tabs { BrowserTab, css }

pub fn cell(name: Str, hour: Int) -> Text { css("[aria-label='{name} at {hour}:00']") }

// Clicks the first and the last hour of a turn.
pub fn pick(tab: BrowserTab, name: Str, first: Int, last: Int) {
  tab.click(cell(name, first))
  tab.click(cell(name, last))
}

pub fn solve(tab: BrowserTab) {
  pick(tab, "Amina", 9, 13)
  pick(tab, "Idris", 10, 11)
  pick(tab, "Leila", 9, 10)
}

// A gate's row from 6:00 on, with a dot for each empty cell.
pub fn row(tab: BrowserTab, gate: Int) -> Text { dotted(tab, ".gate.farmer-{gate} .cell") }

pub fn dotted(tab: BrowserTab, cells: Str) -> Text {
  tab.texts(css(cells)).map(text => if text.is_empty() { "." } else { text }).join("")
}

pub fn remark(tab: BrowserTab) -> Text { tab.texts(css(".remark p")).join("") }

// The puzzle's number, with its tick if it has one.
pub fn title(tab: BrowserTab) -> Text { tab.texts(css(".numbers b")).join("") }

// The tool that's in hand.
pub fn tool(tab: BrowserTab) -> Text { tab.texts(css(".toolbar [aria-pressed='true']")).join("") }

pub fn map_time(tab: BrowserTab) -> Text { tab.texts(css(".timeline b")).join("") }

// Each row's count of turns left, from the top.
pub fn counts(tab: BrowserTab) -> List<Int> {
  tab.texts(css(".count"))
    .map(text => text.strip_suffix(" left")?.to_int() else panic("a count reads as a number left"))
}

pub fn open_list(tab: BrowserTab, name: Str) { tab.click(css(".count[aria-label^='{name}:']")) }

// What each row shows of the amounts at the reach that's pointed at, from the top.
pub fn amounts(tab: BrowserTab) -> List<Text> {
  List.filled_by(
    tab.count(css(".count")),
    gate => tab.texts(css(".farmer-{gate} .amounts")).join(""),
  )
}

// The letters of the reaches whose rows show, from the top.
pub fn reach_rows(tab: BrowserTab) -> Text { tab.texts(css(".which b")).join("") }
