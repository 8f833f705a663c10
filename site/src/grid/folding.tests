import test_tabs { BrowserTab, css, open_blank_tab, open_tab }
import ../playing { cell, counts, open_list, pick, reach_rows, remark, row }

with test_tabs

const switch = "Fewer rows"

fn open_folded(name: Str) -> BrowserTab {
  tab = open_tab("/?canal={name}")
  tab.click(switch)
  tab
}

// An empty `folded` means that there's no line at all.
fn expect_rows(tab: BrowserTab, shown: Str, folded: Str) {
  lines: List<Text> = if folded.is_empty() { [] } else { ["Folded: {folded}"] }
  expect reach_rows(tab) == shown and tab.texts(css(".folded")) == lines
}

test "the switch folds the reaches with no gauge, and changes no count" {
  tab = open_tab("/?canal=valley-7")
  expect not tab.is_checked(switch)
  expect_rows(tab, "ABCDEFGHIJ", "")
  tab.click(switch)
  expect_rows(tab, "ABCDFI", "E, G, H and J")
  expect counts(tab) == [44, 32, 36, 20, 29, 16, 10, 11] and tab.is_disabled("Undo")
  expect tab.stored(:local, "progress") is none
  tab.click(switch)
  expect_rows(tab, "ABCDEFGHIJ", "")
}

test "the switch stays on from puzzle to puzzle, and folds nothing where there are no gauges" {
  tab = open_folded("valley-7")
  tab.click("Next puzzle")
  expect_rows(tab, "ABE", "C, D, F, G, H, I and J")
  tab.reload()
  expect_rows(tab, "ABE", "C, D, F, G, H, I and J")
  tab.visit("/?canal=spring-216")
  expect_rows(tab, "ABCD", "")
  expect tab.is_checked(switch)
  tab.visit("/?canal=spring-1")
  expect_rows(tab, "BCD", "A")
  tab.click(switch)
  tab.reload()
  expect_rows(tab, "ABCD", "")
}

test "folding leaves the map, the routes and the tracing, and Start over and Undo leave it" {
  tab = open_folded("valley-7")
  open_list(tab, "Tariq")
  tab.click("Draw 2 × 3h from 13:00")
  expect_rows(tab, "ABCDFI", "E, G, H and J")
  expect tab.count(css(".sign")) == 10 and tab.texts(css(".farmer-7 .name small")) == ["A›C›E›G›J"]
  tab.hover(cell("Tariq", 14))
  expect tab.texts(css(".legend p")) == [
    "To get to Tariq at 14:00, water passes A at 9:00, C at 10:00, E at 11:00, G at 12:00 and J at 13:00.",
  ]
  tab.click("Start over")
  expect row(tab, 7) == ".............." and tab.is_checked(switch)
  tab.click("Undo")
  expect row(tab, 7) == ".......222...." and tab.is_checked(switch)
}

test "pressing the switch is no step for Undo, and costs Redo nothing" {
  tab = open_tab("/")
  pick(tab, "Idris", 10, 11)
  tab.click(switch)
  tab.press("ctrl+z")
  expect row(tab, 1) == "........" and tab.is_checked(switch) and tab.is_disabled("Undo")
  tab.click(switch)
  tab.click("Redo")
  expect row(tab, 1) == "....22.." and not tab.is_checked(switch)
}

test "work that was saved before there was a switch opens, and the switch leaves it as it was" {
  saved =
    `{"last_opened":"spring-1","sheets":{"spring-1":{"turns":[{"gate":1,"start":4,"hours":2}],`
      + `"crossed":[{"gate":2,"start":3,"hours":4}],"was_solved":true}}}`
  tab = open_blank_tab()
  tab.store(:local, "progress", saved)
  tab.visit("/")
  for is_on in [false, true] {
    if is_on {
      tab.click(switch)
      tab.reload()
    }

    expect tab.is_checked(switch) == is_on and tab.texts(css(".numbers b")) == ["No. 1 ✓"]
    expect row(tab, 1) == "....22.." and counts(tab) == [2, 8, 5]
  }

  expect_rows(tab, "BCD", "A")
  expect tab.stored(:local, "progress") == saved and tab.stored(:local, "progress.unread") is none
}

test "tabs share the switch, and it costs the other tab neither its stroke nor its Undo" {
  (one, other) = (open_tab("/"), open_tab("/"))
  pick(one, "Amina", 9, 13)
  one.click(cell("Idris", 10))
  other.click(switch)
  expect_rows(one, "BCD", "A")
  one.click(cell("Idris", 11))
  expect row(other, 1) == "....22.."
  one.click(switch)
  expect_rows(other, "ABCD", "")
  for _ in 0..2 { one.click("Undo") }
  expect other.count(css(".flowing")) == 0
}

test "a saved switch that can't be read is off, and it works when the browser won't save it" {
  tab = open_blank_tab()
  tab.store(:local, "fewer_rows", "perhaps")
  tab.visit("/")
  expect_rows(tab, "ABCD", "")
  tab.set_storage_full(true)
  tab.click(switch)
  expect_rows(tab, "BCD", "A")
}
