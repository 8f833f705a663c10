import test_tabs { BrowserTab, css, open_tab }
import ../checks/lists
import ../rules/progress { SavedCrossing, SavedSheet }
import ../rules/puzzles { Id, Puzzle }
import ../testing/playing { cell, counts, open_list, pick, row, title }
import ../testing/saves { one_sheet, open_with, set_aside, store }
import ../testing/windows { open_window }

with test_tabs

// The open list, with its flows and starts in the order that they're shown.
fn listing(tab: BrowserTab) -> Text { tab.texts(css(".one-flow h3, .one-flow .start")).join(", ") }

fn starts(tab: BrowserTab, standing: Str) -> List<Text> {
  tab.texts(css("li.turn-{standing} .start"))
}

test "each row counts its possible turns, and lists them by flow and then by start" {
  tab = open_tab("/")
  expect tab.texts(css(".count")) == ["2 left", "8 left", "6 left"] and listing(tab) == ""
  open_list(tab, "Idris")
  expect listing(tab) == "2 × 2h, 8:00, 9:00, 10:00, 11:00, 12:00, 1 × 4h, 8:00, 9:00, 10:00"
  tab.visit("/?canal=valley-7")
  expect counts(tab) == [44, 32, 36, 20, 29, 16, 10, 11]
}

test "marks and crossings shorten a list, which is saved, cleared and undone with the sheet" {
  tab = open_tab("/")
  open_list(tab, "Idris")
  tab.press_in(cell("Idris", 9), "x")
  expect counts(tab) == [2, 4, 6] and starts(tab, "marked") == ["8:00", "9:00", "8:00", "9:00"]
  tab.click("Cross off all 1 × 4h")
  expect counts(tab) == [2, 3, 6] and starts(tab, "crossed") == ["8:00", "9:00", "10:00"]
  tab.press_in(cell("Idris", 11), "o")
  expect counts(tab) == [2, 2, 6] and starts(tab, "left") == ["10:00", "11:00"]
  expect starts(tab, "marked") == ["8:00", "9:00", "12:00"] and tab.is_visible("2 of 8 left")
  tab.press_in(cell("Idris", 9), "x")
  tab.press_in(cell("Idris", 11), "o")
  expect counts(tab) == [2, 5, 6]
  tab.reload()
  expect counts(tab) == [2, 5, 6]
  tab.click("Start over")
  expect counts(tab) == [2, 8, 6]
  tab.click("Undo")
  expect counts(tab) == [2, 5, 6]
}

test "a flow comes back only when it's all crossed off, and each press is one step to undo" {
  tab = open_tab("/")
  open_list(tab, "Idris")
  for (label, left) in [
    ("Cross off 2 × 2h from 9:00", 7),
    ("Cross off all 2 × 2h", 3),
    ("Bring back 2 × 2h from 12:00", 4),
    ("Cross off all 2 × 2h", 3),
    ("Bring back all 2 × 2h", 8),
  ] {
    tab.click(label)
    expect counts(tab) == [2, left, 6]
  }

  for left in [3, 4, 3, 7, 8] {
    tab.click("Undo")
    expect counts(tab) == [2, left, 6]
  }

  expect tab.is_disabled("Undo") and tab.is_disabled("Start over")
}

test "any turn can be drawn from a list, with any pencil, and that changes no note" {
  tab = open_tab("/")
  tab.click("Shut")
  tab.click(cell("Amina", 11))
  open_list(tab, "Amina")
  tab.click("Cross off 2 × 5h from 8:00")
  expect tab.texts(css(".none-left")) == ["0 left"]
  for (start, drawn) in [(8, "..22222."), (9, "...22222")] {
    tab.click("Draw 2 × 5h from {start}:00")
    expect row(tab, 0) == drawn and tab.texts(css(".drawn .start")) == ["{start}:00"]
    expect starts(tab, "crossed") == ["8:00"] and starts(tab, "marked") == ["9:00"]
  }

  tab.click("Water")
  pick(tab, "Idris", 10, 11)
  pick(tab, "Leila", 9, 10)
  expect tab.is_visible("Next canal") and counts(tab) == [0, 8, 6]
}

test "the keys alone can open a list, cross off, draw, and go back to the row" {
  tab = open_tab("/")
  tab.focus(cell("Idris", 8))
  for key in ["tab", "enter", "tab", "tab", "enter", "tab", "space", "tab", "enter"] {
    tab.press(key)
  }

  expect starts(tab, "crossed").size == 4 and row(tab, 1) == "..22...."
  tab.press("h")
  tab.press("escape")
  expect listing(tab) == "" and tab.is_focused("Idris: 4 left") and tab.is_visible("Clear it")
}

test "one list is open at a time, until it's closed or another puzzle opens" {
  tab = open_tab("/?canal=hamlet-1")
  for name in ["Amina", "Omar"] { open_list(tab, name) }
  expect tab.texts(css(".turn-list h2")) == ["Omar's possible turns"]
  expect tab.count(css(".count[aria-expanded='true']")) == 1
  match each("count", "escape", "Close the list", "Spring") {
    "count" => open_list(tab, "Omar")
    "escape" => tab.press_in(cell("Idris", 12), "escape")
    label => tab.click(label)
  }

  expect tab.count(css(".turn-list, .count[aria-expanded='true']")) == 0
}

test "work that was saved before there were lists opens, and a second tab sees its crossings" {
  tab = open_with(
    `{"last_opened":"spring-1","sheets":{"spring-1":{"turns":[{"gate":1,"start":2,"hours":2}],`
      + `"marks":[{"cell":{"gate":0,"hour":2},"mark":"shut"}],"was_solved":true}}}`
  )
  other = open_tab("/?canal=spring-1")
  expect title(tab) == "No. 1 ✓" and row(tab, 1) == "..22...."
  expect tab.count(css("#gate-0-2 .mark-shut")) == 1 and counts(tab) == [1, 8, 6]
  open_list(tab, "Leila")
  tab.click("Cross off all 2 × 2h")
  expect counts(other) == [1, 8, 2] and set_aside(tab) is none
}

test "a tab that missed another's crossings keeps them, and does what its button said" {
  tab = open_tab("/")
  open_list(tab, "Idris")
  crossed: List<SavedCrossing> = [
    SavedCrossing { gate: 1, start: 2, hours: 2 },
    SavedCrossing { gate: 2, start: 3, hours: 4 },
  ]
  store(tab, one_sheet("spring-1", SavedSheet { crossed }), is_heard: false)
  (label, left) = each(("Cross off 2 × 2h from 8:00", 7), ("Cross off all 1 × 4h", 4))
  tab.click(label)
  tab.reload()
  expect counts(tab) == [2, left, 5]
}

test "on a phone, each turn of the longest list can be reached and crossed off" {
  set_time_limit(120s)
  tab = open_window(:mouse, 390, 800)
  tab.visit("/?canal=valley-7")
  open_list(tab, "Amina")
  heading = tab.bounding_box(css(".turn-list h2"))
  expect heading.y >= 0.0 and heading.y + heading.height <= 800.0
  for at, turn in lists.possible(Puzzle(Id { level: :valley, number: 7 }), 0) {
    tab.click("Cross off {turn.flow} × {turn.hours}h from {turn.start + 6}:00")
    expect counts(tab)[0] == 43 - at
  }

  expect counts(tab)[0] == 0 and not tab.overflows_horizontally(css("html"))
}
