import json
import test_tabs { BrowserTab, css, open_blank_tab, open_tab }
import ./playing { cell, pick, remark, row, solve }
import ./rules/progress { SavedSheet, SavedTurn }

with test_tabs

test "each puzzle keeps its own sheet, and a new visit returns to the last one" {
  tab = open_tab("/")
  pick(tab, "Idris", 8, 9)
  tab.click("Next puzzle")
  expect tab.address() == "/?canal=spring-2" and tab.count(css(".flowing")) == 0
  tab.close()
  again = open_tab("/")
  expect again.texts(css(".numbers b")) == ["No. 2"]
  again.click("Previous puzzle")
  expect row(again, 1) == "..22...." and again.is_disabled("Previous puzzle")
}

test "a link opens its puzzle, and a broken one opens the first" {
  linked = open_tab("/?canal=hamlet-12")
  expect linked.texts(css(".numbers b")) == ["No. 12"] and linked.count(css(".gate")) == 4
  broken = open_tab("/?canal={each("hamlet-0", "ocean-3", "valley", "valley-10000")}")
  expect broken.texts(css(".share")) == ["10", "4", "4"]
}

test "a puzzle that's solved twice counts once, and stays solved" {
  tab = open_tab("/")
  solve(tab)
  solve(tab)
  expect tab.texts(css(".badge")) == ["1"]
  tab.click("Next canal")
  expect tab.texts(css(".numbers b")) == ["No. 2"]
  tab.click("Previous puzzle")
  tab.click("Clear Idris's turn")
  expect tab.texts(css(".numbers b")) == ["No. 1 ✓"] and not tab.is_visible("Next canal")
}

test "a half-picked turn doesn't follow the player to a smaller canal" {
  tab = open_tab("/?canal=valley-1")
  tab.click(cell("Tariq", 19))
  tab.click("Spring")
  expect tab.count(css(".gate")) == 3 and tab.count(css(".stroked, .traced")) == 0
}

test "saved turns that break the rules are left out" {
  tab = open_tab("/")
  turns = [
    `{"gate":0,"start":2,"hours":3}`,
    `{"gate":1,"start":2,"hours":2}`,
    `{"gate":2,"start":7,"hours":0}`,
    `{"gate":9,"start":2,"hours":2}`,
  ]
  tab.store(:local, "progress", `{"sheets":{"spring-1":{"turns":[` + turns.join(",") + `]}}}`)
  expect row(tab, 1) == "..22...." and tab.count(css(".flowing")) == 2
}

test "saved marks that are off the grid are left out" {
  tab = open_tab("/")
  marks = `{"cell":{"gate":0,"hour":20},"mark":"open"},{"cell":{"gate":9,"hour":3},"mark":"shut"}`
  tab.store(:local, "progress", `{"sheets":{"spring-1":{"marks":[` + marks + `]}}}`)
  tab.click("Hint")
  expect remark(tab).starts_with("Look at Amina.") and tab.is_disabled("Start over")
}

test "progress that can't be read is set aside, and isn't lost at the next save" {
  tab = open_tab("/")
  damaged = `{"sheets":{"spring-2":{"turns":[{"gate":0,"start":30,"hours":5}],"was_solved":true}}}`
  tab.store(:local, "progress", damaged)
  tab.press_in(cell("Idris", 8), "x")
  expect tab.count(css(".mark")) == 1 and tab.stored(:local, "progress.unread") == damaged
}

fn open_with(progress: Str) -> BrowserTab {
  tab = open_blank_tab()
  tab.store(:local, "progress", progress)
  tab.visit("/")
  tab
}

fn title(tab: BrowserTab) -> Text { tab.texts(css(".numbers b")).join("") }

test "one damaged sheet opens blank, and the other is kept" {
  damaged = `{"last_opened":"spring-1","sheets":{`
    + `"spring-1":{"turns":[{"gate":1,"start":2,"hours":2}],"was_solved":true},`
    + `"spring-2":{"turns":[{"gate":0,"start":30,"hours":5}],"was_solved":true}}}`
  tab = open_with(damaged)
  expect title(tab) == "No. 1 ✓" and row(tab, 1) == "..22...."
  expect tab.texts(css("[aria-label='Spring'] .badge")) == ["1"]
  tab.click("Next puzzle")
  expect title(tab) == "No. 2" and tab.is_disabled("Start over")
  tab.press_in(cell("Idris", 12), "x")
  tab.reload()
  expect tab.count(css("#gate-1-6 .mark-shut")) == 1
  tab.click("Previous puzzle")
  expect title(tab) == "No. 1 ✓" and row(tab, 1) == "..22...."
  expect tab.stored(:local, "progress.unread") == damaged
}

test "progress that's cut off starts afresh, and is set aside" {
  damaged = `{"sheets":{"spring-1":`
  tab = open_with(damaged)
  expect title(tab) == "No. 1" and tab.is_disabled("Start over")
  tab.press_in(cell("Idris", 8), "x")
  expect tab.stored(:local, "progress.unread") == damaged
}

// The ways in which a sheet can be unreadable while the text around it is still JSON.
table Damage     | text: Str {
  late_hour      | `{"turns":[{"gate":0,"start":30,"hours":5}],"was_solved":true}`
  negative_gate  | `{"turns":[{"gate":-1,"start":3,"hours":5}],"was_solved":true}`
  vast_number    | `{"turns":[{"gate":0,"start":1e999,"hours":5}],"was_solved":true}`
  missing_field  | `{"turns":[{"gate":0,"start":3,"hours":5},{"gate":1}],"was_solved":true}`
  unknown_mark   | `{"marks":[{"cell":{"gate":0,"hour":6},"mark":"ajar"}],"was_solved":true}`
  quoted_tick    | `{"marks":[{"cell":{"gate":0,"hour":6},"mark":"shut"}],"was_solved":"yes"}`
  repeated_field | `{"turns":[],"turns":[],"was_solved":true}`
  nothing        | `null`
  number         | `7`
}

// Spring 1 has its one mark at 11:00, Spring 2 at 12:00 and Spring 3 at 13:00.
fn sound_sheet(number: Int) -> Text {
  json.fill(`{"marks":[{"cell":{"gate":0,"hour":?},"mark":"shut"}],"was_solved":true}`, number + 4)
}

// Opens each of the first three Springs, starting from the second.
fn expect_kept(tab: BrowserTab, is_kept: [Bool]) {
  expect tab.address() == "/?canal=spring-2"
  tab.click("Previous puzzle")
  for at, kept in is_kept {
    expect title(tab) == "No. {at + 1}" + if kept { " ✓" } else { "" }
    expect tab.count(css("#gate-0-{at + 5} .mark-shut")) == if kept { 1 } else { 0 }
    expect tab.count(css(".farmer-0 .mark, .flowing")) == if kept { 1 } else { 0 }
    tab.click("Next puzzle")
  }
}

test "whichever sheets are damaged, and however, just those are lost and the text is set aside" (
  damage: [Damage?; 3],
  draws_first: Bool,
) {
  set_time_limit(120s)
  sheets = List.filled_by(
    3,
    at => "\"spring-{at + 1}\":{if damage[at] is some(kind) { Text(kind.text) } else { sound_sheet(at + 1) }}",
  )
  text = `{"last_opened":"spring-2","sheets":{` + sheets.join(",") + "}}"
  tab = open_with(text)
  if draws_first {
    tab.press_in(cell("Idris", 13), "o")
    tab.visit("/")
  }

  is_kept = damage.map(kind => kind is none)
  expect_kept(tab, is_kept)
  expect tab.stored(:local, "progress.unread") == if is_kept.has(false) { some(text) } else { none }
}

test "two tabs add to the same sheet, even in the middle of each other's turns" {
  (one, other) = (open_tab("/"), open_tab("/"))
  one.click(cell("Idris", 8))
  pick(other, "Amina", 9, 13)
  one.click(cell("Idris", 9))
  expect row(one, 0) == "...22222" and row(other, 1) == "..22...."
}

// Another tab draws Amina's turn while this one is frozen, so this one isn't told.
fn draw_unheard(tab: BrowserTab) {
  var stored = json.decode<Progress>(tab.stored(:local, "progress") else "\{}")
  turn = SavedTurn { gate: 0, start: 3, hours: 5 }
  stored.sheets.get_or_insert("spring-1", SavedSheet {}).turns.push(turn)
  tab.store(:local, "progress", json.encode(stored), is_heard: false)
}

test "a tab that missed another's turn doesn't erase it by drawing" {
  tab = open_tab("/")
  draw_unheard(tab)
  pick(tab, "Idris", 8, 9)
  expect row(tab, 0) == "...22222" and row(tab, 1) == "..22...."
}

test "whatever is done to one row, a turn that this tab hasn't seen in another is kept" {
  set_time_limit(120s)
  tab = open_tab("/")
  tab.set_reduced_motion(true)
  pick(tab, "Idris", 8, 9)
  pick(tab, "Idris", 9, 10)
  tab.click("Undo")
  tab.click("Hint")
  draw_unheard(tab)
  key = each("enter", "x", "delete", "ctrl+z", "ctrl+shift+z", "hint")
  for _ in 0..2 {
    if key == "hint" { tab.click(css(".next")) } else { tab.press_in(cell("Idris", 12), key) }
  }

  tab.reload()
  expect row(tab, 0) == "...22222"
}

test "after Start over, Undo brings back even the turns that this tab hadn't seen" {
  tab = open_tab("/")
  pick(tab, "Idris", 8, 9)
  draw_unheard(tab)
  tab.click("Start over")
  expect tab.count(css(".flowing")) == 0
  tab.click("Undo")
  expect row(tab, 0) == "...22222" and row(tab, 1) == "..22...."
}

test "the game can be played when the browser won't save it" {
  tab = open_tab("/")
  tab.set_storage_full(true)
  solve(tab)
  expect tab.is_visible("Next canal")
}

test "when the browser stops saving, an edit doesn't go back to the last sheet that it saved" {
  tab = open_tab("/")
  tab.press_in(cell("Idris", 8), "x")
  tab.set_storage_full(true)
  for hour in [9, 10, 11] { tab.press_in(cell("Idris", hour), "x") }
  tab.click("Undo")
  expect tab.count(css(".mark")) == 3
}
