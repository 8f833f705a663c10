import test_tabs { BrowserTab, css, open_tab }
import ./rules/damage { Damage, sound_sheet, three_springs }
import ./testing/playing { cell, pick, remark, row, solve, title }
import ./testing/saves { draw_unheard, open_with, set_aside, store_text, stored_text }

with test_tabs

test "each puzzle keeps its own sheet, and a new visit returns to the last one" {
  tab = open_tab("/")
  pick(tab, "Idris", 8, 9)
  tab.click("Next puzzle")
  expect tab.address() == "/?canal=spring-2" and tab.count(css(".flowing")) == 0
  tab.close()
  again = open_tab("/")
  expect title(again) == "No. 2"
  again.click("Previous puzzle")
  expect row(again, 1) == "..22...." and again.is_disabled("Previous puzzle")
  expect set_aside(again) is none
}

test "a link opens its puzzle, and a broken one opens the first" {
  linked = open_tab("/?canal=hamlet-12")
  expect title(linked) == "No. 12" and linked.count(css(".gate")) == 4
  broken = open_tab("/?canal={each("hamlet-0", "ocean-3", "valley", "valley-10000")}")
  expect broken.texts(css(".share")) == ["10", "4", "4"]
}

test "saved turns that break the rules are left out" {
  tab = open_tab("/")
  turns = [
    `{"gate":0,"start":2,"hours":3}`,
    `{"gate":1,"start":2,"hours":2}`,
    `{"gate":2,"start":7,"hours":0}`,
    `{"gate":9,"start":2,"hours":2}`,
  ]
  store_text(tab, `{"sheets":{"spring-1":{"turns":[` + turns.join(",") + `]}}}`)
  expect row(tab, 1) == "..22...." and tab.count(css(".flowing")) == 2
}

test "saved marks that are off the grid are left out" {
  tab = open_tab("/")
  marks = `{"cell":{"gate":0,"hour":20},"mark":"open"},{"cell":{"gate":9,"hour":3},"mark":"shut"}`
  store_text(tab, `{"sheets":{"spring-1":{"marks":[` + marks + `]}}}`)
  tab.click("Hint")
  expect remark(tab).starts_with("Look at Amina.") and tab.is_disabled("Start over")
}

test "progress that can't be read is set aside, and isn't lost at the next save" {
  tab = open_tab("/")
  damaged = `{"sheets":{"spring-2":{"turns":[{"gate":0,"start":30,"hours":5}],"was_solved":true}}}`
  store_text(tab, damaged)
  tab.press_in(cell("Idris", 8), "x")
  expect tab.count(css(".mark")) == 1 and set_aside(tab) == damaged
}

test "one damaged sheet opens blank, and the other is kept" {
  damaged = `{"last_opened":"spring-1","sheets":{`
    + `"spring-1":{"turns":[{"gate":1,"start":2,"hours":2}],"was_solved":true},`
    + `"spring-2":{"turns":[{"gate":0,"start":30,"hours":5}],"was_solved":true}}}`
  tab = open_with(damaged)
  expect title(tab) == "No. 1 ✓" and row(tab, 1) == "..22...."
  expect tab.texts(css("[aria-label='Spring'] .badge")) == ["1"]
  tab.click("Next puzzle")
  expect title(tab) == "No. 2" and tab.is_disabled("Start over")
  tab.press_in(cell("Idris", 12), "x")
  tab.reload()
  expect tab.count(css("#gate-1-6 .mark-shut")) == 1
  tab.click("Previous puzzle")
  expect title(tab) == "No. 1 ✓" and row(tab, 1) == "..22...."
  expect set_aside(tab) == damaged
}

test "progress that's cut off starts afresh, and is set aside" {
  damaged = `{"sheets":{"spring-1":`
  tab = open_with(damaged)
  expect title(tab) == "No. 1" and tab.is_disabled("Start over")
  tab.press_in(cell("Idris", 8), "x")
  expect set_aside(tab) == damaged
}

// Opens each of the first three Springs, starting from the second.
fn expect_kept(tab: BrowserTab, is_kept: [Bool]) {
  expect tab.address() == "/?canal=spring-2"
  tab.click("Previous puzzle")
  for at, kept in is_kept {
    expect title(tab) == "No. {at + 1}" + if kept { " ✓" } else { "" }
    expect tab.count(css("#gate-0-{at + 5} .mark-shut")) == if kept { 1 } else { 0 }
    expect tab.count(css(".farmer-0 .mark, .flowing")) == if kept { 1 } else { 0 }
    tab.click("Next puzzle")
  }
}

test "however a sheet is damaged, just that one is lost, and the text is set aside" {
  set_time_limit(120s)
  kind = each(Damage.all)

  // The kinds take turns at each sheet, and at being followed by an edit or a change of puzzle.
  (which, draws_first) = (Int(kind) % 3, Int(kind) % 2 == 0)
  faults: List<Damage?> = List.filled_by(3, at => if at == which { some(kind) } else { none })
  text = three_springs(faults)
  tab = open_with(text)
  if draws_first {
    tab.press_in(cell("Idris", 13), "o")
    tab.visit("/")
  }

  expect_kept(tab, faults.map(it => it is none))
  expect set_aside(tab) == text
}

test "a damaged sheet is set aside even if this tab hadn't heard of it, and stays there" {
  tab = open_tab("/")
  damaged = `{"sheets":{"spring-2":` + sound_sheet(2) + `,"spring-3":7}}`
  store_text(tab, damaged, is_heard: false)
  tab.click("Next puzzle")
  tab.press_in(cell("Idris", 13), "x")
  expect title(tab) == "No. 2 ✓" and tab.count(css(".mark")) == 2
  expect set_aside(tab) == damaged
}

test "damaged text that couldn't be set aside at one save is set aside at the next" {
  damaged = three_springs([Damage.late_hour, none, none])
  tab = open_with(damaged)
  tab.set_storage_full(true)
  tab.press_in(cell("Idris", 12), "x")
  tab.set_storage_full(false)
  tab.press_in(cell("Idris", 13), "x")
  tab.reload()
  expect tab.count(css(".mark")) == 3 and set_aside(tab) == damaged
  expect not (stored_text(tab) else "").contains("unread")
}

test "two tabs add to the same sheet, even in the middle of each other's turns" {
  (one, other) = (open_tab("/"), open_tab("/"))
  one.click(cell("Idris", 8))
  pick(other, "Amina", 9, 13)
  one.click(cell("Idris", 9))
  expect row(one, 0) == "...22222" and row(other, 1) == "..22...."
}

test "a tab that missed another's turn doesn't erase it by drawing" {
  tab = open_tab("/")
  draw_unheard(tab)
  pick(tab, "Idris", 8, 9)
  expect row(tab, 0) == "...22222" and row(tab, 1) == "..22...."
}

test "whatever is done to one row, a turn that this tab hasn't seen in another is kept" {
  set_time_limit(120s)
  tab = open_tab("/")
  tab.set_reduced_motion(true)
  pick(tab, "Idris", 8, 9)
  pick(tab, "Idris", 9, 10)
  tab.click("Undo")
  tab.click("Hint")
  draw_unheard(tab)
  key = each("enter", "x", "delete", "ctrl+z", "ctrl+shift+z", "hint")
  for _ in 0..2 {
    if key == "hint" { tab.click(css(".next")) } else { tab.press_in(cell("Idris", 12), key) }
  }

  tab.reload()
  expect row(tab, 0) == "...22222"
}

test "after Start over, Undo brings back even the turns that this tab hadn't seen" {
  tab = open_tab("/")
  pick(tab, "Idris", 8, 9)
  draw_unheard(tab)
  tab.click("Start over")
  expect tab.count(css(".flowing")) == 0
  tab.click("Undo")
  expect row(tab, 0) == "...22222" and row(tab, 1) == "..22...."
}

test "the game can be played when the browser won't save it" {
  tab = open_tab("/")
  tab.set_storage_full(true)
  solve(tab)
  expect tab.is_visible("Next canal")
}

test "when the browser stops saving, an edit doesn't go back to the last sheet that it saved" {
  tab = open_tab("/")
  tab.press_in(cell("Idris", 8), "x")
  tab.set_storage_full(true)
  for hour in [9, 10, 11] { tab.press_in(cell("Idris", hour), "x") }
  tab.click("Undo")
  expect tab.count(css(".mark")) == 3
}

test "undo reaches neither another puzzle nor another tab's work" {
  (one, other) = (open_tab("/"), open_tab("/"))
  pick(one, "Idris", 8, 9)
  pick(other, "Amina", 9, 13)
  expect one.is_disabled("Undo") and not other.is_disabled("Undo")
  other.click("Next puzzle")
  expect other.is_disabled("Undo")
}

test "Start over can still be undone after another tab has opened a puzzle" {
  (one, other) = (open_tab("/"), open_tab("/?canal=hamlet-1"))
  pick(one, "Idris", 8, 9)
  one.click("Start over")
  other.click("Next puzzle")
  one.click("Undo")
  expect row(one, 1) == "..22...."
}

test "Undo and Redo last until another tab changes this very sheet" {
  set_time_limit(120s)
  (one, other) = (open_tab("/?canal=spring-1"), open_tab("/?canal=spring-2"))
  for hour in [9, 10] { one.press_in(cell("Amina", hour), "x") }
  one.click("Undo")

  is_same_puzzle = each(false, true)
  other.click(if is_same_puzzle { "Previous puzzle" } else { "Next puzzle" })
  keys: List<Text> = each([], ["delete"], ["x"], ["enter", "enter"])
  for key in keys { other.press_in(cell("Idris", 13), key) }

  // Idris has no turn to delete.
  is_changed = is_same_puzzle and not keys.is_empty() and keys != ["delete"]
  expect one.is_disabled("Undo") == is_changed and one.is_disabled("Redo") == is_changed
}
