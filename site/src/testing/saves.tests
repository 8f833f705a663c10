// Puts saved progress into a tab, and reads it back. Build sound progress as a `Progress`. Write
// old or damaged progress as text, so that it stays as it is when the saved types change.
import json
import test_tabs { BrowserTab, open_blank_tab }
import ../rules/progress { Progress, SavedSheet, SavedTurn }
import ../rules/puzzles { Level }

// An open page hears of this as another tab's save. If `is_heard` is false, it misses it, as a
// frozen tab would.
pub fn store(tab: BrowserTab, saved: Progress, is_heard: Bool = true) {
  store_text(tab, json.encode(saved), is_heard: is_heard)
}

pub fn store_text(tab: BrowserTab, text: Str, is_heard: Bool = true) {
  tab.store(:local, "progress", text, is_heard: is_heard)
}

// Opens the page with this text already saved.
pub fn open_with(text: Str) -> BrowserTab {
  tab = open_blank_tab()
  store_text(tab, text)
  tab.visit("/")
  tab
}

pub fn stored_text(tab: BrowserTab) -> Text? { tab.stored(:local, "progress") }

// The page's copy of text that it couldn't read.
pub fn set_aside(tab: BrowserTab) -> Text? { tab.stored(:local, "progress.unread") }

pub fn one_sheet(name: Str, sheet: SavedSheet) -> Progress {
  var saved = Progress {}
  saved.sheets[name] = sheet
  saved
}

pub fn ticks_for(names: [Text]) -> Progress {
  Progress { sheets: Map.of(names, name => (name, SavedSheet { was_solved: true })) }
}

// Numbers 1 to `count` of every size have their ticks.
pub fn ticks_up_to(count: Int) -> Progress {
  ticks_for(Level.all.flat_map(level => List.filled_by(count, at => "{level.name}-{at + 1}")))
}

// Another tab draws Amina's turn in Spring 1 while this one is frozen, so this one isn't told.
pub fn draw_unheard(tab: BrowserTab) {
  var stored = json.decode<Progress>(stored_text(tab) else "\{}")
  turn = SavedTurn { gate: 0, start: 3, hours: 5 }
  stored.sheets.get_or_insert("spring-1", SavedSheet {}).turns.push(turn)
  store(tab, stored, is_heard: false)
}
