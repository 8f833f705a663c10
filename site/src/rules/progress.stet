// What's kept in the browser between visits.
import json { Json }
import ./puzzles { Id, Level, Number }
import ./sheets { Cell, Mark, Sheet }
import ./turns { Hours, Turn }
import ./villages { Village }

pub data SavedTurn { gate: Size, start: Hours, hours: Hours }
pub data SavedMark { cell: Cell, mark: Mark }

// These are any whole numbers, so that a crossing far outside the day doesn't cost its whole sheet.
pub data SavedCrossing { gate: Int, start: Int, hours: Int }

pub data SavedSheet {
  turns: List<SavedTurn> = [],
  marks: List<SavedMark> = [],
  crossed: List<SavedCrossing> = [],
  was_solved: Bool = false,
}

// Each sheet is kept under its puzzle's `Id.text`.
pub data Progress {
  last_opened: Text = "",
  sheets: Map<Text, SavedSheet> = Map(),

  // The damaged text that this was salvaged from, until that has been set aside.
  unread: Text? = none,
}

SavedSheet is Json
Progress is Json { skip unread }

// Reads saved text, and leaves out just the sheets that are damaged. It gives none if the sheets
// can't be told apart, as when the text is cut off.
pub fn salvage(text: Str) -> Progress? {
  claim if json.try_decode<Progress>(text) is some(intact) { result == intact }

  if json.try_decode<Progress>(text) is some(intact) { return intact }

  // A repeated name or a deep nest is one sheet's damage, so it mustn't stop the parser.
  lenient = json.Options { allow_duplicates: true, keep_deeper_raw: true }
  whole = json.parse_with(text, lenient) catch _ { return none }
  entries = whole.at("sheets").entries() catch _ { return none }
  var progress = Progress { last_opened: whole.at("last_opened").as_text() else "", unread: text }
  for entry in entries {
    sheet = json.try_decode<SavedSheet>(entry.value.json()) else continue
    if not progress.sheets.has(entry.name) { progress.sheets[entry.name] = sheet }
  }

  progress
}

pub fn Progress.keep(edit self, id: Id, sheet: Sheet, is_solved: Bool) {
  claim @has_solved(id) == (is_solved or old @has_solved(id))
  claim every name: Text {
    name == id.text() or @sheets.get(name) == (old @sheets).get(name)
  }

  @last_opened = id.text()
  edit saved = @sheets.get_or_insert(id.text(), SavedSheet {})
  saved.turns.clear()
  for gate, entry in sheet.schedule {
    if entry is some(turn) {
      saved.turns.push(SavedTurn { gate, start: turn.start, hours: turn.hours })
    }
  }

  saved.marks = sheet.marks.map((cell, mark) => SavedMark { cell, mark })
  saved.crossed = sheet.crossed.map(it => SavedCrossing {
    gate: it.gate,
    start: it.turn.start,
    hours: it.turn.hours,
  })

  if is_solved { saved.was_solved = true }
}

fn SavedSheet.has_crossed(self, gate: Size, turn: Turn) -> Bool {
  @crossed.has(SavedCrossing { gate, start: turn.start, hours: turn.hours })
}

// What's saved may have been edited by hand, so a turn, a mark or a crossing that doesn't fit this
// puzzle is left out.
pub fn Progress.sheet_for(self, id: Id, village: Village) -> Sheet {
  claim result.village == village
  claim every gate: Size {
    every turn: Turn {
      result.is_crossed(gate, turn)
        == (village.is_possible(gate, turn)
          and @sheets.get(id.text()) is some(kept)
          and kept.has_crossed(gate, turn))
    }
  }

  var sheet = Sheet(village)
  saved = @sheets.get(id.text()) else return sheet
  for turn in saved.turns {
    invariant sheet.crossed.is_empty()

    if turn.gate >= village.farmers.size { continue }
    sheet.open_gate(turn.gate, turn.start, turn.hours) catch _ { continue }
  }

  for note in saved.marks {
    invariant sheet.crossed.is_empty()

    if sheet.has_cell(note.cell) { sheet.set_mark(note.cell, note.mark) }
  }

  for gate in 0..village.farmers.size {
    invariant every other: Size {
      every turn: Turn {
        sheet.is_crossed(other, turn)
          == (other < gate and village.is_possible(other, turn) and saved.has_crossed(other, turn))
      }
    }

    named = village.possible_turns(gate).filter(turn => saved.has_crossed(gate, turn))

    sheet.set_crossed(gate, named, true)
  }

  sheet
}

pub fn Progress.has_solved(self, id: Id) -> Bool { @sheets.get(id.text())?.was_solved else false }

pub fn Progress.solved_count(self, level: Level) -> Int {
  @sheets.count((text, saved) => saved.was_solved and Id.parse(text)?.level == level)
}

// The first puzzle of a size that hasn't been solved, from a number on.
pub fn Progress.next_unsolved(self, level: Level, from: Int = 1) -> Id {
  var number = from
  while Number.of(number) is some(valid) {
    id = Id { level, number: valid }
    if not @has_solved(id) { return id }
    number += 1
  }

  Id { level, number: 1 }
}
