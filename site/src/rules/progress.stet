// What's kept in the browser between visits.
import json { Json }
import ./puzzles { Id, Level, Number }
import ./sheets { Cell, Mark, Sheet }
import ./turns { Hours }
import ./villages { Village }

pub data SavedTurn { gate: Size, start: Hours, hours: Hours }
pub data SavedMark { cell: Cell, mark: Mark }

pub data SavedSheet {
  turns: List<SavedTurn> = [],
  marks: List<SavedMark> = [],
  was_solved: Bool = false,
}

// Each sheet is kept under its puzzle's `Id.text`.
pub data Progress { last_opened: Text = "", sheets: Map<Text, SavedSheet> = Map() }

Progress is Json

pub fn Progress.keep(edit self, id: Id, sheet: Sheet, is_solved: Bool) {
  @last_opened = id.text()
  edit saved = @sheets.get_or_insert(id.text(), SavedSheet {})
  saved.turns.clear()
  for gate, entry in sheet.schedule {
    if entry is some(turn) {
      saved.turns.push(SavedTurn { gate, start: turn.start, hours: turn.hours })
    }
  }

  saved.marks = sheet.marks.map((cell, mark) => SavedMark { cell, mark })
  if is_solved { saved.was_solved = true }
}

// What's saved may have been edited by hand, so a turn or a mark that doesn't fit this puzzle is
// left out.
pub fn Progress.sheet_for(self, id: Id, village: Village) -> Sheet {
  claim result.village == village

  var sheet = Sheet(village)
  saved = @sheets.get(id.text()) else return sheet
  for turn in saved.turns {
    if turn.gate >= village.farmers.size { continue }
    sheet.open_gate(turn.gate, turn.start, turn.hours) catch _ { continue }
  }

  for note in saved.marks {
    if sheet.has_cell(note.cell) { sheet.set_mark(note.cell, note.mark) }
  }

  sheet
}

pub fn Progress.has_solved(self, id: Id) -> Bool { @sheets.get(id.text())?.was_solved else false }

pub fn Progress.solved_count(self, level: Level) -> Int {
  @sheets.count((text, saved) => saved.was_solved and Id.parse(text)?.level == level)
}

// The first puzzle of a size that hasn't been solved, from a number on.
pub fn Progress.next_unsolved(self, level: Level, from: Int = 1) -> Id {
  var number = from
  while Number.of(number) is some(valid) {
    id = Id { level, number: valid }
    if not @has_solved(id) { return id }
    number += 1
  }

  Id { level, number: 1 }
}
