// The hint that's being shown, and how far into it the player has read.
import ../game
import ../rules/hints { Hint }
import ../rules/puzzles { Id }
import ../rules/sheets { Cell, Mark, Sheet }
import ./lessons { Page }

pub data Lesson { id: Id, sheet: Sheet, hint: Hint, pages: List<Page>, position: Size = 0 }

var asked: Lesson? = none

pub live lesson: Lesson? = if @asked is some(asked) and still_applies(asked) { asked } else { none }
pub live page = @lesson.map(it => it.pages[it.position])
pub live pages_left = @lesson.map(it => it.pages.size - 1 - it.position) else 0

// Without this, Undo would bring an old hint back.
task forget {
  run while @lesson is none

  @asked = none
}

// The player can add notes along with an argument, and not lose their place in it. But it no longer
// follows once they bring back a turn that it started without.
fn still_applies(given: Lesson) -> Bool {
  if given.id != game.id or given.sheet.schedule != game.sheet.schedule { return false }
  match given.hint {
    :wrong_turn(_) => true
    :wrong_mark(_) | :wrong_crossing(_) => given.sheet == game.sheet
    :argument(argument) => argument.covers(game.sheet)
  }
}

// Starts a hint, or turns the page of the one that's showing.
pub fn ask() {
  if @lesson is some(lesson) {
    @asked = Lesson { ..lesson, position: min(lesson.position + 1, lesson.pages.size - 1) }
  } else if hints.hint_for(game.puzzle, game.sheet) is some(hint) {
    @asked = Lesson {
      id: game.id,
      sheet: game.sheet,
      hint,
      pages: lessons.pages_of(hint, game.village),
    }
  }
}

pub fn turn_back() {
  if @lesson is some(lesson) and lesson.position > 0 {
    @asked = Lesson { ..lesson, position: lesson.position - 1 }
  }
}

pub fn dismiss() { @asked = none }

// What the hint has shown so far about a cell, in a row that has no turn yet. A mark that it
// started from is still the player's own.
pub fn mark_for(cell: Cell) -> Mark? {
  turns = try (try @page).known.get(cell.gate)
  if game.sheet.schedule[cell.gate] is not none { return none }
  if (try @lesson).sheet.marks.has(cell) { return none }
  if cell.hour < game.village.farmers[cell.gate].distance() { return none }
  hints.certainty(turns, cell.hour)
}
