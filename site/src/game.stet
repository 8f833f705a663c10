// The puzzle that's open, and the player's sheet for it.
import ./rules/puzzles { Id, Puzzle }
import ./rules/sheets { Sheet }

pub var puzzle = Puzzle(Id { level: :spring, number: 1 })
pub var sheet = Sheet(@puzzle.village)

pub live village = @puzzle.village
pub live is_solved = @village.is_solved_by(@sheet.schedule, @puzzle.readings)

pub fn write(take changed: Sheet) { @sheet = changed }
