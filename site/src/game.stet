// The puzzle that's open, and the player's sheet for it.
import router
import storage
import tab
import extra/undo
import ./rules/progress { Progress }
import ./rules/puzzles { Id, Puzzle }
import ./rules/sheets { Sheet }

const first_puzzle = Id { level: :spring, number: 1 }
const storage_key = "progress"

pub var history = undo.History<Sheet>.new()

// The sheet as this tab left it, which is where its history leads.
var last_written: Sheet? = none

// Start over made the latest change, and the player hasn't gone on to anything else.
var was_just_cleared = false

pub live offers_undo = @was_just_cleared and @history.can_undo()

live slot = storage.slot(
  storage_key,
  Progress {},
  from_text: progress.salvage,
  on.outside_change: forget_stale_history(),
)

pub live saved = @slot.value

pub var id =
  Id.parse(router.query("canal") else "") else Id.parse(@saved.last_opened) else first_puzzle

pub live puzzle = Puzzle(@id)
pub live village = @puzzle.village
pub live sheet = @saved.sheet_for(@id, @village)
pub live is_solved = @village.is_solved_by(@sheet.schedule, @puzzle.readings)

// The address always names the puzzle, so that it can be sent to a friend.
task keep_address {
  restart on @id

  router.replace("?canal={@id.text()}")
}

// A tab that was frozen would otherwise go on offering an Undo that another's save has ruled out.
task catch_up {
  run while tab.visible

  @slot.read_again()
}

// Once another tab has changed this sheet, Undo would erase that tab's work.
fn forget_stale_history() {
  if @sheet != @last_written { @history.clear() }
}

pub fn open(chosen: Id) {
  @id = chosen
  @history.clear()
  store(it => it.last_opened = chosen.text())
}

// Every edit starts from the newest sheet, since a tab that was frozen isn't told of others' saves.
pub fn change<E>(make_change: fn(edit Sheet) fails E) fails E {
  @slot.read_again()
  var changed = copy @sheet
  make_change(edit changed)
  if changed == @sheet { return }
  @history.record(@sheet)
  save(changed)
}

pub fn clear() {
  change(it => it = Sheet(@village))
  @was_just_cleared = true
}

pub fn stop_offering_undo() { @was_just_cleared = false }

pub fn step_back() {
  @slot.read_again()
  var earlier = copy @sheet
  if @history.undo(edit earlier) { save(earlier) }
}

pub fn step_forward() {
  @slot.read_again()
  var later = copy @sheet
  if @history.redo(edit later) { save(later) }
}

fn save(changed: Sheet) {
  (current, solves) = (@id, @village.is_solved_by(changed.schedule, @puzzle.readings))
  @last_written = changed
  stop_offering_undo()
  store(it => it.keep(current, changed, solves))
}

// Every save goes through here, since it writes over any sheet that couldn't be read. The slot only
// sets aside text of which nothing could be.
fn store(make_change: pure fn(edit Progress)) {
  @slot.read_again()
  is_set_aside = @saved.unread is some(text) and Storage.set(:local, "{storage_key}.unread", text)
  @slot.change(it => {
    if is_set_aside { it.unread = none }
    make_change(edit it)
  })
}
