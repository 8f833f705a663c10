// The keys that work anywhere on the page.
import widgets/shortcuts { Command }
import ./clock
import ./hand
import ./moves
import ./tutor/hinting
import ./tutor/tutor

pub type Action = water | shut | open | cancel | undo | redo | play | hint

pub const all: List<Command<Action>> = [
  Command { id: Action.water, label: "Draw turns", keys: "1" },
  Command { id: Action.shut, label: "Pencil in shut hours", keys: "2" },
  Command { id: Action.open, label: "Pencil in open hours", keys: "3" },
  Command { id: Action.cancel, label: "Cancel", keys: "escape" },
  Command { id: Action.undo, label: "Undo", keys: "mod+z" },
  Command { id: Action.redo, label: "Redo", keys: "mod+shift+z" },
  Command { id: Action.play, label: "Run or pause the day", keys: "p" },
  Command { id: Action.hint, label: "Take a hint", keys: "h" },
]

var listener = shortcuts.Listener()

pub fn press_key(event: KeyEvent) {
  chosen = @listener.press(event, all) else return
  match chosen {
    :water => hand.pick_up(:water)
    :shut => hand.pick_up(:pencil(:shut))
    :open => hand.pick_up(:pencil(:open))
    :cancel => if hand.stroke is not none or hand.complaint is not none {
      hand.let_go()
    } else if tutor.lesson is not none {
      tutor.dismiss()
    } else {
      hand.show_list(none)
    }
    :undo => moves.undo()
    :redo => moves.redo()
    :hint => hinting.ask()
    :play => clock.play_or_pause()
  }
}
