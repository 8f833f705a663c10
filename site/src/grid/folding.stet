// The switch that folds away the reaches with no gauge, and the line that names them.
import storage
import ../game
import ../rules/folds
import ../words

// This is no part of a sheet, so it's kept apart from the progress.
live fewer_rows = storage.slot("fewer_rows", false)

pub live folded: List<Size> = if @fewer_rows.value {
  folds.foldable(game.village, game.puzzle.readings)
} else {
  []
}

pub view FoldSwitch() {
  <label>
    <input
      type="checkbox"
      role="switch"
      checked={@fewer_rows.value}
      on.change={@fewer_rows.set(checked)}
      on.keydown.enter={if not event.repeat { @fewer_rows.set(not @fewer_rows.value) }}
    />
    "Fewer rows"
  </label>
}

pub view FoldedLine() {
  if not @folded.is_empty() {
    <p class="folded">"Folded: {words.listed(@folded.map(words.letter), "and")}"</p>
  }
}
