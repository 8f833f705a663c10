// The switch that folds away the reaches with no gauge, and the line that names them.
import storage
import ../game
import ../hand
import ../rules/folds
import ../tutor/tutor
import ../words

// This is no part of a sheet, so it's kept apart from the progress.
live fewer_rows = storage.slot("fewer_rows", false)

live hinted: Size? = if tutor.page?.trace is some(:reach(spot)) { spot.reach } else { none }

pub live folded: List<Size> = if @fewer_rows.value {
  folds.foldable(game.village, game.puzzle.readings, hand.preview.schedule, @hinted)
} else {
  []
}

// A row that folds under the pointer would otherwise leave its trace and its amounts behind.
task stop_pointing {
  run while hand.pointed_spot is some(spot) and @folded.has(spot.reach)

  hand.point_at(none)
}

pub view FoldSwitch() {
  <div class="fold" role="gridcell">
    <label>
      <input
        type="checkbox"
        role="switch"
        checked={@fewer_rows.value}
        on.change={@fewer_rows.set(checked)}
        on.keydown.enter={if not event.repeat { @fewer_rows.set(not @fewer_rows.value) }}
      />
      "Fewer rows"
    </label>
    if not @folded.is_empty() {
      <p class="folded">"Folded: {words.listed(@folded.map(words.letter), "and")}"</p>
    }
  </div>
}
