import icons { Icon }
import ./game
import ./hand
import ./moves
import ./rules/strokes { Tool }

live unmatched = game.village.mismatches(hand.preview.schedule, game.puzzle.readings).size
live spills = game.village.clashes(hand.preview.schedule).size

pub view Toolbar() {
  <div class="toolbar">
    <div class="segmented" role="group" aria-label="What to draw">
      <ToolButton tool={:water} tip="Draw a farmer's turn">
        <Icon name={icons.droplet}/>"Water"
      </ToolButton>
      <ToolButton tool={:pencil(:shut)} tip="Pencil in hours when a gate must be shut">
        <Icon name={icons.x}/>"Shut"
      </ToolButton>
      <ToolButton tool={:pencil(:open)} tip="Pencil in hours when a gate must be open">
        <Icon name={icons.circle}/>"Open"
      </ToolButton>
    </div>
    <div class="history">
      <button
        class="ghost icon"
        aria-label="Undo"
        data-tip="Undo"
        disabled={not game.history.can_undo()}
        on.click={moves.undo()}
      >
        <Icon name={icons.undo_2}/>
      </button>
      <button
        class="ghost icon"
        aria-label="Redo"
        data-tip="Redo"
        disabled={not game.history.can_redo()}
        on.click={moves.redo()}
      >
        <Icon name={icons.redo_2}/>
      </button>
      <button
        class="ghost icon"
        aria-label="Start over"
        data-tip="Start over"
        disabled={game.sheet.is_blank()}
        on.click={moves.start_over()}
      >
        <Icon name={icons.eraser}/>
      </button>
    </div>
    <p class="tally">
      gauges = game.puzzle.readings.size
      if gauges == 0 {
        <span>"No gauges"</span>
      } else {
        <span>"{gauges - @unmatched} of {gauges} gauges"</span>
      }
      <span class.danger={@spills > 0}>{@spills.with_noun("spill", "spills")}</span>
    </p>
  </div>
}

view ToolButton(tool: Tool, tip: Str, children: view()) {
  <button aria-pressed={hand.tool == tool} data-tip={tip} on.click={hand.pick_up(tool)}>
    children()
  </button>
}
