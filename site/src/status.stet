import ./game
import ./hand
import ./narration { Remark }
import ./words

live remark = if hand.complaint is some(text) {
  Remark { text, tone: :trouble }
} else if hand.stroke is some(stroke) and stroke.stage == :waiting {
  name = game.village.farmers[stroke.gate].name
  Remark {
    text: "One end of {name}'s turn is the hour from {words.time(stroke.from)}. Now pick the other end.",
  }
} else {
  narration.progress(game.village, game.puzzle.readings, hand.sheet.schedule)
}

pub view Status() {
  <div class="remark tone-{@remark.tone.name}">
    <p role="status">{@remark.text}</p>
    if game.is_solved {
      <button
        class="primary"
        on.click={hand.open_puzzle(game.saved.next_unsolved(game.id.level, from: game.id.number))}
      >
        "Next canal"
      </button>
    }
  </div>
}
