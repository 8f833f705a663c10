// The one remark above the grid, and the buttons that go on from it.
import icons { Icon }
import ./game
import ./hand
import ./moves
import ./narration { Remark }
import ./rules/hints { Hint }
import ./tutor/hinting
import ./tutor/tutor

// What the remark's last button would do now.
type Next = start_hint | turn_page | follow(Hint) | next_canal

live remark = most_pressing_remark()

fn most_pressing_remark() -> Remark {
  if hand.complaint is some(text) { return Remark { text, tone: :trouble } }
  if hand.stroke is some(stroke) and stroke.stage == :waiting {
    return Remark { text: narration.half_picked(game.village.farmers[stroke.gate], stroke.from) }
  }

  if tutor.page is some(page) { return Remark { text: page.text, tone: :advice } }
  if game.offers_undo { return Remark { text: narration.cleared } }
  narration.verdict(game.village, game.puzzle.readings, hand.preview.schedule)
}

fn next_step() -> Next {
  if game.is_solved { return :next_canal }
  lesson = tutor.lesson else return :start_hint
  if tutor.pages_left > 0 { :turn_page } else { :follow(lesson.hint) }
}

table label(next: Next) -> Str {
  :start_hint                 => "Hint"
  :turn_page                  => "Go on"
  :follow(:wrong_turn(_))     => "Clear it"
  :follow(:wrong_mark(_))     => "Rub it out"
  :follow(:wrong_crossing(_)) => "Bring them back"
  :follow(:argument(_))       => "Fill it in"
  :next_canal                 => "Next canal"
}

fn go_on(event: PointerEvent) {
  next = next_step()

  // A double click's first half changes what the button does, so its second may only turn a page.
  if event.click_count > 1 and next is not :turn_page { return }

  match next {
    :start_hint | :turn_page => hinting.ask()
    :follow(_) => hinting.follow()
    :next_canal => moves.open_puzzle(game.saved.next_unsolved(game.id.level, from: game.id.number))
  }
}

// Back isn't on a hint's first page, so there it hands the focus on.
fn go_back() {
  hinting.turn_back()
  if tutor.lesson?.position == 0 { Window.focus("next") }
}

pub view Status() {
  <div class="remark tone-{@remark.tone.name}">
    <p role="status">{@remark.text}</p>
    // These come first, so that no other button slides under the pointer when they go.
    if tutor.lesson is some(lesson) and lesson.position > 0 {
      <div class="asides">
        <button class="small" on.click={go_back()}>"Back"</button>
        <button class="small" on.click={hinting.note()}>"Note it"</button>
      </div>
    }
    if tutor.lesson is not none {
      <button class="ghost icon" aria-label="Put the hint away" on.click={tutor.dismiss()}>
        <Icon name={icons.x}/>
      </button>
    }
    // It's all one button, so that it keeps the focus from one page of a hint to the next.
    <button id="next" class="next" class.primary={game.is_solved} on.click={go_on(event)}>
      {label(next_step())}
    </button>
  </div>
}
