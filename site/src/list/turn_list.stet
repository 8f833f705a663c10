// One farmer's possible turns, laid out by flow.
import icons { Icon }
import ../game
import ../hand
import ../moves
import ../rules/notes { Standing }
import ../rules/turns { Turn }
import ../steady
import ../words

const list_id = "turn-list"

pub fn count_id(gate: Size) -> HtmlName { "count-{gate}" }

pub fn open_or_close(gate: Size) {
  if hand.list_gate == gate { return close(gate) }
  hand.show_list(gate)
  Window.focus(list_id)
}

fn close(gate: Size) {
  hand.show_list(none)
  Window.focus(count_id(gate))
}

// A press takes the focus from the grid, which ends its trace and so changes the sentence above the
// list. If that moved the list, the press's own click would miss.
fn end_trace() {
  steady.hold_list()
  hand.point_at(none)
}

pub view TurnList(gate: Size) {
  live name = game.village.farmers[gate].name
  live possible = game.village.possible_turns(gate)

  <section
    id={list_id}
    class="turn-list farmer-{gate}"
    aria-label="{@name}'s possible turns"
    tabindex="-1"
    on.mousedown={end_trace()}
    on.click={steady.hold_list()}
    on.keydown.escape={
      event.stop_propagation()
      close(gate)
    }
  >
    <div class="title">
      <h2>"{@name}'s possible turns"</h2>
      <p role="status">"{notes.turns_left(hand.preview, gate).size} of {@possible.size} left"</p>
      <button class="ghost icon small" aria-label="Close the list" on.click={close(gate)}>
        <Icon name={icons.x}/>
      </button>
    </div>
    for flow in Set.of(@possible.map(turn => turn.flow)).keys() {
      <Flow gate={gate} turns={@possible.filter(turn => turn.flow == flow)}/>
    }
    <p class="key">
      "Press a start to cross it off or bring it back, and its drop to draw it. "
      <span class="turn-crossed"><span class="start">"Crossed off"</span></span>
      <span class="turn-marked"><span class="start">"Against a mark"</span></span>
    </p>
  </section>
}

view Flow(gate: Size, turns: List<Turn>) {
  live shape = words.shape(turns[0])
  live is_crossed = turns.all(turn => game.sheet.is_crossed(gate, turn))

  <div class="one-flow" role="group" aria-label={@shape}>
    <div class="whole">
      <h3>{@shape}</h3>
      <button
        class="link"
        aria-label="{deed(@is_crossed)} all {@shape}"
        on.click={moves.set_crossed(gate, turns, not @is_crossed)}
      >
        "{deed(@is_crossed)} all"
      </button>
    </div>
    <ul>
      for turn in turns key turn.start { <Entry gate={gate} turn={turn}/> }
    </ul>
  </div>
}

view Entry(gate: Size, turn: Turn) {
  live standing = notes.standing(hand.preview, gate, turn)
  live is_drawn = hand.preview.schedule[gate] == turn
  live name = "{words.shape(turn)} from {words.time(turn.start)}"

  <li class="turn-{@standing.name}" class.drawn={@is_drawn}>
    <button
      class="plain start"
      aria-label="{deed(@standing == :crossed)} {@name}"
      aria-description={described(@standing)}
      on.click={moves.set_crossed(gate, [turn], @standing != :crossed)}
    >
      {words.time(turn.start)}
    </button>
    <button
      class="plain draw"
      aria-label="Draw {@name}"
      aria-current={@is_drawn}
      on.click={moves.draw(gate, turn)}
    >
      <Icon name={icons.droplet}/>
    </button>
  </li>
}

fn deed(is_crossed: Bool) -> Str {
  if is_crossed { "Bring back" } else { "Cross off" }
}

table described(standing: Standing) -> Str {
  :left    => "left"
  :crossed => "crossed off"
  :marked  => "against a mark"
}
