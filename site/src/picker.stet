// Chooses a size of canal, and one of its numbered puzzles.
import icons { Icon }
import ./game
import ./moves
import ./rules/puzzles { Id, Level, Number }

pub view Picker() {
  <div class="segmented" role="group" aria-label="Size of canal">
    for level in Level.all {
      solved = game.saved.solved_count(level)
      <button
        aria-label={level.title}
        aria-pressed={level == game.id.level}
        data-tip="{level.gates} gates, {solved} solved"
        on.click={if level != game.id.level { moves.open_puzzle(game.saved.next_unsolved(level)) }}
      >
        {level.title}
        if solved > 0 { <span class="badge success">"{solved}"</span> }
      </button>
    }
  </div>
  <div class="numbers">
    <Step label="Previous puzzle" by={-1}><Icon name={icons.chevron_left}/></Step>
    <b class.solved={game.saved.has_solved(game.id)}>
      "No. {game.id.number}"
      if game.saved.has_solved(game.id) { " ✓" }
    </b>
    <Step label="Next puzzle" by={1}><Icon name={icons.chevron_right}/></Step>
  </div>
}

view Step(label: Str, by: Int, children: view()) {
  live number = Number.of(game.id.number + by)

  <button
    class="ghost icon"
    aria-label={label}
    disabled={@number is none}
    on.click={if @number is some(number) { moves.open_puzzle(Id { ..game.id, number }) }}
  >
    children()
  </button>
}
