import icons { Icon }
import ../clock
import ../game
import ../words

pub view Timeline() {
  live label = if clock.hour < game.village.day { words.time(clock.hour) } else { "Done" }

  <div class="timeline">
    <button on.click={clock.play_or_pause()}>
      if clock.is_running {
        <Icon name={icons.pause}/>
        "Pause"
      } else {
        <Icon name={icons.play}/>
        "Run the day"
      }
    </button>
    <input
      type="range"
      aria-label="Hour on the map"
      aria-valuetext={@label}
      min="0"
      max={game.village.day}
      value={clock.hour}
      on.input={clock.show(value)}
    />
    <b>{@label}</b>
  </div>
}
