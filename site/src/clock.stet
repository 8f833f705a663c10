// The time of day that the map shows.
import ./game

const hours_per_second = 1.3
const longest_frame_ms = 100.0

// Hours since dawn. It rests on a half hour, when each parcel is in the middle of its reach.
pub var now = 0.5

// This is the day's length once the day is over.
pub live hour = @now.floor().to_int_clamped(0, game.village.day)

pub live is_running = run.running

fn resting_time(wanted: Int) -> F64 { min(F64(wanted) + 0.5, F64(game.village.day)) }

action run(from: F64, to: F64) {
  restart if running

  @now = from
  var last_frame = await Window.next_frame()
  while @now < to {
    frame = await Window.next_frame()
    @now = min(to, @now + min(frame - last_frame, longest_frame_ms) / 1000.0 * hours_per_second)
    last_frame = frame
  }
}

pub fn show(wanted: Int) {
  run.stop()
  @now = resting_time(wanted)
}

// Plays some hours without being asked, unless the person has turned animations off.
fn replay(first: Int, last: Int) {
  if Window.matches_media("(prefers-reduced-motion: reduce)") {
    show(last)
  } else {
    run(F64(first), resting_time(last))
  }
}

// Shows a new turn's water coming down the canal, as far as its field or its first spill.
pub fn follow_water(gate: Size) {
  (village, schedule) = (game.village, game.sheet.schedule)
  turn = schedule[gate] else return
  if game.is_solved {
    replay(0, village.day)
  } else {
    spill = village.clashes(schedule).first_where(spot => village.flow_to(gate, schedule, spot) > 0)
    replay(
      turn.start - village.farmers[gate].distance(),
      if spill is some(spot) { Int(spot.hour) } else { turn.end() },
    )
  }
}

pub fn play_or_pause() {
  dusk = F64(game.village.day)
  if run.running {
    show(@hour)
  } else {
    run(if @now < dusk { @now } else { 0.0 }, dusk)
  }
}
