// What a hint's buttons do. tutor.stet keeps the hint itself.
import ../clock
import ../game
import ../hand
import ./tutor

// Starts a hint, or goes on to its next page.
pub fn ask() {
  game.stop_offering_undo()
  tutor.ask()
  look_at_hint()
}

pub fn turn_back() {
  tutor.turn_back()
  look_at_hint()
}

fn look_at_hint() {
  hand.let_go()
  hand.point_at(none)
  if hand.traced is some(:reach(spot)) { clock.show(spot.hour) }
}

pub fn note() {
  hand.let_go()
  game.change(it => if tutor.lesson is some(lesson) and lesson.hint is :argument(argument) {
    argument.note(lesson.position, edit it)
  })
}

pub fn follow() {
  hand.let_go()

  // The hint is looked up once the sheet is fresh, since it may no longer apply.
  var advised: Size? = none
  game.change(it => if tutor.lesson is some(lesson) { advised = lesson.hint.apply(edit it) })
  if advised is some(gate) { clock.follow_water(gate) }
}
