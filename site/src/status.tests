import test_tabs { css }
import ./playing { remark }
import ./scenes { Scene, letter }

with test_tabs

test "the tally counts every spill and matched gauge, and the remark names the first spill" {
  set_time_limit(120s)
  scene = Scene(each(scenes.samples))
  (village, readings, tab) = (scene.puzzle.village, scene.puzzle.readings, scene.open())
  var spills = List<(Size, Int)>()
  for hour in 0..village.day {
    for reach in 0..village.capacities.size {
      if scene.spills(reach, hour) { spills.push((reach, hour)) }
    }
  }

  met = readings.count(it => scene.load(it.spot.reach, it.spot.hour) == it.flow)
  expect tab.texts(css(".tally span"))
    == ["{met} of {readings.size} gauges", spills.size.with_noun("spill", "spills")]
  expect tab.is_visible("Next canal") == (scene.schedule == scene.puzzle.answer)

  (reach, hour) = spills.first() else return
  var parts = List<Text>()
  for gate, flow in scene.flows(reach, hour) {
    if flow > 0 { parts.push("{flow} for {village.farmers[gate].name}") }
  }

  expect remark(tab).replace(" and ", ", ")
    == "Reach {letter(reach)} spills at {hour + 6}:00. "
      + "It holds {village.capacities[reach]}, but is sent {parts.join(", ")}."
}
