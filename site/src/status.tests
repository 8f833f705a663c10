import test_tabs { BrowserTab, css, open_tab, wait }
import ./rules/progress { Progress }
import ./testing/playing { cell, pick, remark, row, solve, title }
import ./testing/saves { draw_unheard, store, stored_text }
import ./testing/scenes { Scene, letter }
import ./testing/windows { open_window }

with test_tabs

const opening = "Drag along a farmer's row to open their gate. Match every gauge below, and let no reach spill. If you're unsure where to start, take a hint."

const cleared =
  "The sheet is cleared. Undo brings it back, until you reload or open another puzzle."

test "the tally counts every spill and matched gauge, and the remark names the first spill" {
  set_time_limit(120s)
  scene = Scene(each(scenes.samples))
  (village, readings, tab) = (scene.puzzle.village, scene.puzzle.readings, scene.open())
  var spills = List<(Size, Int)>()
  for hour in 0..village.day {
    for reach in 0..village.capacities.size {
      if scene.spills(reach, hour) { spills.push((reach, hour)) }
    }
  }

  met = readings.count(it => scene.load(it.spot.reach, it.spot.hour) == it.flow)
  expect tab.texts(css(".tally span"))
    == ["{met} of {readings.size} gauges", spills.size.with_noun("spill", "spills")]
  expect tab.is_visible("Next canal") == (scene.schedule == scene.puzzle.answer)

  (reach, hour) = spills.first() else return
  var parts = List<Text>()
  for gate, flow in scene.flows(reach, hour) {
    if flow > 0 { parts.push("{flow} for {village.farmers[gate].name}") }
  }

  expect remark(tab).replace(" and ", ", ")
    == "Reach {letter(reach)} spills at {hour + 6}:00. "
      + "It holds {village.capacities[reach]}, but is sent {parts.join(", ")}."
}

fn draw_and_start_over() -> BrowserTab {
  tab = open_tab("/")
  pick(tab, "Idris", 8, 9)
  tab.click("Start over")
  tab
}

test "Start over says that Undo brings the sheet back, until a reload" {
  tab = draw_and_start_over()
  expect row(tab, 1) == "........" and remark(tab) == cleared
  tab.click("Undo")
  expect row(tab, 1) == "..22...."
  expect remark(tab) == "Nothing spills so far. 2 farmers are still waiting for a turn."
  tab.click("Start over")
  tab.reload()
  expect row(tab, 1) == "........" and remark(tab) == opening
}

test "Start over's remark goes for good at a stroke or a hint, even one that changes nothing" {
  set_time_limit(120s)
  tab = draw_and_start_over()
  (hour, keys): (Int, List<Text>) =
    each((8, ["enter"]), (6, ["enter"]), (8, ["x", "ctrl+z"]), (8, ["h"]))
  for key in keys { tab.press_in(cell("Idris", hour), key) }
  expect remark(tab) != cleared
  tab.press("escape")
  expect remark(tab) == opening
}

test "Start over's remark outlasts looking around, and another tab's work on another sheet" {
  other = open_tab("/?canal=hamlet-1")
  tab = draw_and_start_over()
  tab.click("Shut")
  tab.click(cell("Reach C", 9))
  for key in ["escape", "ctrl+shift+z"] { tab.press(key) }
  other.press_in(cell("Idris", 12), "x")
  expect remark(tab) == cleared
}

test "Start over's remark takes the place of a hint" {
  tab = open_tab("/")
  for key in ["x", "h"] { tab.press_in(cell("Idris", 8), key) }
  expect remark(tab).starts_with("Look at Amina.")
  tab.click("Start over")
  expect remark(tab) == cleared and tab.is_visible("Hint")
}

test "Start over's remark doesn't come back with its puzzle" {
  tab = draw_and_start_over()
  for label in ["Next puzzle", "Previous puzzle"] {
    tab.click(label)
    expect remark(tab) == opening
  }
}

test "Start over's remark goes for good once another tab has changed the sheet" {
  (tab, other) = (draw_and_start_over(), open_tab("/"))
  pick(other, "Amina", 9, 13)
  expect remark(tab).starts_with("Nothing spills so far.")

  // The sheet is blank again and Undo works, but it would bring back the other tab's turn.
  tab.click("Clear Amina's turn")
  expect remark(tab) == opening and tab.is_enabled("Undo")
}

test "Start over promises nothing if another tab has already cleared the sheet, unheard" {
  tab = open_tab("/")
  pick(tab, "Idris", 8, 9)
  store(tab, Progress {}, is_heard: false)
  tab.click("Start over")
  expect remark(tab) == opening and tab.is_disabled("Undo")
}

test "Start over's remark is gone on coming back to a tab that missed a change to its sheet" {
  tab = draw_and_start_over()
  tab.hide()
  draw_unheard(tab)
  tab.show()
  expect row(tab, 0) == "...22222" and remark(tab).starts_with("Nothing spills so far.")
}

test "a puzzle with no gauge says so, as it opens and when it's solved" {
  tab = open_tab("/?canal=spring-216")
  expect tab.texts(css(".tally span")) == ["No gauges", "0 spills"]
  expect remark(tab)
    == "Drag along a farmer's row to open their gate. This canal has no gauges, so the narrow reaches are your only clues."
  expect tab.texts(css(".legend")) == ["Point at any cell to trace its water."]
  pick(tab, "Amina", 11, 13)
  pick(tab, "Idris", 9, 13)
  pick(tab, "Leila", 9, 11)
  expect remark(tab) == "Every field has its share, and nothing spills. The schedule is rebuilt!"

  tab.visit("/?canal=spring-1")
  expect tab.texts(css(".tally span")) == ["1 of 3 gauges", "0 spills"] and remark(tab) == opening
  expect tab.count(css(".legend .gauge")) == 3
  solve(tab)
  expect remark(tab)
    == "Every field has its share, and every gauge agrees. The schedule is rebuilt!"
}

fn speaks_of_gauges(tab: BrowserTab) -> Bool {
  words = tab.texts(css(".desk")).join("").lower_ascii().replace("no gauges", "")
  words.contains("gauge") or words.contains("matched")
}

test "from the first hint to the last, the desk speaks of gauges just when the puzzle has one" {
  set_time_limit(120s)
  (name, has_gauge) = each(("spring-216", false), ("hamlet-2449", false), ("spring-21", true))
  tab = open_tab("/?canal={name}")
  expect (tab.count(css(".cell .gauge")) > 0) == has_gauge
  loop {
    expect speaks_of_gauges(tab) == has_gauge
    if tab.is_visible("Next canal") { break }
    tab.click(css(".next"))
  }
}

test "only the schedule that meets the gauges wins" {
  tab = open_tab("/")
  solve(tab)
  expect remark(tab).ends_with("The schedule is rebuilt!")
  pick(tab, "Amina", 8, 12)
  expect remark(tab) == "The gauge on reach B read 0 at 7:00, but your schedule sends 2."
}

test "a double click on the last hint doesn't skip the ending" {
  tab = open_tab("/")
  for _ in 0..9 { tab.click(css(".next")) }
  tab.double_click("Fill it in")
  expect title(tab) == "No. 1 ✓"
}

test "a double click on Hint points out a wrong turn, and doesn't clear it" {
  tab = open_tab("/")
  pick(tab, "Idris", 8, 9)
  tab.double_click("Hint")
  expect row(tab, 1) == "..22...." and tab.is_visible("Clear it")
}

test "a double click only changes the sheet if the button said that it would" {
  set_time_limit(120s)
  tab = open_tab("/")
  tab.set_reduced_motion(true)
  pick(tab, "Idris", 8, 9)
  tab.right_click(cell("Leila", 9))
  var seen = Set<Text>()
  while not tab.is_visible("Next canal") {
    (label, before) = (tab.texts(css(".next"))[0], stored_text(tab))
    seen.add(label)
    tab.double_click(label)
    expect (stored_text(tab) == before) == (label is "Hint" | "Go on")
    expect tab.address() == "/?canal=spring-1"
    wait(1s)
  }

  expect seen == Set.of(["Hint", "Go on", "Clear it", "Rub it out", "Fill it in"])
}

test "no button moves into Back's place when it goes" {
  tab = open_window(:mouse, each(1280, 390), 800)
  tab.visit("/")
  for label in ["Hint", "Go on"] { tab.click(label) }
  back = tab.bounding_box("Back")
  tab.click("Back")
  expect not tab.bounding_boxes(css(".remark button")).any(box => box.overlaps(back))
}
