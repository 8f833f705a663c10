import test_tabs { css, open_tab }
import ../checks/waterworks
import ../rules/progress { SavedCrossing, SavedSheet, SavedTurn }
import ../rules/puzzles { Level, Puzzle }
import ../testing/playing { cell, counts, open_list, pick, remark, row, solve }
import ../testing/saves { one_sheet, store }

with test_tabs

test "a hint explains a turn a step at a time, and fills it in only when asked" {
  tab = open_tab("/")
  tab.click("Hint")
  expect remark(tab)
    == "Look at Amina. The narrowest reach on the way holds 2, "
      + "so a share of 10 only fits the day as 2 × 5h."
  tab.click("Go on")
  expect remark(tab)
    == "Reach B read 0 at 7:00, so Amina's gate is shut at 8:00. "
      + "That leaves one turn: 2 an hour from 9:00 until 14:00."
  expect tab.count(css("#reach-1-1.traced, #gate-0-2.traced .mark-shut")) == 2
  expect tab.count(css(".farmer-0 .mark-open")) == 5 and row(tab, 0) == "........"
  tab.click("Fill it in")
  expect row(tab, 0) == "...22222" and tab.count(css(".mark")) == 0
  tab.click("Undo")
  expect tab.is_visible("Hint")
}

test "a hint allows for other farmers' water" {
  tab = open_tab("/")
  for label in ["Hint", "Go on", "Fill it in", "Hint", "Go on", "Fill it in", "Hint", "Go on"] {
    tab.click(label)
  }

  expect remark(tab)
    == "Reach C read 2 at 9:00, and others could account for none of it, "
      + "so Idris's gate takes 2 at 10:00. Idris has 2 possible turns left."
  tab.click("Go on")
  expect remark(tab).starts_with(
    "Reach A holds 4, and at 7:00 others need at least 4, so Idris's gate is shut at 9:00."
  )
  tab.click("Fill it in")
  expect tab.is_visible("Next canal")
}

test "a hint clears up mistakes first" {
  tab = open_tab("/")
  pick(tab, "Idris", 8, 9)
  tab.right_click(cell("Leila", 9))
  tab.click("Hint")
  expect remark(tab) == "Idris's turn isn't the one in the lost schedule."
  tab.click("Clear it")
  tab.click("Hint")
  expect remark(tab) == "Your mark for Leila at 9:00 is mistaken."
  tab.click("Rub it out")
  expect tab.count(css(".flowing, .mark")) == 0
}

test "a stray mark isn't called a mistake once the puzzle is solved" {
  tab = open_tab("/")
  tab.right_click(cell("Leila", 9))
  solve(tab)
  tab.press("h")
  expect remark(tab).ends_with("The schedule is rebuilt!")
}

test "a hint stays through penciling, but not through Escape or a change of puzzle" {
  tab = open_tab("/")
  tab.press("h")
  tab.press_in(cell("Amina", 8), "x")
  expect tab.is_visible("Go on")
  tab.press("escape")
  tab.click("Hint")
  tab.click("Next puzzle")
  expect not tab.is_visible("Go on")
}

test "on every page of every hint, the marks that it shows are true of the answer" {
  set_time_limit(120s)
  id = Id { level: each(Level.hamlet, Level.village), number: 2 }
  (puzzle, tab) = (Puzzle(id), open_tab("/?canal={id.text()}"))
  tab.set_reduced_motion(true)
  var untrue = List<Text>(), shown = 0
  for gate, turn in puzzle.answer {
    for hour in 0..puzzle.village.day {
      mark = if waterworks.taken(turn, hour) > 0 { "shut" } else { "open" }
      untrue.push("#gate-{gate}-{hour} .mark-{mark}")
    }
  }

  while not tab.is_visible("Next canal") {
    tab.click(css(".next"))
    expect tab.count(css(untrue.join(", "))) == 0
    shown += tab.count(css(".mark"))
  }

  expect shown > 0
}

test "a crossed-off answer is pointed out after a wrong mark, and doesn't stop a win" {
  tab = open_tab("/")
  open_list(tab, "Idris")
  for turn in ["2 × 2h from 10:00", "1 × 4h from 8:00"] { tab.click("Cross off {turn}") }
  tab.press_in(cell("Amina", 11), "x")
  expect tab.texts(css(".count")) == ["0 left", "6 left", "6 left"]
  tab.click("Hint")
  expect remark(tab) == "Your mark for Amina at 11:00 is mistaken."
  tab.click("Rub it out")
  tab.click("Hint")
  expect remark(tab) == "One of the turns that you crossed off for Idris is the real one."
  tab.click("Bring them back")
  expect counts(tab) == [2, 8, 6] and tab.is_visible("Hint")
  tab.click("Undo")
  solve(tab)
  expect remark(tab).ends_with("The schedule is rebuilt!") and counts(tab) == [2, 6, 6]
}

test "a hint starts from the notes" {
  tab = open_tab("/")
  tab.press_in(cell("Amina", 8), "x")
  tab.click("Hint")
  expect remark(tab) == "Look at Amina. Your notes leave one turn: 2 an hour from 9:00 until 14:00."
  tab.click("Fill it in")
  pick(tab, "Leila", 9, 10)
  open_list(tab, "Idris")
  tab.click("Cross off all 1 × 4h")
  tab.press_in(cell("Idris", 10), "o")
  tab.click("Hint")
  expect remark(tab) == "Look at Idris. Your notes leave 2 turns."
  tab.click("Go on")
  expect remark(tab).ends_with(
    "so Idris's gate is shut at 9:00. That leaves one turn: 2 an hour from 10:00 until 12:00."
  )
  expect tab.count(css("#gate-1-4 .mark-open, #gate-1-5 .mark-open")) == 2
  expect tab.count(css("#gate-1-4 .hinted")) == 0 and tab.count(css("#gate-1-5 .hinted")) == 1
}

test "a hint stays while notes are added or those are undone, and goes with one that it rests on" {
  (tab, other) = (open_tab("/"), open_tab("/"))
  tab.press_in(cell("Amina", 8), "x")
  tab.click("Hint")
  tab.press_in(cell("Idris", 8), "x")
  tab.click("Undo")
  expect tab.is_visible("Fill it in")
  if each(true, false) { tab.click("Undo") } else { other.click("Start over") }
  expect tab.is_visible("Hint") and counts(tab) == [2, 8, 6]
}

test "Back turns a page back, and Note it crosses off what the pages so far rule out" {
  set_time_limit(120s)
  tab = open_tab("/?canal=valley-7")
  tab.set_reduced_motion(true)
  for label in ["Hint", "Go on", "Go on", "Go on"] { tab.click(label) }
  expect remark(tab).ends_with("Idris has 2 possible turns left.")
  expect counts(tab) == [44, 32, 36, 20, 29, 16, 10, 11]
  tab.click("Back")
  tab.click("Note it")
  expect remark(tab).ends_with("Zahra has 18 possible turns left.")
  expect counts(tab)[4] == 18 and counts(tab)[1] == 32
  for label in ["Go on", "Note it"] { tab.click(label) }
  noted = counts(tab)
  expect noted[1] == 2
  for label in ["Go on", "Fill it in"] { tab.click(label) }
  expect row(tab, 4) == "....444......." and counts(tab) == noted and noted[4] == 18

  while not tab.is_visible("Next canal") {
    tab.click(css(".next"))
    expect not remark(tab).contains("Idris's gate takes 1 at 18:00")
  }
}

test "Back and Note it work by keyboard after the first page, and noting is one step to undo" {
  tab = open_tab("/")
  tab.press_in("Hint", "enter")
  opening = remark(tab)
  expect not tab.is_visible("Back") and not tab.is_visible("Note it")
  for key in ["enter", "shift+tab", "shift+tab", "enter", "enter"] { tab.press(key) }
  expect counts(tab) == [1, 8, 6] and tab.is_focused("Note it") and row(tab, 0) == "........"
  tab.press("ctrl+z")
  expect counts(tab) == [2, 8, 6] and tab.is_disabled("Undo") and tab.is_visible("Fill it in")
  for key in ["shift+tab", "enter"] { tab.press(key) }
  expect remark(tab) == opening and tab.is_focused("Go on") and not tab.is_visible("Back")
}

test "Note it keeps a crossing that this tab hadn't seen, and notes nothing for a stale hint" {
  tab = open_tab("/")
  for label in ["Hint", "Go on"] { tab.click(label) }
  (unseen, left) = each(
    (SavedSheet { crossed: [SavedCrossing { gate: 1, start: 2, hours: 2 }] }, [1, 7, 6]),
    (SavedSheet { turns: [SavedTurn { gate: 1, start: 2, hours: 2 }] }, [2, 8, 6]),
  )
  store(tab, one_sheet("spring-1", unseen), is_heard: false)
  tab.click("Note it")
  expect counts(tab) == left
}

test "a hint's mark hides one that's then pencilled in its cell, until the hint is put away" {
  tab = open_tab("/")
  for target in ["Hint", "Go on", "Open", cell("Amina", 8)] { tab.click(target) }
  expect tab.count(css("#gate-0-2 .mark-shut.hinted")) == 1 and counts(tab)[0] == 1
  expect tab.count(css("#gate-0-2 .mark-open")) == 0
  tab.click("Put the hint away")
  expect tab.count(css("#gate-0-2 .mark-open")) == 1 and tab.count(css(".mark")) == 1
  tab.click("Hint")
  expect remark(tab) == "Your mark for Amina at 8:00 is mistaken."
}
