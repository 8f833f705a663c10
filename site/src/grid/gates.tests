import test_tabs { css, open_blank_tab, open_tab, wait }
import ../checks/lists
import ../checks/waterworks
import ../rules/progress { Progress }
import ../rules/puzzles { Id, Level, Puzzle }
import ../testing/playing { amounts, cell, counts, open_list, pick, row }
import ../testing/saves { store }
import ../testing/scenes { Scene, letter }
import ../testing/windows { Pointer, middle, open_window, press_at, scroll_to }

with test_tabs

test "every gate's row shows its route, its share, its first possible hour and its turn" {
  set_time_limit(120s)
  scene = Scene(each(scenes.samples))
  (village, land, tab) = (scene.puzzle.village, scene.puzzle.land, scene.open())
  for gate, farmer in village.farmers {
    (line, entry) = (".gate.farmer-{gate}", scene.schedule[gate])
    route = land.plots[gate].route.map(letter).join("›")
    expect tab.texts(css("{line} .name small, {line} .share")) == [route, "{farmer.share}"]
    expect tab.count(css("{line} .early")) == waterworks.hours_from_sluice(land, gate)

    flows = List.filled_by(village.day, hour => waterworks.taken(entry, hour))
    expect tab.texts(css("{line} .cell")) == flows.map(flow => if flow > 0 { "{flow}" } else { "" })
    sum: List<Text> = if entry is some(turn) { ["{turn.flow} × {turn.hours}h"] } else { [] }
    expect tab.texts(css("{line} .sum span")) == sum
  }
}

test "pointing at a reach shows what each farmer below it could have there" {
  tab = open_tab("/")
  tab.hover(cell("Reach B", 7))
  expect amounts(tab) == ["0 or 2", "", ""]
  tab.hover(cell("Reach A", 7))
  expect amounts(tab) == ["2", "0, 1 or 2", "0, 1 or 2"]
  expect tab.is_visible("could have in A at 7:00")
  open_list(tab, "Leila")
  tab.click("Cross off all 1 × 4h")
  open_list(tab, "Idris")
  tab.click("Draw 2 × 2h from 10:00")
  tab.hover(cell("Reach A", 7))
  expect amounts(tab) == ["2", "0", "0 or 2"] and counts(tab) == [2, 8, 4]
  tab.hover(cell("Idris", 9))
  expect amounts(tab) == ["", "", ""]
}

test "a farmer with no turn left has no amounts, until one is drawn, even one that spills" {
  tab = open_tab("/")
  tab.press_in(cell("Amina", 11), "x")
  tab.focus(cell("Reach B", 7))
  expect amounts(tab) == ["none left", "", ""]
  pick(tab, "Amina", 8, 8)
  tab.focus(cell("Reach B", 7))
  expect amounts(tab) == ["10", "", ""] and counts(tab) == [0, 8, 6]
}

test "whatever is on the sheet, every count and amount is the model's" {
  set_time_limit(120s)
  (level, seed) = each((Level.spring, 1), (Level.hamlet, 2), (Level.valley, 3))
  id = Id { level, number: 7 }
  (puzzle, tab) = (Puzzle(id), open_blank_tab())
  sheet = lists.scribbled(puzzle, seed, false)
  var saved = Progress {}
  saved.keep(id, sheet, false)
  store(tab, saved)
  tab.visit("/")

  left = List.filled_by(sheet.schedule.size, gate => lists.left(puzzle, sheet, gate))
  expect counts(tab) == left.map(turns => turns.size)
  for reach in 0..puzzle.village.capacities.size {
    for hour in [0, 3 + reach, puzzle.village.day - 1] {
      tab.focus(cell("Reach {letter(reach)}", hour + 6))
      for gate, shown in amounts(tab) {
        turns: List<Turn> = if sheet.schedule[gate] is some(drawn) { [drawn] } else { left[gate] }
        flows = Set.of(turns.map(it => waterworks.carried(puzzle.land, gate, it, reach, hour)))
        expect shown.replace(" or ", ", ")
          == if waterworks.hours_to_gate(puzzle.land, reach, gate) is none {
            ""
          } else if turns.is_empty() {
            "none left"
          } else {
            flows.keys().sorted().map(flow => "{flow}").join(", ")
          }
      }
    }
  }
}

test "on a tablet, a tap that's high or low on a ✕ clears that farmer's turn" {
  set_time_limit(120s)
  tab = open_window(:finger, 1280, 800)
  tab.visit("/?canal=valley-7")
  for name in ["Amina", "Idris"] {
    for hour in [10, 11] { tab.tap(cell(name, hour)) }
  }

  for (name, below, kept) in [
    ("Amina", 9.0, "2 × 2h"), ("Amina", 12.0, "2 × 2h"), ("Idris", -9.0, "3 × 2h"),
  ] {
    expect tab.texts(css(".sum span")) == ["3 × 2h", "2 × 2h"]
    (x, y) = middle(tab.bounding_box("Clear {name}'s turn"))
    press_at(tab, :finger, x, y + below)
    expect tab.texts(css(".sum span")) == [kept]
    tab.tap("Undo")
  }
}

test "a tap in a row that has no ✕ doesn't go to the next row's" {
  tab = open_window(:finger, 1280, 800)
  tab.visit("/?canal=valley-7")
  pick(tab, "Idris", 10, 11)
  (x, y) = middle(tab.bounding_box("Clear Idris's turn"))
  press_at(tab, :finger, x, y - 21.0)
  expect row(tab, 1) == "....22........"
}

// Idris has a neighbor on each side. His own turn comes and goes with the presses, and so does his
// ✕.
test "in every size and window, no press along the edges of a row changes another's turn" {
  set_time_limit(120s)
  (name, pointer, width) = each(
    ("valley-4", Pointer.finger, 1280),
    ("valley-4", Pointer.mouse, 1280),
    ("village-2", Pointer.finger, 800),
    ("hamlet-1", Pointer.finger, 360),
    ("spring-2", Pointer.finger, 1280),
  )
  tab = Scene((name, :rush)).open_in(open_window(pointer, width, 800))
  tab.set_reduced_motion(true)
  tab.set_frame_rate(2)
  (line, others) = (".gate.farmer-1", css(".gate:not(.farmer-1) .flowing"))
  scroll_to(tab, css(line), 400.0)
  turns = tab.texts(others)
  for column in ["Clear Amina's turn", cell("Idris", 13)] {
    (x, _) = middle(tab.bounding_box(column))
    for inset in [1.5, 6.0] {
      for is_top in [false, false, true, true] {
        box = tab.bounding_box(css(line))
        press_at(tab, pointer, x, if is_top { box.y + inset } else { box.y + box.height - inset })
        expect tab.texts(others) == turns

        // Stet ignores a press that comes just after one on another control in the same place.
        wait(1s)
      }
    }
  }

  expect tab.texts(css("{line} .flowing")).size == 1 and tab.count(css("#gate-1-7 .flowing")) == 1
}

test "a tap above a half-picked turn doesn't end it, and a key still presses a ✕" {
  tab = open_window(:finger, 360, 800)
  tab.visit("/")
  scroll_to(tab, cell("Idris", 9), 400.0)
  tab.tap(cell("Idris", 9))
  box = tab.bounding_box(cell("Idris", 12))
  press_at(tab, :finger, middle(box).0, box.y - 4.0)
  expect row(tab, 1) == "........"
  tab.tap(cell("Idris", 10))
  expect row(tab, 1) == "...22..."
  tab.tap(cell("Leila", 10))
  tab.press_in("Clear Idris's turn", "enter")
  expect row(tab, 1) == "........"
}
