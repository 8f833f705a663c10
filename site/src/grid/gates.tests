import test_tabs { css, open_blank_tab, open_tab }
import ../checks/lists
import ../checks/waterworks
import ../rules/progress { Progress }
import ../rules/puzzles { Id, Level, Puzzle }
import ../testing/playing { amounts, cell, counts, open_list, pick }
import ../testing/saves { store }
import ../testing/scenes { Scene, letter }

with test_tabs

test "every gate's row shows its route, its share, its first possible hour and its turn" {
  set_time_limit(120s)
  scene = Scene(each(scenes.samples))
  (village, land, tab) = (scene.puzzle.village, scene.puzzle.land, scene.open())
  for gate, farmer in village.farmers {
    (line, entry) = (".gate.farmer-{gate}", scene.schedule[gate])
    route = land.plots[gate].route.map(letter).join("›")
    expect tab.texts(css("{line} .name small, {line} .share")) == [route, "{farmer.share}"]
    expect tab.count(css("{line} .early")) == waterworks.hours_from_sluice(land, gate)

    flows = List.filled_by(village.day, hour => waterworks.taken(entry, hour))
    expect tab.texts(css("{line} .cell")) == flows.map(flow => if flow > 0 { "{flow}" } else { "" })
    sum: List<Text> = if entry is some(turn) { ["{turn.flow} × {turn.hours}h"] } else { [] }
    expect tab.texts(css("{line} .sum span")) == sum
  }
}

test "pointing at a reach shows what each farmer below it could have there" {
  tab = open_tab("/")
  tab.hover(cell("Reach B", 7))
  expect amounts(tab) == ["0 or 2", "", ""]
  tab.hover(cell("Reach A", 7))
  expect amounts(tab) == ["2", "0, 1 or 2", "0, 1 or 2"]
  expect tab.is_visible("could have in A at 7:00")
  open_list(tab, "Leila")
  tab.click("Cross off all 1 × 4h")
  open_list(tab, "Idris")
  tab.click("Draw 2 × 2h from 10:00")
  tab.hover(cell("Reach A", 7))
  expect amounts(tab) == ["2", "0", "0 or 2"] and counts(tab) == [2, 8, 4]
  tab.hover(cell("Idris", 9))
  expect amounts(tab) == ["", "", ""]
}

test "a farmer with no turn left has no amounts, until one is drawn, even one that spills" {
  tab = open_tab("/")
  tab.press_in(cell("Amina", 11), "x")
  tab.focus(cell("Reach B", 7))
  expect amounts(tab) == ["none left", "", ""]
  pick(tab, "Amina", 8, 8)
  tab.focus(cell("Reach B", 7))
  expect amounts(tab) == ["10", "", ""] and counts(tab) == [0, 8, 6]
}

test "whatever is on the sheet, every count and amount is the model's" {
  set_time_limit(120s)
  (level, seed) = each((Level.spring, 1), (Level.hamlet, 2), (Level.valley, 3))
  id = Id { level, number: 7 }
  (puzzle, tab) = (Puzzle(id), open_blank_tab())
  sheet = lists.scribbled(puzzle, seed, false)
  var saved = Progress {}
  saved.keep(id, sheet, false)
  store(tab, saved)
  tab.visit("/")

  left = List.filled_by(sheet.schedule.size, gate => lists.left(puzzle, sheet, gate))
  expect counts(tab) == left.map(turns => turns.size)
  for reach in 0..puzzle.village.capacities.size {
    for hour in [0, 3 + reach, puzzle.village.day - 1] {
      tab.focus(cell("Reach {letter(reach)}", hour + 6))
      for gate, shown in amounts(tab) {
        turns: List<Turn> = if sheet.schedule[gate] is some(drawn) { [drawn] } else { left[gate] }
        flows = Set.of(turns.map(it => waterworks.carried(puzzle.land, gate, it, reach, hour)))
        expect shown.replace(" or ", ", ")
          == if waterworks.hours_to_gate(puzzle.land, reach, gate) is none {
            ""
          } else if turns.is_empty() {
            "none left"
          } else {
            flows.keys().sorted().map(flow => "{flow}").join(", ")
          }
      }
    }
  }
}
