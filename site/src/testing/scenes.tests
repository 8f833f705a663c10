// Sheets for the page's tests to read back, at each size, with what the model says should show.
import random
import test_tabs { BrowserTab, open_blank_tab }
import ../checks/waterworks
import ../rules/progress { SavedSheet, SavedTurn }
import ../rules/puzzles { Id, Puzzle }
import ../rules/turns { Turn }
import ../rules/villages { Schedule }
import ./saves { one_sheet, store }

// In a rush, everyone's water leaves at dawn, which makes the most spills and the largest convoys.
// In a flood, every whole share leaves in one hour, which makes the largest figures.
pub type Plan = answer | rush | flood(hour: Int) | guesses(seed: Int)

pub const samples: List<(Text, Plan)> = [
  ("spring-2", :guesses(1)),
  ("hamlet-1", :answer),
  ("hamlet-5", :guesses(2)),
  ("village-2", :guesses(3)),
  ("valley-3", :rush),
  ("valley-4", :answer),
]

// Each goes past a gauge on reach A. No puzzle has more water than Valley 1893, with 89.
pub const floods: List<(Text, Plan)> = [
  ("spring-2694", :flood(1)),
  ("hamlet-1295", :flood(6)),
  ("village-7742", :flood(5)),
  ("valley-1893", :flood(7)),
]

pub data Scene { id: Id, puzzle: Puzzle, schedule: Schedule }

pub fn Scene.new(sample: (Text, Plan)) -> Scene {
  (name, plan) = sample
  id = Id.parse(name) else panic("a sample names a puzzle")
  puzzle = Puzzle(id)
  schedule = List.filled_by(puzzle.answer.size, gate => planned(plan, puzzle, gate))
  Scene { id, puzzle, schedule }
}

fn planned(plan: Plan, puzzle: Puzzle, gate: Size) -> Turn? {
  village = puzzle.village
  turns = waterworks.fair_turns(puzzle.land, gate, village.farmers[gate].share, village.day)
  match plan {
    :answer => puzzle.answer[gate]
    :rush => turns[1]
    :flood(hour) => {
      arrival = hour + waterworks.hours_from_sluice(puzzle.land, gate)
      turns.first_where(turn => turn.start == arrival and turn.hours == 1)
    }
    :guesses(seed) => {
      var rng = random.stream(seed, gate)
      if gate == seed { none } else { turns[rng.below(turns.size)] }
    }
  }
}

// Opens the puzzle with the schedule already on its sheet.
pub fn Scene.open(self) -> BrowserTab { @open_in(open_blank_tab()) }

pub fn Scene.open_in(self, tab: BrowserTab) -> BrowserTab {
  var sheet = SavedSheet {}
  for gate, entry in @schedule {
    turn = entry else continue
    sheet.turns.push(SavedTurn { gate, start: turn.start, hours: turn.hours })
  }

  store(tab, one_sheet(@id.text(), sheet))
  tab.visit("/?canal={@id.text()}")
  tab
}

// Each gate's part of the water in a reach.
pub fn Scene.flows(self, reach: Size, hour: Int) -> List<Int> {
  List.filled_by(
    @schedule.size,
    gate => waterworks.carried(@puzzle.land, gate, @schedule[gate], reach, hour),
  )
}

pub fn Scene.load(self, reach: Size, hour: Int) -> Int { @flows(reach, hour).sum() }

pub fn Scene.spills(self, reach: Size, hour: Int) -> Bool {
  @load(reach, hour) > @puzzle.village.capacities[reach]
}

pub fn Scene.gauge(self, reach: Size, hour: Int) -> Int? {
  @puzzle.readings.first_where(it => it.spot.reach == reach and it.spot.hour == hour)?.flow
}

pub fn letter(reach: Size) -> Text { "{Char(u8(65 + reach))}" }
