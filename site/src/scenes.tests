// Sheets for the page's tests to read back, at each size, with what the model says should show.
import random
import test_tabs { BrowserTab, open_blank_tab }
import ./checks/waterworks
import ./rules/puzzles { Id, Puzzle }
import ./rules/turns { Turn }
import ./rules/villages { Schedule }

// In a rush, everyone's water leaves at dawn, which makes the most spills and the largest convoys.
pub type Plan = answer | rush | guesses(seed: Int)

pub const samples: List<(Text, Plan)> = [
  ("spring-2", :guesses(1)),
  ("hamlet-1", :answer),
  ("hamlet-5", :guesses(2)),
  ("village-2", :guesses(3)),
  ("valley-3", :rush),
  ("valley-4", :answer),
]

pub data Scene { id: Id, puzzle: Puzzle, schedule: Schedule }

pub fn Scene.new(sample: (Text, Plan)) -> Scene {
  (name, plan) = sample
  id = Id.parse(name) else panic("a sample names a puzzle")
  puzzle = Puzzle(id)
  schedule = List.filled_by(puzzle.answer.size, gate => planned(plan, puzzle, gate))
  Scene { id, puzzle, schedule }
}

fn planned(plan: Plan, puzzle: Puzzle, gate: Size) -> Turn? {
  village = puzzle.village
  turns = waterworks.fair_turns(puzzle.land, gate, village.farmers[gate].share, village.day)
  match plan {
    :answer => puzzle.answer[gate]
    :rush => turns[1]
    :guesses(seed) => {
      var rng = random.stream(seed, gate)
      if gate == seed { none } else { turns[rng.below(turns.size)] }
    }
  }
}

// Opens the puzzle with the schedule already on its sheet.
pub fn Scene.open(self) -> BrowserTab {
  var turns = List<Text>()
  for gate, entry in @schedule {
    turn = entry else continue
    turns.push(
      `{"gate":` + "{gate}" + `,"start":` + "{turn.start}" + `,"hours":` + "{turn.hours}" + "}"
    )
  }

  tab = open_blank_tab()
  tab.store(
    :local,
    "progress",
    `{"sheets":{"` + @id.text() + `":{"turns":[` + turns.join(",") + "]}}}",
  )
  tab.visit("/?canal={@id.text()}")
  tab
}

// Each gate's part of the water in a reach.
pub fn Scene.flows(self, reach: Size, hour: Int) -> List<Int> {
  List.filled_by(
    @schedule.size,
    gate => waterworks.carried(@puzzle.land, gate, @schedule[gate], reach, hour),
  )
}

pub fn Scene.load(self, reach: Size, hour: Int) -> Int { @flows(reach, hour).sum() }

pub fn Scene.spills(self, reach: Size, hour: Int) -> Bool {
  @load(reach, hour) > @puzzle.village.capacities[reach]
}

pub fn Scene.gauge(self, reach: Size, hour: Int) -> Int? {
  @puzzle.readings.first_where(it => it.spot.reach == reach and it.spot.hour == hour)?.flow
}

pub fn letter(reach: Size) -> Text { "{Char(u8(65 + reach))}" }
