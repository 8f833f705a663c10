// Sets a puzzle: a canal, a schedule that fits it, and just enough readings to deduce that
// schedule.
import random { Rng }
import ./deduction
import ./draws
import ./lands { Extent, Land }
import ./turns { Farmer, Hours, Turn }
import ./villages { Reading, Schedule, Spot, Village }

// `head` is the most that the sluice lets go in an hour. `mixing` says how strongly gauges are
// drawn to reaches where several farmers' water runs together, which makes them harder to read.
pub table Level | title: Str | gates: Int | reaches: Int | day: Hours | depth: Int | columns: Int
    | head: Int | mixing: Int {
  spring  | "Spring"  | 3 | 4  | 8  | 3 | 3 | 5 | -2
  hamlet  | "Hamlet"  | 4 | 6  | 10 | 3 | 3 | 6 | 1
  village | "Village" | 6 | 8  | 12 | 4 | 4 | 8 | 3
  valley  | "Valley"  | 8 | 10 | 14 | 5 | 4 | 9 | 8
}

pub type Number = Int where 1 <= it <= 9999

// The same id always gives the same puzzle.
pub data Id { level: Level, number: Number }

pub fn Id.text(self) -> Text { "{@level.name}-{@number}" }

pub fn Id.parse(text: Str) -> Id? {
  (name, some(digits)) = text.cut('-') else return none
  Id { level: try Level.from_name(name), number: try Number.of(try digits.to_int()) }
}

// So a link opens the puzzle that it was made for, and no two puzzles share a saved sheet.
pub proof fn an_id_reads_back(id: Id) { claim Id.parse(id.text()) == id }

pub type Puzzle {
  pub readonly land: Land,
  pub readonly village: Village,
  pub readonly readings: List<Reading>,
  pub readonly answer: Schedule,
}
  claim is_built_on(@village, @land)
  claim @village.is_solved_by(@answer, @readings)
  claim every other: Schedule {
    if @village.is_solved_by(other, @readings) { other == @answer }
  }

// The loads are worked out for the same reaches and routes that the map draws.
pub spec fn is_built_on(village: Village, land: Land) -> Bool {
  village.capacities.size == land.channels.size
    and village.farmers.size == land.plots.size
    and every gate, farmer in village.farmers { farmer.route == land.plots[gate].route }
}

// Rule 2: what a gate takes has spent one hour in each reach between it and the sluice, in order,
// and has been nowhere else.
pub proof fn water_takes_an_hour_a_reach(
  puzzle: Puzzle,
  schedule: Schedule,
  gate: Size,
  spot: Spot,
) {
  require gate < puzzle.land.plots.size == schedule.size

  spec route = puzzle.land.plots[gate].route
  spec flow = puzzle.village.flow_to(gate, schedule, spot)
  claim if schedule[gate] is none or not route.has(spot.reach) { flow == 0 }
  claim every leg in 0..route.size {
    if route[leg] == spot.reach and schedule[gate] is some(turn) {
      flow == turn.taken_at(spot.hour - leg + route.size)
    }
  }

  lands.no_reach_is_passed_twice(route, puzzle.land.channels)
}

const names: List<Text> = ["Amina", "Idris", "Leila", "Omar", "Zahra", "Yusuf", "Nura", "Tariq"]

// Most of these shares can be split more than one way, so the flow has to be worked out too.
const hours_and_flows = [
  (2, 2), (4, 1), (2, 3), (3, 2), (2, 4), (4, 2), (3, 3), (5, 2), (3, 4), (4, 3), (3, 1), (5, 3),
]

pub fn Puzzle.new(id: Id) -> Puzzle {
  var rng = random.stream(id.number, Int(id.level))
  loop {
    land = lands.dig(extent_of(id.level), edit rng)
    (village, schedule) = settle(land, id.level, edit rng) else continue
    readings = choose_readings(village, schedule, id.level, edit rng)
    answer = deduction.solve(village, readings) else continue
    return Puzzle { land, village, readings, answer }
  }
}

pub fn Puzzle.reading_at(self, spot: Spot) -> Reading? {
  @readings.first_where(reading => reading.spot == spot)
}

fn extent_of(level: Level) -> Extent {
  Extent {
    columns: level.columns,
    rows: min(level.depth + 1, 5),
    reaches: level.reaches,
    plots: level.gates,
    longest_route: level.depth,
  }
}

// Gives each plot a farmer and a turn, and then narrows the reaches to suit.
fn settle(land: Land, level: Level, edit rng: Rng) -> (Village, Schedule)? {
  claim if result is some((village, _)) { is_built_on(village, land) }

  var village = Village {
    day: level.day,
    capacities: List.filled(land.channels.size, level.head),
    farmers: [],
  }

  var schedule: Schedule = []
  for gate, plot in land.plots {
    (hours, flow) = try draws.one_of(hours_and_flows, edit rng)
    farmer = Farmer { name: names[gate], share: hours * flow, route: plot.route }
    village.farmers.push(farmer)
    fitting = farmer.fair_turns(level.day).filter(turn => {
      turn.hours == hours and village.clashes(copy schedule + [some(turn)]).is_empty()
    })

    schedule.push(try draws.one_of(fitting, edit rng))
  }

  narrow_reaches(edit village, land, schedule, edit rng)
  (village, schedule)
}

// Most reaches are left just wide enough, so that their capacity is a clue.
fn narrow_reaches(edit village: Village, land: Land, schedule: Schedule, edit rng: Rng) {
  for reach in 0..land.channels.size {
    var peak = 2
    for hour in 0..village.day {
      peak = max(peak, village.load(schedule, Spot { reach, hour }))
    }

    slack = if draws.happens(0.3, edit rng) { 1 } else { 0 }
    village.capacities[reach] = min(peak + slack, village.capacities[land.above(reach) else reach])
  }
}

// Takes readings until deduction leaves one schedule, and then drops any that it can do without.
fn choose_readings(
  village: Village,
  schedule: Schedule,
  level: Level,
  edit rng: Rng,
) -> List<Reading> {
  var taken = List<Reading>()
  for reading in rank_readings(village, schedule, level, edit rng) {
    if deduction.solve(village, taken) is not none { break }
    taken.push(reading)
  }

  var kept = taken
  for reading in reverse taken {
    others = kept.filter(other => other != reading)
    if deduction.solve(village, others) is not none { kept = others }
  }

  kept
}

// Every reading that could be taken, roughly the best first. A dry gauge is a dull clue.
fn rank_readings(
  village: Village,
  schedule: Schedule,
  level: Level,
  edit rng: Rng,
) -> List<Reading> {
  var ranked = List<(Int, Reading)>()
  for spot in village.spots() {
    flow = village.load(schedule, spot)
    sharers = village.farmers.count(farmer => farmer.route.has(spot.reach))
    interest = min(sharers, 3) * level.mixing + (if flow > 0 { 8 } else { 0 }) + rng.below(14)
    ranked.push((-interest, Reading { spot, flow }))
  }

  ranked.sorted_by(entry => entry.0).map(entry => entry.1)
}
