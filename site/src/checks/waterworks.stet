// A slow model of the canal, for tests to compare with. It follows the map from joint to joint, and
// shares no code with the rules that it checks.
import ../rules/lands { Land }
import ../rules/turns { Turn }

// How long water takes from a reach to a gate, or none if the gate isn't below it.
pub fn hours_to_gate(land: Land, reach: Size, gate: Size) -> Int? {
  if land.plots[gate].route.last() == reach { return 1 }
  for below, channel in land.channels {
    if channel.from != land.channels[reach].to { continue }
    if hours_to_gate(land, below, gate) is some(hours) { return hours + 1 }
  }

  none
}

pub fn hours_from_sluice(land: Land, gate: Size) -> Int {
  head = land.channels.find_where(it => it.from == lands.sluice) else panic("a canal has a head")
  hours_to_gate(land, head, gate) else panic("every gate is below the head of the canal")
}

// What a gate takes in an hour.
pub fn taken(entry: Turn?, hour: Int) -> Int {
  if entry is some(turn) and turn.start <= hour < turn.start + turn.hours { turn.flow } else { 0 }
}

// How much of one gate's water is in a reach during an hour.
pub fn carried(land: Land, gate: Size, turn: Turn?, reach: Size, hour: Int) -> Int {
  taken(turn, hour + (hours_to_gate(land, reach, gate) else return 0))
}

// Every turn that gives a gate its share within the day.
pub fn fair_turns(land: Land, gate: Size, share: Int, day: Int) -> List<Turn> {
  var found = List<Turn>()
  for start in hours_from_sluice(land, gate)..day {
    for hours in 1..=day - start {
      for flow in 1..=share {
        if flow * hours == share { found.push(Turn { start, hours, flow }) }
      }
    }
  }

  found
}
