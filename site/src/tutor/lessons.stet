// Puts a hint into words, as pages that give away a little more each.
import ../rules/deduction { Options, Step }
import ../rules/hints { Argument, Hint }
import ../rules/traces { Trace }
import ../rules/turns { Farmer, Turn }
import ../rules/villages { Village }
import ../words { amounts, letter, listed, time }

// `known` has the turns that are still possible by the end of the page.
pub data Page { text: Text, trace: Trace? = none, known: Options = [] }

pub fn pages_of(hint: Hint, village: Village) -> List<Page> {
  match hint {
    :wrong_turn(gate) => [
      Page { text: "{village.farmers[gate].name}'s turn isn't the one in the lost schedule." },
    ]
    :wrong_mark(cell) => {
      text = "Your mark for {village.farmers[cell.gate].name} at {time(cell.hour)} is mistaken."
      [Page { text, trace: :gate(cell) }]
    }
    :wrong_crossing(gate) => {
      name = village.farmers[gate].name
      [Page { text: "One of the turns that you crossed off for {name} is the real one." }]
    }
    :argument(argument) =>
      List.filled_by(argument.steps.size + 1, count => page_after(count, argument, village))
  }
}

fn page_after(count: Size, argument: Argument, village: Village) -> Page {
  known = argument.options_after(count, village)
  if count == 0 {
    return Page { text: opening(village, argument.gate, known[argument.gate]) }
  }

  step = argument.steps[count - 1]
  farmer = village.farmers[step.gate]
  text = "{evidence(step, known, village)}, so {inference(step, farmer, known[step.gate])}. {what_is_left(farmer, known[step.gate])}"
  Page { text, trace: :reach(step.clue.spot), known }
}

fn opening(village: Village, gate: Size, turns: [Turn]) -> Text {
  farmer = village.farmers[gate]
  if turns.size < village.possible_turns(gate).size {
    left = if turns is [turn] { one_turn(turn) } else { "{turns.size} turns" }
    return "Look at {farmer.name}. Your notes leave {left}."
  }

  shapes = turns.filter(turn => turn.start == farmer.distance()).map(words.shape)
  "Look at {farmer.name}. The narrowest reach on the way holds {hints.narrowest_capacity(village, gate)}, "
    + "so a share of {farmer.share} only fits the day as {listed(shapes, "or")}."
}

fn evidence(step: Step, known: Options, village: Village) -> Text {
  (spot, flow) = (step.clue.spot, step.clue.flow)
  others = deduction.loads_without(step.gate, village, known, spot).sorted()
  if not step.clue.is_exact {
    return "Reach {letter(spot.reach)} holds {flow}, and at {time(spot.hour)} others need at least {others[0]}"
  }

  gauge = "Reach {letter(spot.reach)} read {flow} at {time(spot.hour)}"
  is_shared = village.farmers.count(farmer => farmer.route.has(spot.reach)) > 1
  if flow == 0 or not is_shared { return gauge }
  parts = others.filter(load => load <= flow)
  if parts == [0] { return "{gauge}, and others could account for none of it" }
  "{gauge}, and others could account for {amounts(parts)} of it"
}

fn inference(step: Step, farmer: Farmer, turns: [Turn]) -> Text {
  spot = step.clue.spot
  delay = farmer.delay_from(spot.reach) else panic("a step is about a reach on the farmer's route")
  flows = deduction.possible_flows(farmer, turns, spot).sorted()
  deed = if flows == [0] { "is shut" } else { "takes {amounts(flows)}" }
  "{farmer.name}'s gate {deed} at {time(spot.hour + delay)}"
}

fn what_is_left(farmer: Farmer, turns: [Turn]) -> Text {
  [turn] = turns else return "{farmer.name} has {turns.size} possible turns left."
  "That leaves {one_turn(turn)}."
}

fn one_turn(turn: Turn) -> Text {
  "one turn: {turn.flow} an hour from {time(turn.start)} until {time(turn.end())}"
}
