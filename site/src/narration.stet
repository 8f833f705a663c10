// The sentences that tell the player how their schedule stands.
import ./rules/turns { Farmer, Hours, Refusal }
import ./rules/villages { Reading, Schedule, Spot, Village }
import ./words { letter, listed, time }

pub type Tone = plain | advice | trouble | triumph

pub data Remark { text: Text, tone: Tone = :plain }

pub const cleared =
  "The sheet is cleared. Undo brings it back, until you reload or open another puzzle."

pub fn half_picked(farmer: Farmer, hour: Int) -> Text {
  "One end of {farmer.name}'s turn is the hour from {time(hour)}. Now pick the other end."
}

pub fn too_early(farmer: Farmer) -> Text {
  "Water takes {farmer.distance().with_noun("hour", "hours")} to get to {farmer.name}, "
    + "so that gate can't open before {time(farmer.distance())}."
}

pub fn refused(refusal: Refusal, farmer: Farmer, hours: Int, day: Hours) -> Text {
  match refusal {
    :too_early => too_early(farmer)
    :too_late => "Every gate has to be shut by {time(day)}."
    :uneven => {
      earliest = farmer.fair_turns(day).filter(turn => turn.start == farmer.distance())
      "{farmer.name}'s share of {farmer.share} doesn't split evenly over {hours} hours. "
        + "It splits over {listed(earliest.map(turn => "{turn.hours}"), "or")}."
    }
  }
}

// The most pressing thing that's wrong with a schedule, if anything is.
pub fn verdict(village: Village, readings: [Reading], schedule: Schedule) -> Remark {
  if village.is_solved_by(schedule, readings) {
    check = if readings.is_empty() { "nothing spills" } else { "every gauge agrees" }
    return Remark {
      text: "Every field has its share, and {check}. The schedule is rebuilt!",
      tone: :triumph,
    }
  }

  if village.clashes(schedule).first() is some(spot) {
    return Remark { text: clash(village, schedule, spot), tone: :trouble }
  }

  unset = schedule.count(turn => turn is none)
  if unset == schedule.size {
    advice = if readings.is_empty() {
      "This canal has no gauges, so the narrow reaches are your only clues."
    } else {
      "Match every gauge below, and let no reach spill. If you're unsure where to start, take a hint."
    }

    return Remark { text: "Drag along a farmer's row to open their gate. {advice}" }
  }

  wrong = village.mismatches(schedule, readings).first()
  if unset == 0 and wrong is some(Reading { spot, flow }) {
    return Remark {
      text: "The gauge on reach {letter(spot.reach)} read {flow} at {time(spot.hour)}, but your schedule sends {village.load(schedule, spot)}.",
      tone: :trouble,
    }
  }

  Remark {
    text: "Nothing spills so far. {unset.with_noun("farmer is", "farmers are")} still waiting for a turn.",
  }
}

fn clash(village: Village, schedule: Schedule, spot: Spot) -> Text {
  var parts = List<Text>()
  for gate, farmer in village.farmers {
    flow = village.flow_to(gate, schedule, spot)
    if flow > 0 { parts.push("{flow} for {farmer.name}") }
  }

  "Reach {letter(spot.reach)} spills at {time(spot.hour)}. "
    + "It holds {village.capacities[spot.reach]}, but is sent {listed(parts, "and")}."
}
