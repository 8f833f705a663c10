// A farmer's one turn of the day, and the hours at which its water passes each reach.
//
// Hours are counted from dawn, when the sluice can first let water go. Water that's let go in hour
// 0 passes the first reach in hour 0 and the second in hour 1, and a gate at the foot of that
// second reach takes it in hour 2.

pub type Hours = Int where 0 <= it <= 24

// Water is counted in measures, and a flow is so many measures an hour.
pub type Measures = Int where 1 <= it <= 99

// The route lists the reaches from the sluice down to the farmer's gate.
pub data Farmer { name: Text, share: Measures, route: List<Size> }

// An unbroken stretch of hours for which a gate stands open, at a steady flow.
pub data Turn { start: Hours, hours: Hours, flow: Measures }

pub type Refusal = too_early | too_late | uneven

// The first hour in which the gate is shut again.
pub fn Turn.end(self) -> Int { @start + @hours }

pub fn Turn.covers(self, hour: Int) -> Bool { @start <= hour < @end() }

pub fn Turn.flow_at(self, hour: Int) -> Int {
  if @covers(hour) { @flow } else { 0 }
}

// What a turn means, for the claims to check the code against.
pub spec fn Turn.taken_at(self, hour: Int) -> Int {
  if @start <= hour < @start + @hours { @flow } else { 0 }
}

// How many hours water takes to come from the sluice, which is also the gate's first possible hour.
pub fn Farmer.distance(self) -> Int { @route.size }

// How many hours after passing a reach the water comes to this gate, if it comes that way at all.
pub fn Farmer.delay_from(self, reach: Size) -> Int? { @distance() - (try @route.find(reach)) }

// How much of this farmer's water is in a reach during an hour.
pub fn Farmer.flow_through(self, turn: Turn, reach: Size, hour: Int) -> Int {
  claim if not @route.has(reach) { result == 0 }

  // The water has an hour to spend in this reach, and an hour in each one after it.
  claim every leg in 0..@route.size {
    if @route[leg] == reach and not @route[..leg].has(reach) {
      result == turn.taken_at(hour + @route.size - leg)
    }
  }

  delay = @delay_from(reach) else return 0
  turn.flow_at(hour + delay)
}

// Rule 1, said without the helpers that the code uses: the gate takes its share before dusk, and
// none of it has to leave the sluice before dawn.
pub spec fn is_fair(turn: Turn, farmer: Farmer, day: Hours) -> Bool {
  turn.flow * turn.hours == farmer.share
    and every hour in turn.start..turn.start + turn.hours { farmer.route.size <= hour < day }
}

// Whether a turn gives exactly the farmer's share, between the first water's arrival and dusk.
pub fn Farmer.may_take(self, turn: Turn, day: Hours) -> Bool {
  claim result == is_fair(turn, self, day)

  turn.hours > 0
    and turn.flow * turn.hours == @share
    and turn.start >= @distance()
    and turn.end() <= day
}

// The turn that spreads the farmer's share over the given hours.
pub fn Farmer.turn(self, start: Int, hours: Int, day: Hours) -> Turn fails Refusal {
  claim if succeeds {
    @may_take(result, day) and result.start == start and result.hours == hours
  }

  claim every turn: Turn {
    if turn.start == start and turn.hours == hours and @may_take(turn, day) { succeeds }
  }

  if start < @distance() { fail Refusal.too_early }
  if hours > day - start { fail Refusal.too_late }
  if hours <= 0 or @share % hours != 0 { fail Refusal.uneven }
  Turn { start, hours, flow: @share / hours }
}

// By flow, largest first, and then by start, so no turn comes twice.
pub spec fn are_in_order(turns: [Turn]) -> Bool {
  every later in 0..turns.size {
    every earlier in 0..later {
      turns[earlier].flow > turns[later].flow
        or (turns[earlier].flow == turns[later].flow and turns[earlier].start < turns[later].start)
    }
  }
}

pub fn Farmer.fair_turns(self, day: Hours) -> List<Turn> {
  claim every turn in result { @may_take(turn, day) }
  claim every turn: Turn {
    if @may_take(turn, day) { result.has(turn) }
  }

  claim are_in_order(result)

  var turns = List<Turn>()
  for hours in 1..=day {
    if @share % hours != 0 { continue }
    for start in @distance()..=day - hours {
      invariant every turn: Turn {
        if @may_take(turn, day)
            and (turn.hours < hours or (turn.hours == hours and turn.start < start)) {
          turns.has(turn)
        }
      }

      turns.push(Turn { start, hours, flow: @share / hours })
    }
  }

  turns
}
