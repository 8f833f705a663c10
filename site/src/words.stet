// How hours, turns and reaches are named on the page.
import ./rules/turns { Turn }
import ./rules/villages { Spot }

const dawn = 6
const reach_letters = "ABCDEFGHIJKLMNOPQRSTUVWXYZ"

pub fn clock_hour(hour: Int) -> Int { dawn + hour }

pub fn time(hour: Int) -> Text { "{clock_hour(hour)}:00" }

pub fn shape(turn: Turn) -> Text { "{turn.flow} × {turn.hours}h" }

pub fn letter(reach: Size) -> Text { reach_letters[reach..reach + 1] }

pub fn place(spot: Spot) -> Text { "{letter(spot.reach)} at {time(spot.hour)}" }

// Joins items as a sentence would, as in "2, 3 or 6".
pub fn listed(items: [Text], joiner: Str) -> Text {
  if items.size < 2 { return items.join("") }
  "{items[..items.size - 1].join(", ")} {joiner} {items[items.size - 1]}"
}

// Offers some different numbers, in rising order, as in "1 or 3" or "2 to 5".
pub fn amounts(numbers: [Int]) -> Text {
  if numbers.size > 2 {
    (least, most) = (numbers[0], numbers[numbers.size - 1])
    if most - least == numbers.size - 1 { return "{least} to {most}" }
  }

  listed(numbers.map(number => "{number}"), "or")
}

expect amounts([2]) == "2"
expect amounts([2, 3]) == "2 or 3"
expect amounts([0, 1, 3]) == "0, 1 or 3"
expect amounts([2, 3, 4]) == "2 to 4"
