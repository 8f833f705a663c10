// How hours and reaches are named on the page.

const dawn = 6
const reach_letters = "ABCDEFGHIJKLMNOPQRSTUVWXYZ"

pub fn clock_hour(hour: Int) -> Int { dawn + hour }

pub fn time(hour: Int) -> Text { "{clock_hour(hour)}:00" }

pub fn letter(reach: Size) -> Text { reach_letters[reach..reach + 1] }

// Joins items as a sentence would, as in "2, 3 or 6".
pub fn listed(items: [Text], joiner: Str) -> Text {
  if items.size < 2 { return items.join("") }
  "{items[..items.size - 1].join(", ")} {joiner} {items[items.size - 1]}"
}
