// How hours and reaches are named on the page.

const dawn = 6
const reach_letters = "ABCDEFGHIJKLMNOPQRSTUVWXYZ"

pub fn clock_hour(hour: Int) -> Int { dawn + hour }

pub fn time(hour: Int) -> Text { "{clock_hour(hour)}:00" }

pub fn letter(reach: Size) -> Text { reach_letters[reach..reach + 1] }
