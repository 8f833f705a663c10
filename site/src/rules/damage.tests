// Saved progress in which some sheets can't be read.
import json

// The ways in which a sheet can be unreadable while the text around it is still JSON.
pub table Damage | text: Str {
  late_hour      | `{"turns":[{"gate":0,"start":30,"hours":5}],"was_solved":true}`
  negative_gate  | `{"turns":[{"gate":-1,"start":3,"hours":5}],"was_solved":true}`
  vast_number    | `{"turns":[{"gate":0,"start":1e999,"hours":5}],"was_solved":true}`
  missing_field  | `{"turns":[{"gate":0,"start":3,"hours":5},{"gate":1}],"was_solved":true}`
  unknown_mark   | `{"marks":[{"cell":{"gate":0,"hour":6},"mark":"ajar"}],"was_solved":true}`
  quoted_tick    | `{"marks":[{"cell":{"gate":0,"hour":6},"mark":"shut"}],"was_solved":"yes"}`
  repeated_field | `{"turns":[],"turns":[],"was_solved":true}`
  nothing        | `null`
  number         | `7`
}

// Spring 1 has its one mark at 11:00, Spring 2 at 12:00 and Spring 3 at 13:00.
pub fn sound_sheet(number: Int) -> Text {
  json.fill(`{"marks":[{"cell":{"gate":0,"hour":?},"mark":"shut"}],"was_solved":true}`, number + 4)
}

// Three solved Springs, each with the damage that's given for it. The second was the last opened.
pub fn three_springs(faults: [Damage?]) -> Text {
  sheets = List.filled_by(3, at => {
    sheet: Text = if faults[at] is some(kind) { kind.text } else { sound_sheet(at + 1) }
    "\"spring-{at + 1}\":{sheet}"
  })

  `{"last_opened":"spring-2","sheets":{` + sheets.join(",") + "}}"
}
