// The twelve months, and keys that say them, for the tests of weak items.
pub const months: List<Text> = [
  "January", "February", "March", "April", "May", "June",
  "July", "August", "September", "October", "November", "December",
]

pub fn typing(entries: [Text]) -> Text { entries.map(entry => "{entry}\r").join("") }

pub fn year_without(month: Str) -> Text { "\r{typing(months.filter(each => each != month))}\t" }

pub const two_slips = year_without("March").replace("August\rSeptember", "September\rAugust")

// The names that a study screen marks.
pub fn marked_weak(screen: Str) -> List<Text> {
  screen.lines().filter_map(line => {
    (row, some(_)) = line.cut_text("(weak)") else return none
    row.trim_prefix("│").words().list()[1..].join(" ")
  })
}
