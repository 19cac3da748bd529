// What a successful run's report and a shortage's message write alike.

const widest = 80

// How wide a column has to be once it has this cell. A very long cell sticks out instead, since
// padding every other line to match would make the output grow with the square of the input.
pub fn widened(width: Size, cell: Str) -> Size {
  if cell.size > widest { width } else { max(width, cell.size) }
}

expect widened(5, "ab") == 5
expect widened(5, "a".repeat(80)) == 80
expect widened(5, "a".repeat(81)) == 5

pub fn reserved_line(reserved: Size) -> Text? {
  if reserved == 0 { return none }
  "Reserved {reserved.with_noun("slot", "slots")}."
}
