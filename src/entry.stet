// Reads one line of a map, as maps.stet writes it, without knowing the type of its value.
import ./piece { Cell, Index, Span }
import ./pipeline { is_identifier }
import ./value { Blend, parts_per_slot }

// A line such as `bones[i][1].y  slot[3+i].w  smooth`.
pub data Entry {
  name: Text,
  // The numbers in brackets. The last one may be an element or a column, and the line doesn't say.
  subscripts: List<Int>,
  // It's none if the line has a whole vector.
  row: Int?,
  first: Cell,
  width: Int,
  // How many slots lie between elements, if the line is for every element `i`.
  stride: Int?,
  blend: Blend,
}

// Returns none if no run would print these words as a line.
pub fn Entry.parse(words: [Str]) -> Entry? {
  [value, place, blend] = words else return none
  (formula, some(letters)) = (try place.strip_prefix("slot[")).cut_text("].") else return none
  parts = try parse_letters(letters)
  (slot, step) = formula.cut('+')
  stride: Int? = if step is some(text) { try parse_step(text) } else { none }

  // A vector is only ever cut into single numbers.
  (path, swizzle) = value.cut('.')
  var row: Int? = none
  if swizzle is some(letter) {
    if letter.size != 1 or parts.size != 1 { return none }
    row = (try parse_letters(letter)).start
  }

  name = path.cut('[').0
  brackets = try path[name.size..].strip_prefix(if stride is none { "" } else { "[i]" })
  entry = Entry {
    name,
    subscripts: try parse_subscripts(brackets),
    row,
    first: Cell { slot: try parse_index(slot), part: parts.start },
    width: parts.size,
    stride,
    blend: try Blend.parse(blend),
  }

  if is_identifier(name) and entry.fits_a_type() { entry } else { none }
}

pub fn Entry.cells(self) -> List<Cell> {
  List.filled_by(@width, offset => Cell { ..@first, part: @first.part + offset })
}

// Whether it names both an element and a column.
pub fn Entry.is_in_matrix_array(self) -> Bool { @subscripts.size + Int(@stride is not none) == 2 }

fn Entry.fits_a_type(self) -> Bool {
  if not @is_in_matrix_array() { return @subscripts.size + Int(@stride is not none) < 2 }
  @subscripts[@subscripts.size - 1] < parts_per_slot and (@width > 1 or @row is not none)
}

fn parse_subscripts(text: Str) -> List<Int>? {
  var subscripts = List<Int>()
  if text.is_empty() { return subscripts }
  for digits in (try (try text.strip_prefix("[")).strip_suffix("]")).split_text("][") {
    subscripts.push(try parse_index(digits))
  }

  subscripts
}

fn parse_index(digits: Str) -> Index? {
  if digits.size > 1 and digits.starts_with("0") { return none }
  Index.of(try digits.parse_digits(10))
}

fn parse_letters(letters: Str) -> Span? {
  if letters.is_empty() { return none }
  Span { start: try "xyzw".find_bytes(letters), size: letters.size }
}

table parse_step(text: Str) -> Int? {
  "i"   => 1
  "2*i" => 2
  "3*i" => 3
  "4*i" => 4
  else  => none
}
