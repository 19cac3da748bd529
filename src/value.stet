// The types of the values that pass between stages, and the ways that they're blended.

pub const parts_per_slot = 4

// A number of parts that lie side by side in one slot.
pub type Width = Int where 1 <= it <= parts_per_slot

// Shading languages count an array's elements in a signed 32-bit number.
pub const max_length = (1 << 31) - 1

pub type Length = Int where 1 <= it <= max_length

// How a value is blended across a surface. The hardware sets this for a whole slot.
pub table Blend          | word: Str {
  smooth                 | "smooth"
  smooth_centroid        | "smooth-centroid"
  smooth_sample          | "smooth-sample"
  noperspective          | "noperspective"
  noperspective_centroid | "noperspective-centroid"
  noperspective_sample   | "noperspective-sample"
  flat                   | "flat"
}

pub fn Blend.parse(word: Str) -> Blend? {
  for blend in Blend.all {
    if blend.word == word { return blend }
  }

  none
}

pub table Scalar | vector_prefix: Str {
  float          | "vec"
  int            | "ivec"
  uint           | "uvec"
}

// A scalar or a vector has one column. `length` is none unless the value is an array.
pub data ValueType { scalar: Scalar, columns: Width, rows: Width, length: Length? }

pub fn ValueType.elements(self) -> Length { @length else 1 }

pub fn ValueType.part_count(self) -> Int { @elements() * @columns * @rows }

// Reads a type as GLSL spells it, such as vec3, mat2x4 or float[8].
pub fn ValueType.parse(word: Str) -> ValueType? {
  (element, some(rest)) = word.cut('[') else return parse_element(word)
  digits = try rest.strip_suffix("]")
  if digits.starts_with("0") { return none }  // GLSL would read it as octal.
  length = try Length.of(try digits.parse_digits(10))
  ValueType { ..try parse_element(element), length }
}

fn parse_element(word: Str) -> ValueType? {
  if word.strip_prefix("mat") is some(size) {
    (first, second) = size.cut('x')
    columns = try parse_dimension(first)
    rows = try parse_dimension(second else first)
    return ValueType { scalar: :float, columns, rows, length: none }
  }

  for scalar in Scalar.all {
    if word == scalar.name {
      return ValueType { scalar, columns: 1, rows: 1, length: none }
    }

    if word.strip_prefix(scalar.vector_prefix) is some(size) {
      return ValueType { scalar, columns: 1, rows: try parse_dimension(size), length: none }
    }
  }

  none
}

table parse_dimension(digit: Str) -> Width? {
  "2"  => 2
  "3"  => 3
  "4"  => 4
  else => none
}

pub fn ValueType.spelling(self) -> Text {
  suffix = if @length is some(length) { "[{length}]" } else { "" }
  if @columns > 1 and @columns == @rows { return "mat{@columns}{suffix}" }
  if @columns > 1 { return "mat{@columns}x{@rows}{suffix}" }
  if @rows > 1 { return "{@scalar.vector_prefix}{@rows}{suffix}" }
  "{@scalar.name}{suffix}"
}
