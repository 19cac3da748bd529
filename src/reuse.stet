// Decides whether a value may lie at an earlier place, leaving the other values aside, and what
// pieces that makes of it. It goes by where the numbers lie, and not by how their lines were cut.
import ./earlier { Place }
import ./link { Varying }
import ./piece { Cell, Piece, Placement, Span }
import ./value { Blend, ValueType }

// Whether the maps show no change in the blending mode, rows, columns or array length.
pub fn looks_unchanged(place: Place, value_type: ValueType, blend: Blend) -> Bool {
  var counts = List<Int>()
  if place.stride is none and value_type.length is some(length) { counts.push(length) }
  if value_type.columns > 1 { counts.push(value_type.columns) }

  place.blend == blend
    and place.rows == value_type.rows
    and place.counts == counts
    and (place.stride is none or value_type.length is not none)
}

// Returns none if the value has changed, or if the place now breaks a rule. If the array was
// indexed, each piece has all of its elements even if it no longer is, since it may be very long.
pub fn placements_at(place: Place, varying: Varying) -> List<Placement>? {
  if not looks_unchanged(place, varying.value_type, varying.blend) { return none }

  whole = Piece.whole(varying.value_type)
  if place.stride is some(stride) { return cut(whole, place.cells, stride, varying.may_split) }

  size = whole.atom_count()
  if varying.is_indexed {
    return cut(whole, place.cells[..size], try spacing(place.cells, size), varying.may_split)
  }

  var placements = List<Placement>()
  for start, cells in place.cells.chunks(size).list() {
    element = Piece { ..whole, elements: Span { start, size: 1 } }
    placements.append(try cut(element, cells, 1, varying.may_split))
  }

  placements
}

// How many slots each element lies past the one before, if they're all in the same parts.
fn spacing(cells: [Cell], element_size: Int) -> Int? {
  if cells.size == element_size { return 1 }
  stride = cells[element_size].slot - cells[0].slot
  for at, cell in cells[element_size..] {
    if cell != Cell { ..cells[at], slot: cells[at].slot + stride } { return none }
  }

  stride
}

// Cuts a piece no more than it has to be, for its first element to lie in these cells.
fn cut(piece: Piece, cells: [Cell], stride: Int, may_split: Bool) -> List<Placement>? {
  corner = cells[0]
  lies_together = every at, cell in cells {
    cell.slot == corner.slot + at / piece.rows.size
      and cell.part == corner.part + at % piece.rows.size
  }

  if lies_together and (piece.elements.size == 1 or stride == piece.columns.size) {
    return [Placement { piece, slot: corner.slot, part: corner.part }]
  }

  if not may_split or cells.size == 1 { return none }
  var placements = List<Placement>()
  smaller = piece.divide()
  for at, own in cells.chunks(cells.size / smaller.size).list() {
    placements.append(try cut(smaller[at], own, stride, may_split))
  }

  placements
}
