// Decides whether a value may lie at an earlier place, leaving the other values aside, and what
// pieces that makes of it.
import ./earlier { Place }
import ./link { Varying }
import ./piece { Cell, Piece, Placement, Span }
import ./value { Blend, ValueType }

// Whether the maps show no change in the blending mode, rows, columns or array length.
pub fn looks_unchanged(place: Place, value_type: ValueType, blend: Blend) -> Bool {
  var counts = List<Int>()
  if place.stride is none and value_type.length is some(length) { counts.push(length) }
  if value_type.columns > 1 { counts.push(value_type.columns) }

  place.blend == blend
    and place.rows == value_type.rows
    and place.counts == counts
    and (place.stride is none or value_type.length is not none)
}

// Returns none if the value has changed, or if the place now breaks a rule. If the array was
// indexed, each piece has all of its elements even if it no longer is, since it may be very long.
pub fn placements_at(place: Place, varying: Varying) -> List<Placement>? {
  if not looks_unchanged(place, varying.value_type, varying.blend) { return none }

  whole = Piece.whole(varying.value_type)
  size = whole.atom_count()
  if place.stride is not none {
    return cut(whole, place.cells, place.is_cut, place.stride, varying.may_split)
  }

  if varying.is_indexed and whole.elements.size > 1 {
    stride = try spacing(place.cells, size)
    return cut(whole, place.cells[..size], List.filled(size, false), stride, varying.may_split)
  }

  var placements = List<Placement>()
  for start in 0..whole.elements.size {
    element = Piece { ..whole, elements: Span { start, size: 1 } }
    (from, to) = (start * size, (start + 1) * size)
    placements.append(
      try cut(element, place.cells[from..to], place.is_cut[from..to], none, varying.may_split)
    )
  }

  placements
}

// How many slots each element lies past the one before, if they're all in the same parts.
fn spacing(cells: [Cell], element_size: Int) -> Int? {
  stride = cells[element_size].slot - cells[0].slot
  for at, cell in cells[element_size..] {
    if cell != Cell { ..cells[at], slot: cells[at].slot + stride } { return none }
  }

  stride
}

// Cuts a piece so that its first element lies in these cells. If it was split, but its pieces
// happen to lie together, then it keeps its lines if it may, and is whole otherwise.
fn cut(
  piece: Piece,
  cells: [Cell],
  is_cut: [Bool],
  stride: Int?,
  may_split: Bool,
) -> List<Placement>? {
  corner = cells[0]
  lies_together = every at, cell in cells {
    cell.slot == corner.slot + at / piece.rows.size
      and cell.part == corner.part + at % piece.rows.size
  }

  is_back_to_back = stride is none or stride == piece.columns.size
  can_be_whole = lies_together and (is_back_to_back or piece.elements.size == 1)
  can_be_cut = may_split and cells.size > 1
  was_whole = is_back_to_back and not is_cut.has(true)
  if can_be_whole and (was_whole or not can_be_cut) {
    return [Placement { piece, slot: corner.slot, part: corner.part }]
  }

  if not can_be_cut { return none }
  var placements = List<Placement>()
  for at, smaller in piece.divide() {
    (from, to) = (at * smaller.atom_count(), (at + 1) * smaller.atom_count())
    placements.append(try cut(smaller, cells[from..to], is_cut[from..to], stride, may_split))
  }

  placements
}
