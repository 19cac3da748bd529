// What each line of a map says, before it's written as text. The claims here state the rules as the
// reader of a map meets them, in terms of the slots and parts that are printed.
import ./layout { Layout }
import ./link { Varying }
import ./piece { Cell, Component, Piece, Placement, Span }

// Some rows of one column of a value, which lie in neighboring parts from `first` on. If `element`
// is none, the line stands for every element, and each lies `stride` slots past the one before.
pub data Line { element: Int?, column: Int, rows: Span, first: Cell, stride: Int }

// Whether the line gives a place for this number of the varying.
pub spec fn Line.has(self, varying: Varying, component: Component) -> Bool {
  Piece.whole(varying.value_type).has(component)
    and (@element is none or @element == component.element)
    and @column == component.column
    and @rows.has(component.row)
}

pub spec fn Line.slot_of(self, component: Component) -> Int {
  @first.slot + if @element is none { @stride * component.element } else { 0 }
}

pub spec fn Line.part_of(self, component: Component) -> Int {
  @first.part + component.row - @rows.start
}

// The line puts each of its numbers just where the placement does.
pub spec fn Line.agrees_with(self, varying: Varying, placement: Placement) -> Bool {
  every component: Component {
    if @has(varying, component) {
      placement.piece.has(component)
        and @slot_of(component) == placement.cell_of(component).slot
        and @part_of(component) == placement.cell_of(component).part
    }
  }
}

pub spec fn Line.is_from(self, layout: Layout, index: Int) -> Bool {
  0 <= index < layout.varyings.size and any placement in layout.placements[index] {
    @agrees_with(layout.varyings[index], placement)
  }
}

pub fn lines_of(layout: Layout, index: Size) -> List<Line> {
  require index < layout.varyings.size
  spec varying = layout.varyings[index]
  claim every line in result { line.is_from(layout, index) }

  // No number is left out.
  claim every component: Component {
    if Piece.whole(varying.value_type).has(component) {
      any line in result { line.has(varying, component) }
    }
  }

  // No line names a number that the value doesn't have.
  claim every line in result {
    0 <= (line.element else 0) < varying.value_type.elements()
      and 0 <= line.column < varying.value_type.columns
      and line.rows.end() <= varying.value_type.rows
  }

  // Each line of an indexed array has one formula for all of its elements.
  claim every line in result { (line.element is none) == varying.is_indexed }

  // Without permission, each line has a whole vector or column.
  claim every line in result {
    varying.may_split or line.rows.start == 0 and line.rows.size == varying.value_type.rows
  }

  var lines = List<Line>()
  for at, placement in layout.placements[index] {
    invariant every component: Component {
      if any done in layout.placements[index][..at] { done.piece.has(component) } {
        any line in lines { line.has(varying, component) }
      }
    }

    lines.append(piece_lines(layout.varyings[index], placement))
  }

  lines
}

fn piece_lines(varying: Varying, placement: Placement) -> List<Line> {
  claim every component: Component {
    if Piece.whole(varying.value_type).has(component)
        and placement.piece.has(component)
        and (varying.is_indexed or placement.piece.elements.size == 1) {
      result[component.column - placement.piece.columns.start].has(varying, component)
    }
  }

  columns = placement.piece.columns
  List.filled_by(columns.size, offset => column_line(varying, placement, columns.start + offset))
}

fn column_line(varying: Varying, placement: Placement, column: Int) -> Line {
  Piece { elements, columns, rows } = placement.piece
  first = placement.cell_of(Component { element: elements.start, column, row: rows.start })
  element: Int? = if varying.is_indexed { none } else { elements.start }
  Line { element, column, rows, first, stride: columns.size }
}

// Takes a number from any line of any value, and another. Both are inside the grid and past its
// reserved slots, they only share a slot if they're blended alike, and they only share a part if
// they're the same number.
pub proof fn lines_never_clash(
  layout: Layout,
  v: Size,
  a_line: Line,
  a: Component,
  w: Size,
  b_line: Line,
  b: Component,
) {
  require a_line.is_from(layout, v), a_line.has(layout.varyings[v], a)
  require b_line.is_from(layout, w), b_line.has(layout.varyings[w], b)

  spec shares_slot = a_line.slot_of(a) == b_line.slot_of(b)
  claim layout.reserved <= a_line.slot_of(a) < layout.slots and 0 <= a_line.part_of(a) < 4
  claim if shares_slot { layout.varyings[v].blend == layout.varyings[w].blend }
  claim (shares_slot and a_line.part_of(a) == b_line.part_of(b)) == (v == w and a == b)
}

// Without permission, a matrix's columns lie in the same parts of consecutive slots.
pub proof fn columns_stay_together(
  layout: Layout,
  v: Size,
  a_line: Line,
  a: Component,
  b_line: Line,
  b: Component,
) {
  require a_line.is_from(layout, v), a_line.has(layout.varyings[v], a)
  require b_line.is_from(layout, v), b_line.has(layout.varyings[v], b)
  require not layout.varyings[v].may_split, a.element == b.element

  claim b_line.slot_of(b) - a_line.slot_of(a) == b.column - a.column
  claim b_line.part_of(b) - a_line.part_of(a) == b.row - a.row
}
