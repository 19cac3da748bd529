// The pieces that values are cut into, and where each number of a placed piece lies.
import ./blocks { Shape, Spot }
import ./value { Blend, Length, ValueType, Width, max_length }

pub type Index = Int where 0 <= it < max_length

pub data Span { start: Index, size: Length }

// One number of a value.
pub data Component { element: Int, column: Int, row: Int }

// One part of one slot.
pub data Cell { slot: Int, part: Int }

// The components of a value that have these elements, columns and rows.
pub data Piece { elements: Span, columns: Span, rows: Span }

// A piece's columns lie in consecutive slots, element after element, and its rows lie in
// consecutive parts.
pub data Placement { piece: Piece, slot: Size, part: Size }

pub fn Span.end(self) -> Int { @start + @size }

pub fn Span.has(self, n: Int) -> Bool { @start <= n < @end() }

fn Span.is_within(self, other: Span) -> Bool { other.start <= @start and @end() <= other.end() }

fn Span.singles(self) -> List<Span> {
  List.filled_by(@size, i => Span { start: @start + i, size: 1 })
}

pub fn Piece.whole(value_type: ValueType) -> Piece {
  Piece {
    elements: Span { start: 0, size: value_type.elements() },
    columns: Span { start: 0, size: value_type.columns },
    rows: Span { start: 0, size: value_type.rows },
  }
}

pub fn Piece.first(self) -> (Int, Int, Int) { (@elements.start, @columns.start, @rows.start) }

pub fn Piece.has(self, component: Component) -> Bool {
  @elements.has(component.element) and @columns.has(component.column) and @rows.has(component.row)
}

pub fn Piece.is_within(self, other: Piece) -> Bool {
  @elements.is_within(other.elements)
    and @columns.is_within(other.columns)
    and @rows.is_within(other.rows)
}

pub fn Piece.height(self) -> Int { @elements.size * @columns.size }

pub fn Piece.shape(self, blend: Blend) -> Shape {
  Shape { width: Width(@rows.size), height: @height(), blend }
}

// An atom is one column and one row of a piece. It has all of the piece's elements, so splitting an
// indexed array doesn't upset its spacing.
pub fn Piece.atom_shape(self, blend: Blend) -> Shape {
  Shape { width: 1, height: @elements.size, blend }
}

pub fn Piece.atom_count(self) -> Int { @columns.size * @rows.size }

// Cuts a matrix into its columns, or a vector into its atoms.
pub fn Piece.divide(self) -> List<Piece> {
  if @columns.size > 1 {
    @columns.singles().map(columns => Piece { ..self, columns })
  } else {
    @rows.singles().map(rows => Piece { ..self, rows })
  }
}

pub fn Placement.cell_of(self, component: Component) -> Cell {
  require @piece.has(component)
  claim never panics

  element = component.element - @piece.elements.start
  column = component.column - @piece.columns.start
  row = component.row - @piece.rows.start
  Cell { slot: @slot + element * @piece.columns.size + column, part: @part + row }
}

pub fn Placement.by_element(self) -> List<Placement> {
  List.filled_by(@piece.elements.size, i => Placement {
    piece: Piece { ..@piece, elements: Span { start: @piece.elements.start + i, size: 1 } },
    slot: @slot + i * @piece.columns.size,
    part: @part,
  })
}

pub fn Placement.spot(self, blend: Blend) -> Spot {
  Spot { shape: @piece.shape(blend), slot: @slot, part: @part }
}

pub fn Placement.end_slot(self) -> Int { @slot + @piece.height() }

pub fn Placement.end_part(self) -> Int { @part + @piece.rows.size }

// A piece's elements lie back to back, in the same parts. The claims in line.stet only say that an
// indexed array has some equal spacing, and this adds that it leaves no gaps. It's here for its
// claims, so no proof has to call it.
pub proof fn elements_are_equally_spaced(placement: Placement, a: Component, b: Component) {
  require placement.piece.has(a), placement.piece.has(b)
  require a.column == b.column, a.row == b.row

  claim placement.cell_of(b).part == placement.cell_of(a).part
  claim placement.cell_of(b).slot - placement.cell_of(a).slot
    == (b.element - a.element) * placement.piece.columns.size
}
