// The rules that every packing has to keep. The search only proposes placements, and nothing can be
// printed until they've passed the check here.
import ./link { Varying }
import ./piece { Component, Piece, Placement }
import ./value { Blend, ValueType, parts_per_slot }

// `placements[v]` has the pieces of `varyings[v]`. `slots` includes the first `reserved` ones.
pub type Layout {
  pub readonly varyings: List<Varying>,
  pub readonly placements: List<List<Placement>>,
  pub readonly reserved: Size,
  pub readonly slots: Size,
}
  claim @placements.size == @varyings.size
  // Nothing is lost, and nothing lies outside the grid.
  claim every v, varying in @varyings {
    has_each_component_once(varying.value_type, @placements[v])
  }
  claim every pieces in @placements {
    every placement in pieces { placement.end_slot() <= @slots and placement.end_part() <= 4 }
  }
  // The reserved slots are left alone, and are counted even if there's no value.
  claim every pieces in @placements {
    every placement in pieces { placement.slot >= @reserved }
  }
  claim @reserved <= @slots
  // Nothing is overwritten, and no slot has two blending modes.
  claim shares_slots_safely(@varyings, @placements)
  // A piece has nothing that its value doesn't. A map can only name one element or all of them, so
  // unless the value is indexed, a piece has just one.
  claim every v, varying in @varyings {
    every placement in @placements[v] {
      placement.piece.is_within(Piece.whole(varying.value_type))
        and (varying.is_indexed or placement.piece.elements.size == 1)
    }
  }
  // Each piece of an indexed array has all of its elements, so they're equally spaced.
  claim every v, varying in @varyings {
    every placement in @placements[v] {
      if varying.is_indexed {
        every element in 0..varying.value_type.elements() { placement.piece.elements.has(element) }
      }
    }
  }
  // Without permission, no vector or matrix is divided between pieces.
  claim every v, varying in @varyings {
    every placement in @placements[v] {
      if not varying.may_split {
        every column in 0..varying.value_type.columns { placement.piece.columns.has(column) }
          and every row in 0..varying.value_type.rows { placement.piece.rows.has(row) }
      }
    }
  }

spec fn has_each_component_once(value_type: ValueType, placements: [Placement]) -> Bool {
  every component: Component {
    if Piece.whole(value_type).has(component) { is_in_one_piece(component, placements) }
  }
}

spec fn is_in_one_piece(component: Component, placements: [Placement]) -> Bool {
  any i in 0..placements.size {
    every j in 0..placements.size { placements[j].piece.has(component) == (j == i) }
  }
}

spec fn shares_slots_safely(varyings: [Varying], placements: [List<Placement>]) -> Bool {
  placements.size == varyings.size and every v in 0..varyings.size {
    every w in 0..varyings.size {
      every i, a in placements[v] {
        every j, b in placements[w] {
          v == w and i == j or can_coexist(a, varyings[v].blend, b, varyings[w].blend)
        }
      }
    }
  }
}

// Two pieces that reach the same slot are blended alike, and have no part in common.
spec fn can_coexist(a: Placement, a_blend: Blend, b: Placement, b_blend: Blend) -> Bool {
  if a.slot < b.end_slot() and b.slot < a.end_slot() {
    a_blend == b_blend and (a.end_part() <= b.part or b.end_part() <= a.part)
  } else {
    true
  }
}

fn is_in_grid(placement: Placement, reserved: Size, slots: Int) -> Bool {
  placement.slot >= reserved
    and placement.end_slot() <= slots
    and placement.end_part() <= parts_per_slot
}

fn is_permitted_cut(varying: Varying, piece: Piece) -> Bool {
  whole = Piece.whole(varying.value_type)
  has_right_elements = if varying.is_indexed {
    piece.elements == whole.elements
  } else {
    piece.elements.size == 1
  }

  keeps_together = varying.may_split or not splits(piece, varying.value_type)
  piece.is_within(whole) and has_right_elements and keeps_together
}

fn splits(piece: Piece, value_type: ValueType) -> Bool {
  piece.columns.size < value_type.columns or piece.rows.size < value_type.rows
}

pub fn Layout.is_split(self, index: Size) -> Bool {
  @placements[index].any(placement => splits(placement.piece, @varyings[index].value_type))
}

// Returns none if the placements break a rule.
pub fn Layout.checked(
  take varyings: List<Varying>,
  take placements: List<List<Placement>>,
  reserved: Size,
  slots: Size,
) -> Layout? {
  claim if result is some(layout) {
    layout.varyings == old varyings and layout.reserved == reserved and layout.slots == slots
  }

  if placements.size != varyings.size or reserved > slots { return none }
  for v, varying in varyings {
    for placement in placements[v] {
      if not is_in_grid(placement, reserved, slots) { return none }
      if not is_permitted_cut(varying, placement.piece) { return none }
    }

    if not check_components(varying.value_type, placements[v]) { return none }
  }

  if not check_slots(varyings, placements, reserved, slots) { return none }
  Layout { varyings, placements, reserved, slots }
}

// Both checks take linear time. They write each piece's number over all that it covers, and then
// see that no piece was written over.
fn check_components(value_type: ValueType, placements: [Placement]) -> Bool {
  claim if result { has_each_component_once(value_type, placements) }

  holders = mark_holders(value_type, placements)
  if not is_covered(value_type, holders, placements) { return false }
  if not all_hold(value_type, holders, placements) { return false }

  prove every component: Component {
    if Piece.whole(value_type).has(component) { is_in_one_piece(component, placements) }
  } by {
    one_holder(value_type, holders, placements, component)
  }

  true
}

fn all_hold(value_type: ValueType, holders: [Int], placements: [Placement]) -> Bool {
  every i, placement in placements { holds(value_type, holders, placement.piece, i) }
}

fn is_covered(value_type: ValueType, holders: [Int], placements: [Placement]) -> Bool {
  every element in 0..value_type.elements() {
    every column in 0..value_type.columns {
      every row in 0..value_type.rows {
        holders.get(position(value_type, element, column, row)) is some(i)
          and placements.get(i) is some(holder)
          and holder.piece.has(Component { element, column, row })
      }
    }
  }
}

// `holders` names just one piece for a component, so no other piece can have it.
proof fn one_holder(value_type: ValueType, holders: [Int], placements: [Placement], c: Component) {
  require is_covered(value_type, holders, placements), all_hold(value_type, holders, placements)
  require Piece.whole(value_type).has(c)
  claim is_in_one_piece(c, placements)

  at = position(value_type, c.element, c.column, c.row)
  i = holders[at]
  prove every j in 0..placements.size {
    if placements[j].piece.has(c) { j == i }
  }
}

fn mark_holders(value_type: ValueType, placements: [Placement]) -> List<Int> {
  var holders = List.filled(value_type.part_count(), 0)
  for i, placement in placements {
    piece = placement.piece
    for element in piece.elements.start..piece.elements.end() {
      for column in piece.columns.start..piece.columns.end() {
        for row in piece.rows.start..piece.rows.end() {
          holders[position(value_type, element, column, row)] = i
        }
      }
    }
  }

  holders
}

fn holds(value_type: ValueType, holders: [Int], piece: Piece, holder: Int) -> Bool {
  every element in piece.elements.start..piece.elements.end() {
    every column in piece.columns.start..piece.columns.end() {
      every row in piece.rows.start..piece.rows.end() {
        holders.get(position(value_type, element, column, row)) == holder
      }
    }
  }
}

fn position(value_type: ValueType, element: Int, column: Int, row: Int) -> Int {
  (element * value_type.columns + column) * value_type.rows + row
}

// A slot's blending mode, and the indexes in `placements` of the piece that's in each part.
type MarkedSlot {
  blend: Blend = :flat,
  owners: [(Int, Int); parts_per_slot] = [(0, 0); parts_per_slot],
}

// The reserved slots aren't listed, so they take no memory. `slots[0]` is the first after them.
data Grid { reserved: Size, slots: List<MarkedSlot> }

fn check_slots(
  varyings: [Varying],
  placements: [List<Placement>],
  reserved: Size,
  slots: Size,
) -> Bool {
  require placements.size == varyings.size
  claim if result { shares_slots_safely(varyings, placements) }

  grid = mark_slots(varyings, placements, reserved, slots)
  if not all_own(grid, varyings, placements) { return false }

  prove every v in 0..varyings.size {
    every w in 0..varyings.size {
      every i, a in placements[v] {
        every j, b in placements[w] {
          v == w and i == j or can_coexist(a, varyings[v].blend, b, varyings[w].blend)
        }
      }
    }
  } by {
    each_owns(grid, varyings, placements, v, i)
    each_owns(grid, varyings, placements, w, j)
    owners_coexist(grid, a, varyings[v].blend, (v, i), b, varyings[w].blend, (w, j))
  }

  true
}

fn mark_slots(
  varyings: [Varying],
  placements: [List<Placement>],
  reserved: Size,
  slots: Size,
) -> Grid {
  var grid = Grid { reserved, slots: List.filled(slots - reserved, MarkedSlot {}) }
  for v, varying in varyings {
    for i, placement in placements[v] {
      for slot in placement.slot..placement.end_slot() {
        edit marked = grid.slots[slot - reserved]
        marked.blend = varying.blend
        for part in placement.part..placement.end_part() { marked.owners[part] = (v, i) }
      }
    }
  }

  grid
}

fn all_own(grid: Grid, varyings: [Varying], placements: [List<Placement>]) -> Bool {
  every v, varying in varyings {
    every i, placement in placements[v] { owns(grid, placement, varying.blend, (v, i)) }
  }
}

// Picks one placement out of `all_own`, which is nested too deeply for the prover to do that
// itself.
proof fn each_owns(
  grid: Grid,
  varyings: [Varying],
  placements: [List<Placement>],
  v: Size,
  i: Size,
) {
  require placements.size == varyings.size, v < placements.size, i < placements[v].size
  require all_own(grid, varyings, placements)
  claim owns(grid, placements[v][i], varyings[v].blend, (v, i))
}

fn owns(grid: Grid, placement: Placement, blend: Blend, owner: (Int, Int)) -> Bool {
  is_in_grid(placement, grid.reserved, grid.reserved + grid.slots.size)
    and every at in placement.slot - grid.reserved..placement.end_slot() - grid.reserved {
      grid.slots[at].blend == blend and every part in placement.part..placement.end_part() {
        grid.slots[at].owners[part] == owner
      }
    }
}

// If two placements met, then the first cell that they share would have two owners.
proof fn owners_coexist(
  grid: Grid,
  a: Placement,
  a_blend: Blend,
  a_owner: (Int, Int),
  b: Placement,
  b_blend: Blend,
  b_owner: (Int, Int),
) {
  require owns(grid, a, a_blend, a_owner), owns(grid, b, b_blend, b_owner)
  claim a_owner == b_owner or can_coexist(a, a_blend, b, b_blend)
}
