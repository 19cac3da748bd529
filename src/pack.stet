// Packs varyings into slots. Blending modes can't share a slot, so each mode is packed by itself,
// into a run of slots of its own.
import ./blocks { Arrangement, Blocks, Bound, Shape }
import ./layout { Layout }
import ./link { Varying }
import ./piece { Piece, Placement, Span }
import ./strip
import ./value { Blend }

// `steps` is how many moves each search may take back.
pub data Limits { slots: Size, steps: Size }

// No layout has fewer slots than `least`.
pub data Packing { layout: Layout, least: Size }

// What one blending mode needs. `members` are indexes of varyings.
pub data Need { blend: Blend, members: List<Size>, bound: Bound }

// `found` is the fewest slots that the search reached, or none if the bounds alone were too high.
pub data Shortage { needs: List<Need>, found: Size? }

// A piece, and the index of the varying that it's from.
data Item { owner: Size, piece: Piece }

pub fn least_slots(needs: [Need]) -> Size { needs.sum(need => need.bound.slots) }

pub fn pack(varyings: [Varying], limits: Limits) -> Packing {
  claim if succeeds {
    result.layout.varyings == varyings and result.layout.slots <= limits.slots
  }

  // This only counts blocks, so a huge array is turned away before its elements are listed.
  var needs = estimate_needs(varyings)
  if least_slots(needs) > limits.slots { fail Shortage { needs, found: none } }

  var placements = List.filled(varyings.size, List<Placement>()), slots: Size = 0
  for edit need in needs {
    items = need.members.flat_map(owner => whole_items(varyings[owner], owner))
    var steps = limits.steps
    best = strip.shortest(blocks_of(items), edit steps)
    place(items, best.arrangement, slots, edit placements)
    need.bound = best.bound
    slots += best.arrangement.slots
  }

  if slots > limits.slots { fail Shortage { needs, found: slots } }
  checked = Layout.checked(copy varyings, placements, slots) else panic("the packing broke a rule")
  Packing { layout: checked, least: least_slots(needs) }
}

fn estimate_needs(varyings: [Varying]) -> List<Need> {
  var needs = List<Need>()
  for blend in Blend.all {
    var members = List<Size>(), blocks = Blocks.new()
    for index, varying in varyings {
      if varying.blend != blend { continue }
      members.push(index)
      blocks.add(first_piece(varying).shape(), piece_count(varying))
    }

    if members.size > 0 {
      needs.push(Need { blend, members, bound: blocks.lower_bound() })
    }
  }

  needs
}

// An indexed array is one piece. Any other value has a piece for each element.
fn piece_count(varying: Varying) -> Size {
  if varying.is_indexed { 1 } else { varying.value_type.elements() }
}

fn first_piece(varying: Varying) -> Piece {
  whole = Piece.whole(varying.value_type)
  if varying.is_indexed { whole } else { Piece { ..whole, elements: Span { start: 0, size: 1 } } }
}

fn whole_items(varying: Varying, owner: Size) -> List<Item> {
  first = first_piece(varying)
  List.filled_by(piece_count(varying), start => {
    Item { owner, piece: Piece { ..first, elements: Span { ..first.elements, start } } }
  })
}

fn blocks_of(items: [Item]) -> Blocks {
  var blocks = Blocks.new()
  for item in items { blocks.add(item.piece.shape(), 1) }
  blocks
}

// Gives each item a spot of its shape. Earlier items get earlier spots, so that a map reads in
// order.
fn place(
  items: [Item],
  arrangement: Arrangement,
  first_slot: Size,
  edit placements: List<List<Placement>>,
) {
  last_first = arrangement.spots.sorted_by(spot => (-spot.slot, -spot.part))
  var free = last_first.group_by(spot => spot.shape)
  for item in items {
    spot = free[item.piece.shape()].pop() else panic("an arrangement has a spot for each block")
    placement = Placement { piece: item.piece, slot: first_slot + spot.slot, part: spot.part }
    placements[item.owner].push(placement)
  }
}
