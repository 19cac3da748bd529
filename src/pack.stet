// Packs varyings into slots. Blending modes can't share a slot, so each mode is packed by itself,
// into a run of slots of its own. But if any value is kept, the others are packed together, around
// it. The searches never see the reserved slots, and count from the first one after them.
import ./blocks { Blocks, Bound, Shape, Spot, Total }
import ./earlier { Earlier }
import ./floor { Floor }
import ./keep { Kept }
import ./layout { Layout }
import ./link { Varying }
import ./piece { Piece, Placement, Span }
import ./search { Outcome }
import ./split { Item, Plan }
import ./strip
import ./value { Blend }

// `steps` is how many moves each search may take back. `slots` is the whole grid, and no value may
// lie in the first `reserved` of them.
pub data Limits { slots: Size, steps: Size, reserved: Size = 0 }

// No layout with the kept places has fewer slots than `least`. `may_split_less` says that the steps
// ran out before the search could tell that each new split is needed.
pub data Packing { layout: Layout, least: Size, kept: Kept, may_split_less: Bool }

// What one blending mode needs. `members` are indexes of varyings.
pub data Need { blend: Blend, members: List<Size>, bound: Bound }

// `found` is the fewest slots that the search reached, or none if the bounds alone were too high.
// `needs` take no account of where the kept values lie, and `around_kept` is a bound that does.
// `found` and `around_kept` count from the start of the grid, so they include the reserved slots.
pub data Shortage { needs: List<Need>, reserved: Size, found: Size?, kept: Kept, around_kept: Size }

pub fn Limits.unreserved(self) -> Size { @slots - @reserved }

pub fn least_slots(needs: [Need], reserved: Size) -> Total {
  reserved + needs.sum(need => need.bound.slots)
}

pub fn Shortage.least(self) -> Total { max(least_slots(@needs, @reserved), @around_kept) }

// If it isn't certain, a longer search might find a packing.
pub fn Shortage.is_certain(self, limits: Limits) -> Bool { @least() > limits.slots }

// The shape of the smallest pieces that a varying may be cut into.
pub fn finest_shape(varying: Varying) -> Shape {
  item = first_item(varying, 0)
  if varying.may_split { item.atom_shape() } else { item.shape() }
}

pub fn pack(varyings: [Varying], limits: Limits, earlier: Earlier = Earlier {}) -> Packing {
  claim if succeeds {
    result.layout.varyings == varyings
      and result.layout.reserved == limits.reserved
      and result.layout.slots <= limits.slots
  }

  reserved = limits.reserved

  // This only counts blocks, so a huge array is turned away before its elements are listed.
  var needs = estimate_needs(varyings)
  kept = keep.choose(varyings, earlier, reserved)
  var around_kept = keep.end_of(kept)
  if max(least_slots(needs, reserved), around_kept) > limits.slots {
    fail Shortage { needs, reserved, found: none, kept, around_kept }
  }

  var placements = List.filled(varyings.size, List<Placement>()), slots = reserved
  var plans = List<Plan>()
  if kept.is_empty() {
    for edit need in needs {
      items = need.members.flat_map(owner => whole_items(varyings[owner], owner))
      plan = split.plan(items, limits.steps)
      place(plan, slots, edit placements)
      need.bound = plan.bound
      slots += plan.arrangement.slots
      plans.push(plan)
    }
  } else {
    for owner, stay in kept {
      placements[owner] = kept_pieces(varyings[owner], stay.placements)
    }

    items = not_kept(varyings, kept).flat_map(owner => whole_items(varyings[owner], owner))
    plan = split.plan(items, limits.steps, floor_of(varyings, kept, reserved))
    place(plan, reserved, edit placements)
    (slots, around_kept) = (reserved + plan.arrangement.slots, reserved + plan.bound.slots)
    plans.push(plan)
  }

  if slots > limits.slots {
    fail Shortage { needs, reserved, found: slots, kept, around_kept }
  }

  checked = Layout.checked(copy varyings, placements, reserved, slots)
    else panic("the packing broke a rule")
  least = max(least_slots(needs, reserved), around_kept)
  Packing { layout: checked, least, kept, may_split_less: has_doubtful_split(plans) }
}

// A split that one blending mode needs is still in doubt if another mode might spare it a slot.
fn has_doubtful_split(plans: [Plan]) -> Bool {
  slack = plans.sum(plan => plan.slack())
  plans.any(plan => match plan.splits {
    :unsplit => false
    :needed => slack > plan.slack()
    :doubtful => true
  })
}

// Whether a search finds room for the varyings. It's quicker than packing them, since it doesn't
// decide which to split or where they go. It spends `steps`, and not those of the limits.
pub fn find_room(
  varyings: [Varying],
  limits: Limits,
  earlier: Earlier,
  edit steps: Size,
) -> Outcome<()> {
  Limits { slots, reserved, .. } = limits
  needs = estimate_needs(varyings)
  if least_slots(needs, reserved) > slots { return :impossible }

  kept = keep.choose(varyings, earlier, reserved)
  if keep.end_of(kept) > slots { return :impossible }
  if not kept.is_empty() {
    blocks = finest_blocks(varyings, not_kept(varyings, kept))
    floor = floor_of(varyings, kept, reserved)
    return strip.fit(blocks, limits.unreserved(), edit steps, floor).map(_ => ())
  }

  var used: Int = reserved, least: Int = reserved
  for need in needs {
    best = strip.shortest(finest_blocks(varyings, need.members), edit steps)
    used += best.arrangement.slots
    least += best.bound.slots
  }

  if used <= slots { :found(()) } else if least > slots { :impossible } else { :gave_up }
}

fn not_kept(varyings: [Varying], kept: Kept) -> List<Size> {
  List.filled_by(varyings.size, owner => Size(owner)).filter(owner => not kept.has(owner))
}

fn floor_of(varyings: [Varying], kept: Kept, reserved: Size) -> Floor {
  var spots = List<Spot>()
  for owner, stay in kept {
    for placement in stay.placements {
      spots.push(Spot { ..placement.spot(varyings[owner].blend), slot: placement.slot - reserved })
    }
  }

  Floor.new(spots)
}

// An array that's no longer indexed has a line for each element, so it needs a piece for each.
fn kept_pieces(varying: Varying, placements: [Placement]) -> List<Placement> {
  if varying.is_indexed { return copy placements }
  placements.flat_map(each => each.by_element()).sorted_by(each => each.piece.first())
}

fn estimate_needs(varyings: [Varying]) -> List<Need> {
  var needs = List<Need>()
  for blend in Blend.all {
    var members = List<Size>()
    for index, varying in varyings {
      if varying.blend == blend { members.push(index) }
    }

    if members.size > 0 {
      bound = finest_blocks(varyings, members).lower_bound()
      needs.push(Need { blend, members, bound })
    }
  }

  needs
}

fn finest_blocks(varyings: [Varying], members: [Size]) -> Blocks {
  var blocks = Blocks.new()
  for index in members {
    varying = varyings[index]
    split.add_finest(edit blocks, first_item(varying, index), piece_count(varying))
  }

  blocks
}

// An indexed array is one piece. Any other value has a piece for each element.
fn piece_count(varying: Varying) -> Size {
  if varying.is_indexed { 1 } else { varying.value_type.elements() }
}

fn first_item(varying: Varying, owner: Size) -> Item {
  var piece = Piece.whole(varying.value_type)
  if not varying.is_indexed { piece.elements.size = 1 }
  Item { owner, piece, blend: varying.blend, may_split: varying.may_split }
}

fn whole_items(varying: Varying, owner: Size) -> List<Item> {
  first = first_item(varying, owner)
  List.filled_by(piece_count(varying), start => {
    Item {
      ..first,
      piece: Piece { ..first.piece, elements: Span { ..first.piece.elements, start } },
    }
  })
}

// Gives each item a spot of its shape. Earlier items get earlier spots, so that a map reads in
// order.
fn place(plan: Plan, first_slot: Size, edit placements: List<List<Placement>>) {
  last_first = plan.arrangement.spots.sorted_by(spot => (-spot.slot, -spot.part))
  var free = last_first.group_by(spot => spot.shape)
  for item in plan.items.sorted_by(item => (item.owner, item.piece.first())) {
    spot = free[item.shape()].pop() else panic("an arrangement has a spot for each block")
    placement = Placement { piece: item.piece, slot: first_slot + spot.slot, part: spot.part }
    placements[item.owner].push(placement)
  }
}
