// Packs varyings into slots.
//
// The searches never see the reserved slots, so their counts and slot numbers start after those.
// That goes for a Need, a Floor and a Plan. All others start at the start of the grid.
// `Limits.in_grid` and `Limits.in_search` convert between the two.
import ./blocks { Blocks, Bound, Shape, Spot, Total }
import ./earlier { Earlier }
import ./floor { Floor }
import ./keep { Kept }
import ./layout { Layout }
import ./link { Varying }
import ./piece { Piece, Placement, Span }
import ./search { Outcome }
import ./split { Item, Plan }
import ./strip
import ./value { Blend }

// `steps` is how many moves each search may take back. `slots` is the whole grid, and no value may
// lie in the first `reserved` of them.
pub data Limits { slots: Size, steps: Size, reserved: Size = 0 }

// No layout with the kept places has fewer slots than `least`. `may_split_less` says that the steps
// ran out before the search could tell that each new split is needed.
pub data Packing { layout: Layout, least: Size, kept: Kept, may_split_less: Bool }

// What one blending mode needs. `members` are indexes of varyings.
pub data Need { blend: Blend, members: List<Size>, bound: Bound }

// No layout with the kept places has fewer slots than `least`. That may be more than `needs` call
// for, since they take no account of where the kept values lie. `found` is the fewest slots that
// the search reached, or none if the bounds alone were too high.
pub data Shortage { needs: List<Need>, kept: Kept, least: Total, found: Size? }

fn Limits.in_grid(self, slots_in_search: Total) -> Total { slots_in_search + @reserved }

fn Limits.in_search(self, slots_in_grid: Size) -> Size { slots_in_grid - @reserved }

pub fn Limits.unreserved(self) -> Size { @in_search(@slots) }

// How large a grid the needs call for.
pub fn least_slots(needs: [Need], limits: Limits) -> Total {
  limits.in_grid(needs.sum(need => need.bound.slots))
}

// If it isn't certain, a longer search might find a packing.
pub fn Shortage.is_certain(self, limits: Limits) -> Bool { @least > limits.slots }

// The shape of the smallest pieces that a varying may be cut into.
pub fn finest_shape(varying: Varying) -> Shape {
  item = first_item(varying, 0)
  if varying.may_split { item.atom_shape() } else { item.shape() }
}

pub fn pack(varyings: [Varying], limits: Limits, earlier: Earlier = Earlier {}) -> Packing {
  claim if succeeds {
    result.layout.varyings == varyings
      and result.layout.reserved == limits.reserved
      and result.layout.slots <= limits.slots
  }

  job = Job.new(varyings, estimate_needs(varyings), limits, earlier)
  plans = job.batches().map(batch => {
    items = batch.members.flat_map(owner => whole_items(varyings[owner], owner))
    split.plan(items, limits.steps, batch.floor)
  })

  slots = limits.in_grid(plans.sum(plan => plan.arrangement.slots))
  least = max(job.least, limits.in_grid(plans.sum(plan => plan.bound.slots)))
  if slots > limits.slots {
    fail Shortage { needs: job.searched_needs(plans), kept: job.kept, least, found: slots }
  }

  checked = Layout.checked(copy varyings, job.placements(plans), limits.reserved, slots)
    else panic("the packing broke a rule")
  Packing { layout: checked, least, kept: job.kept, may_split_less: has_doubtful_split(plans) }
}

pub fn fits(varyings: [Varying], limits: Limits, earlier: Earlier) -> Bool {
  _ = pack(varyings, limits, earlier) catch Shortage { .. } { return false }
  true
}

// Whether a search finds room for the varyings. It's quicker than packing them, since it doesn't
// decide which to split or where they go. It spends `steps`, and not those of the limits.
pub fn find_room(
  varyings: [Varying],
  limits: Limits,
  earlier: Earlier,
  edit steps: Size,
) -> Outcome<()> {
  // This is asked over and over, so don't work out what's kept if the needs alone say no.
  needs = estimate_needs(varyings)
  if least_slots(needs, limits) > limits.slots { return :impossible }
  job = Job.new(varyings, needs, limits, earlier) catch Shortage { .. } { return :impossible }

  var used = 0, least = 0, room = limits.unreserved()
  for Batch { members, floor } in job.batches() {
    blocks = finest_blocks(varyings, members)

    // A batch with a floor has the grid to itself, so it needn't be as short as it can be.
    if floor is not none {
      return strip.fit(blocks, room, edit steps, floor).map(_ => ())
    }

    best = strip.shortest(blocks, edit steps)
    used += best.arrangement.slots
    least += best.bound.slots
  }

  if used <= room { :found(()) } else if least > room { :impossible } else { :gave_up }
}

// What's known before any search. `least` is as in a Shortage.
type Job { varyings: [Varying], limits: Limits, needs: List<Need>, kept: Kept, least: Total }

// Varyings that are searched together, by their indexes. The batches lie one after another.
data Batch { members: List<Size>, floor: Floor? }

// Fails if it's already plain that the varyings can't fit. So far they've only been counted, so a
// huge array is turned away before its elements are listed.
fn Job.new(varyings: [Varying], take needs: List<Need>, limits: Limits, earlier: Earlier) -> Job {
  kept = keep.choose(varyings, earlier, limits.reserved)
  least = max(least_slots(needs, limits), keep.end_of(kept))
  if least > limits.slots { fail Shortage { needs, kept, least, found: none } }
  Job { varyings, limits, needs, kept, least }
}

// Blending modes can't share a slot, so each is a batch of its own. But if any value is kept, the
// modes compete for the empty slots around it, so all of the other values are one batch.
fn Job.batches(self) -> List<Batch> {
  if @kept.is_empty() {
    return @needs.map(need => Batch { members: need.members, floor: none })
  }

  all = List.filled_by(@varyings.size, owner => Size(owner))
  [Batch { members: all.filter(owner => not @kept.has(owner)), floor: @floor() }]
}

fn Job.floor(self) -> Floor {
  var spots = List<Spot>()
  for owner, stay in @kept {
    for placement in stay.placements {
      spot = placement.spot(@varyings[owner].blend)
      spots.push(Spot { ..spot, slot: @limits.in_search(spot.slot) })
    }
  }

  Floor.new(spots)
}

// Takes a plan for each batch. One that's for a single blending mode may have raised its bound.
fn Job.searched_needs(self, plans: [Plan]) -> List<Need> {
  if not @kept.is_empty() { return copy @needs }
  List.filled_by(@needs.size, at => Need { ..@needs[at], bound: plans[at].bound })
}

// Takes a plan for each batch, and returns the pieces of each varying, kept or not.
fn Job.placements(self, plans: [Plan]) -> List<List<Placement>> {
  var placements = List.filled(@varyings.size, List<Placement>()), used = 0
  for owner, stay in @kept {
    placements[owner] = kept_pieces(@varyings[owner], stay.placements)
  }

  for plan in plans {
    place(plan, @limits.in_grid(used), edit placements)
    used += plan.arrangement.slots
  }

  placements
}

// A split that one blending mode needs is still in doubt if another mode might spare it a slot.
fn has_doubtful_split(plans: [Plan]) -> Bool {
  slack = plans.sum(plan => plan.slack())
  plans.any(plan => match plan.splits {
    :unsplit => false
    :needed => slack > plan.slack()
    :doubtful => true
  })
}

// An array that's no longer indexed has a line for each element, so it needs a piece for each.
fn kept_pieces(varying: Varying, placements: [Placement]) -> List<Placement> {
  if varying.is_indexed { return copy placements }
  placements.flat_map(each => each.by_element()).sorted_by(each => each.piece.first())
}

fn estimate_needs(varyings: [Varying]) -> List<Need> {
  var needs = List<Need>()
  for blend in Blend.all {
    var members = List<Size>()
    for index, varying in varyings {
      if varying.blend == blend { members.push(index) }
    }

    if members.size > 0 {
      bound = finest_blocks(varyings, members).lower_bound()
      needs.push(Need { blend, members, bound })
    }
  }

  needs
}

fn finest_blocks(varyings: [Varying], members: [Size]) -> Blocks {
  var blocks = Blocks.new()
  for index in members {
    varying = varyings[index]
    split.add_finest(edit blocks, first_item(varying, index), piece_count(varying))
  }

  blocks
}

// An indexed array is one piece. Any other value has a piece for each element.
fn piece_count(varying: Varying) -> Size {
  if varying.is_indexed { 1 } else { varying.value_type.elements() }
}

fn first_item(varying: Varying, owner: Size) -> Item {
  var piece = Piece.whole(varying.value_type)
  if not varying.is_indexed { piece.elements.size = 1 }
  Item { owner, piece, blend: varying.blend, may_split: varying.may_split }
}

fn whole_items(varying: Varying, owner: Size) -> List<Item> {
  first = first_item(varying, owner)
  List.filled_by(piece_count(varying), start => {
    Item {
      ..first,
      piece: Piece { ..first.piece, elements: Span { ..first.piece.elements, start } },
    }
  })
}

// Gives each item a spot of its shape. Earlier items get earlier spots, so that a map reads in
// order.
fn place(plan: Plan, first_slot: Size, edit placements: List<List<Placement>>) {
  last_first = plan.arrangement.spots.sorted_by(spot => (-spot.slot, -spot.part))
  var free = last_first.group_by(spot => spot.shape)
  for item in plan.items.sorted_by(item => (item.owner, item.piece.first())) {
    spot = free[item.shape()].pop() else panic("an arrangement has a spot for each block")
    placement = Placement { piece: item.piece, slot: first_slot + spot.slot, part: spot.part }
    placements[item.owner].push(placement)
  }
}
