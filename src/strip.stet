// Arranges blocks in as few slots as the search can find. With no floor, they have to be of one
// blending mode. With one, they may be of any, and they go around its kept values.
import ./blocks { Arrangement, Blocks, Bound, Shape, Spot }
import ./floor { Floor, Parts, all_parts, parts_at }
import ./gaps
import ./search { Outcome }
import ./skyline
import ./value { parts_per_slot }

// The arrangement is known to be the shortest if it meets the bound.
pub data Best { arrangement: Arrangement, bound: Bound }

pub fn lower_bound(blocks: Blocks, floor: Floor?) -> Bound {
  kept = floor else return blocks.lower_bound()
  Bound { slots: gaps.lower_bound(kept, blocks), reason: :kept }
}

pub fn shortest(blocks: Blocks, edit steps: Size, floor: Floor? = none) -> Best {
  plenty = (floor?.slots.size else 0) + blocks.stacked_height()
  :found(first) = fit(blocks, plenty, edit steps, floor)
    else panic("blocks always fit when there's room to stack them")
  var best = Best { arrangement: first, bound: lower_bound(blocks, floor) }

  var low = best.bound.slots
  while low < best.arrangement.slots {
    slots = (low + best.arrangement.slots - 1) / 2
    match fit(blocks, slots, edit steps, floor) {
      :found(arrangement) => best.arrangement = arrangement
      :impossible => {
        low = slots + 1
        best.bound = Bound { slots: low, reason: :tried }
      }
      :gave_up => low = slots + 1
    }
  }

  best
}

// Uses at most half of the steps that are left, so that a hard question doesn't starve later ones.
pub fn fit(
  blocks: Blocks,
  slots: Size,
  edit steps: Size,
  floor: Floor? = none,
) -> Outcome<Arrangement> {
  var allowance: Size = steps.ceil_div(2)
  steps -= allowance
  outcome = match floor {
    some(kept) => gaps.arrange(kept, blocks, slots, edit allowance)
    none => arrange(blocks, slots, edit allowance)
  }

  steps += allowance
  outcome
}

fn arrange(blocks: Blocks, slots: Size, edit steps: Size) -> Outcome<Arrangement> {
  if blocks.lower_bound().slots > slots { return :impossible }

  // Two kinds of block need no search. Nothing can lie beside one that fills its slots, so those go
  // first. Single parts fit in any gap, so they go last.
  var spots = List<Spot>(), awkward = Blocks.new(), filled = 0, single: Shape? = none
  for shape, count in blocks.counts {
    if shape.width == parts_per_slot {
      for _ in 0..count {
        spots.push(Spot { shape, slot: filled, part: 0 })
        filled += shape.height
      }
    } else if shape.area() == 1 {
      single = shape
    } else {
      awkward.add(shape, count)
    }
  }

  match skyline.arrange(awkward, slots - filled, edit steps) {
    :found(found) => for spot in found { spots.push(Spot { ..spot, slot: filled + spot.slot }) }
    :impossible => return :impossible
    :gave_up => return :gave_up
  }

  if single is some(shape) { add_singles(edit spots, shape, blocks.counts[shape]) }
  :found(Arrangement { slots: slots_used(spots), spots })
}

// Puts single parts in the first gaps, and then in new slots.
fn add_singles(edit spots: List<Spot>, single: Shape, count: Size) {
  var taken = List.filled(slots_used(spots) + count.ceil_div(parts_per_slot), Parts(0))
  for spot in spots {
    parts = parts_at(spot.part, spot.shape.width)
    for slot in spot.slot..spot.slot + spot.shape.height { taken[slot] |= parts }
  }

  var slot = 0
  for _ in 0..count {
    while taken[slot] == all_parts { slot += 1 }
    part = (~taken[slot]).trailing_zeros()
    taken[slot] |= parts_at(part, 1)
    spots.push(Spot { shape: single, slot, part })
  }
}

fn slots_used(spots: [Spot]) -> Size {
  spots.map(spot => spot.slot + spot.shape.height).max() else 0
}
