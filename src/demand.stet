// Counts how many empty slots the blocks of one blending mode still need, once they've used the
// room beside that mode's kept values. It has to be sure, or a shortage could be reported where
// there's none.
import ./floor { Floor, Parts, all_parts, widest_gap }
import ./value { Blend, parts_per_slot }

pub data Demand {
  // By width, the total height of the blocks that have more than one part.
  stacked: [Int; parts_per_slot + 1] = [0; parts_per_slot + 1],
  // The blocks with one part, less the free parts that have been left behind for them.
  singles: Int = 0,
  // The free parts of the kept slots that are still to come, and by width, how many of those slots
  // have a gap that's at least so wide.
  free_parts: Int = 0,
  gaps: [Int; parts_per_slot + 1] = [0; parts_per_slot + 1],
}

// `for_stacked` have to be among the slots that are still to come. Singles can go in any.
pub data EmptySlots { for_stacked: Int, for_all: Int }

pub fn free_count(taken: Parts) -> Int { Int((~taken & all_parts).count_ones()) }

// For each blending mode, the room beside its kept values, with no blocks yet.
pub fn beside(floor: Floor) -> List<Demand> {
  var demands = List.filled(Blend.all.size, Demand {})
  for slot in floor.slots {
    if slot.blend is some(blend) { demands[Int(blend)].count_slot(slot.taken, 1) }
  }

  demands
}

// Counts a kept slot in, or with a change of -1, out.
pub fn Demand.count_slot(edit self, taken: Parts, change: Int) {
  @free_parts += change * free_count(taken)
  for width in 1..=widest_gap(taken) { @gaps[width] += change }
}

// `tallest` is the height of one of the stacked blocks that's less than four wide.
pub fn Demand.empty_slots(self, tallest: Int) -> EmptySlots {
  // A kept slot has room for just one block that's two or three wide.
  threes_in_gaps = min(@stacked[3], @gaps[3])
  twos_left = max(@stacked[2] - (@gaps[2] - threes_in_gaps), 0)
  for_wide = @stacked[3] - threes_in_gaps + twos_left.ceil_div(2)

  parts_left = @stacked[1] + 2 * @stacked[2] + 3 * @stacked[3] - @free_parts
  narrow = max(max(for_wide, tallest - @gaps[1]), parts_left.ceil_div(parts_per_slot))
  with_singles = max(narrow, (parts_left + max(@singles, 0)).ceil_div(parts_per_slot))
  EmptySlots { for_stacked: @stacked[4] + narrow, for_all: @stacked[4] + with_singles }
}
