// Tracks which parts of the grid are taken, while keep.stet decides which values stay.
import sorted { SortedMap }
import ./blocks { Spot }
import ./value { Blend, parts_per_slot }

// For each blending mode and part, the start and end of each run of slots that's taken. It holds
// runs and not slots, because nothing has been compared with the size of the grid yet.
pub type Lanes { runs: List<SortedMap<Int, Int>> }

pub fn Lanes.new() -> Lanes {
  Lanes { runs: List.filled_by(Blend.all.size * parts_per_slot, _ => SortedMap<Int, Int>.new()) }
}

fn lane(blend: Blend, part: Int) -> Int { Int(blend) * parts_per_slot + part }

// Whether a spot can't share a slot with a part that's blended in this way.
pub fn clashes(spot: Spot, blend: Blend, part: Int) -> Bool {
  blend != spot.shape.blend or spot.part <= part < spot.part + spot.shape.width
}

// Whether any of the spot's parts is taken, or any of its slots has another blending mode.
pub fn Lanes.blocks(self, spot: Spot) -> Bool {
  if spot.shape.height == 0 { return false }
  end = spot.slot + spot.shape.height
  for blend in Blend.all {
    for part in 0..parts_per_slot {
      if not clashes(spot, blend, part) { continue }
      var before_end = @runs[lane(blend, part)].iter().less_than(end).descending()
      if before_end.next() is some(run) and run.value > spot.slot { return true }
    }
  }

  false
}

pub fn Lanes.add(edit self, spot: Spot) {
  for part in spot.part..spot.part + spot.shape.width {
    _ = @runs[lane(spot.shape.blend, part)].put(spot.slot, spot.slot + spot.shape.height)
  }
}
