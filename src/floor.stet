// The grid with just the kept values in it, and the room that they leave.
import ./blocks { Spot }
import ./value { Blend, parts_per_slot }

// A bit for each part of a slot.
pub type Parts = u8

pub const all_parts: Parts = 0b1111

pub fn parts_at(part: Int, width: Int) -> Parts { u8(((1 << width) - 1) << part) }

// The most parts that are free side by side.
pub fn widest_gap(taken: Parts) -> Int {
  var free = ~taken & all_parts, width = 0
  while free != 0 {
    free &= free >> 1
    width += 1
  }

  width
}

// A slot that's past every other.
const far = Int.max_value()

// A slot has no blending mode while it's empty.
pub data Slot { blend: Blend? = none, taken: Parts = 0 }

// What comes at or after a slot. `used` is the first slot that isn't empty, and `change` is the
// first that's blended differently from that one.
data Ahead {
  taken: [Int; parts_per_slot] = [far; parts_per_slot],
  used: Int = far,
  change: Int = far,
  not_full: Int,
  empty_count: Int = 0,
}

// `slots` goes up to the last one that's used. `ahead` has one more.
pub type Floor { pub readonly slots: List<Slot>, ahead: List<Ahead> }

pub fn Floor.new(kept: [Spot]) -> Floor {
  var slots = List<Slot>()
  for spot in kept { mark(edit slots, spot) }

  var ahead = List.filled(slots.size + 1, Ahead { not_full: slots.size })
  for at, slot in reverse slots {
    var here = ahead[at + 1]
    for part in 0..parts_per_slot {
      if (slot.taken & parts_at(part, 1)) != 0 { here.taken[part] = at }
    }

    if slot.taken != all_parts { here.not_full = at }
    if slot.blend is none {
      here.empty_count += 1
    } else {
      if here.used != far and slots[here.used].blend != slot.blend { here.change = here.used }
      here.used = at
    }

    ahead[at] = here
  }

  Floor { slots, ahead }
}

// Adds slots if the spot needs them.
pub fn mark(edit slots: List<Slot>, spot: Spot) {
  slots.grow_to(spot.slot + spot.shape.height, Slot {})
  for edit slot in slots[spot.slot..spot.slot + spot.shape.height] {
    slot.blend = spot.shape.blend
    slot.taken |= parts_at(spot.part, spot.shape.width)
  }
}

// Every slot past the last one that's used is empty.
pub fn Floor.at(self, slot: Int) -> Slot { @slots.get(slot) else Slot {} }

pub fn Floor.next_not_full(self, slot: Int) -> Int { @ahead.get(slot)?.not_full else slot }

// How many of the slots `start..end` are empty. `end` is past all that are used.
pub fn Floor.empty_count(self, start: Int, end: Int) -> Int {
  (@ahead.get(start)?.empty_count else 0) + end - max(start, @slots.size)
}

// The first slot that a block which starts here can't reach.
pub fn Floor.ceiling(self, slot: Int, part: Int, width: Int, blend: Blend) -> Int {
  ahead = @ahead.get(slot) else return far
  var ceiling = if @at(ahead.used).blend == blend { ahead.change } else { ahead.used }
  for taken in ahead.taken[part..part + width] { ceiling = min(ceiling, taken) }
  ceiling
}
