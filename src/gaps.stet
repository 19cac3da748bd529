// Decides whether blocks fit around the kept values, in a given number of slots. The blending modes
// compete for the empty slots, so they're arranged together.
//
// It's a depth-first search that sweeps the slots in order. A move starts a block in this slot, or
// else goes on to the next. Blocks that are one slot high, and one or four parts wide, need no
// search: the sweep only counts the room that it leaves for them.
import ./blocks { Arrangement, Blocks, Shape, Spot }
import ./demand { Demand, free_count }
import ./floor { Floor, Parts, Slot, all_parts, mark, parts_at, widest_gap }
import ./search { Kind, Kinds, Outcome }
import ./value { Blend, parts_per_slot }

// The blocks of one width and blending mode that are left are among the kinds `first..end`, and
// `first` is the tallest.
type Shelf { width: Int, blend: Blend, first: Int, end: Int }

// The next block starts in `slot`, at `part` or after it.
data Position {
  slot: Int,
  part: Int = 0,
  // This slot and the one before it, with the blocks that are in them.
  here: Slot,
  beneath: Slot = Slot {},
  // For each block that's in this slot, by its first part: its width, and how high it is from here.
  widths: [u8; parts_per_slot] = [0; parts_per_slot],
  heights: [Int; parts_per_slot] = [0; parts_per_slot],
  // The slots that were left empty, less the blocks that fill one.
  spare: Int,
}

// `block` is a shelf and a kind, or none if the move goes on to the next slot.
type Move { before: Position, block: (Size, Size)?, part: Size }

type Search {
  floor: read Floor,
  slots: Int,
  kinds: List<Kind> = [],
  shelves: List<Shelf> = [],
  // These are by blending mode, in the order of `Blend.all`.
  demands: List<Demand>,
  single_weights: List<Int>,
  // How much height the sweep has yet to pass, in all of the kinds.
  stacked: Int = 0,
  code: Int = 0,
  // The positions that led nowhere. It's none if there are too many kinds to have a code.
  dead_ends: Set<(Int, Position)>?,
}

// A number of slots that every arrangement needs, counting up to the last one that's used.
pub fn lower_bound(floor: Floor, blocks: Blocks) -> Size {
  search = Search.new(floor, blocks, floor.slots.size)
  floor.slots.size + max(search.shortfall(start(floor, blocks)), 0)
}

// Each move that's taken back uses up one of `steps`, so the first try is free.
pub fn arrange(
  floor: Floor,
  blocks: Blocks,
  slots: Size,
  edit steps: Size,
) -> Outcome<Arrangement> {
  if lower_bound(floor, blocks) > slots { return :impossible }

  var search = Search.new(floor, blocks, slots), path = List<Move>()
  var position = start(floor, blocks), tried: Move? = none
  while search.stacked > 0 {
    if search.next_move(position, tried) is some(move) {
      search.count(move, -1)
      path.push(move)
      (position, tried) = (search.after(move), none)
      if move.block is not none or not search.is_hopeless(position) { continue }
    } else if position.part == 0 {
      key = search.key(position)
      if edit search.dead_ends is some(dead_ends) { dead_ends.add(key) }
    }

    move = path.pop() else return :impossible
    if steps == 0 { return :gave_up }
    steps -= 1
    search.count(move, 1)
    (position, tried) = (move.before, move)
  }

  spots = path.filter_map(move => {
    Spot { shape: search.kinds[(try move.block).1].shape, slot: move.before.slot, part: move.part }
  })

  :found(with_counted_blocks(floor, blocks, spots))
}

fn fills_one_slot(shape: Shape) -> Bool { shape.height == 1 and shape.width == parts_per_slot }

fn start(floor: Floor, blocks: Blocks) -> Position {
  fillers = blocks.counts.map((shape, count) => if fills_one_slot(shape) { count } else { 0 }).sum()
  slot = floor.next_not_full(0)
  Position { slot, here: floor.at(slot), spare: -fillers }
}

fn Search.new(floor: Floor, blocks: Blocks, slots: Int) -> Search {
  Kinds { kinds, has_codes } = Kinds.of(blocks)
  var search = Search {
    floor,
    slots,
    demands: demand.beside(floor),
    single_weights: List.filled(Blend.all.size, 0),
    dead_ends: if has_codes { Set() } else { none },
  }

  for kind in kinds {
    if not fills_one_slot(kind.shape) { search.add(kind) }
  }

  search
}

fn Search.add(edit self, kind: Kind) {
  Kind { shape, left: count, weight } = kind
  Shape { width, height, blend } = shape
  edit demand = @demands[Int(blend)]
  if shape.area() == 1 {
    demand.singles = count
    @single_weights[Int(blend)] = weight
    return
  }

  demand.stacked[width] += count * height
  @stacked += count * height
  @code += count * weight
  if not (@shelves.last() is some(shelf) and shelf.width == width and shelf.blend == blend) {
    @shelves.push(Shelf { width, blend, first: @kinds.size, end: @kinds.size })
  }

  @kinds.push(kind)
  @shelves[@shelves.size - 1].end += 1
}

// Makes a move with a change of -1, and takes it back with 1.
fn Search.count(edit self, move: Move, change: Int) {
  if move.block is some((on, index)) {
    @kinds[index].left += change
    @code += change * @kinds[index].weight
    edit shelf = @shelves[on]
    shelf.first = min(shelf.first, index)
    while shelf.first < shelf.end and @kinds[shelf.first].left == 0 { shelf.first += 1 }
  } else if move.before.here.blend is some(blend) {
    edit demand = @demands[Int(blend)]
    demand.singles += change * free_count(move.before.here.taken)
    kept = @floor.at(move.before.slot)
    if kept.blend is not none { demand.count_slot(kept.taken, change) }
    for width in move.before.widths {
      if width == 0 { continue }
      demand.stacked[width] += change
      @stacked += change
    }
  }
}

fn Search.after(self, move: Move) -> Position {
  var position = move.before
  if move.block is some((_, index)) {
    Shape { width, height, blend } = @kinds[index].shape
    position.part = move.part + width
    position.here = Slot { blend, taken: position.here.taken | parts_at(move.part, width) }
    position.widths[move.part] = u8(width)
    position.heights[move.part] = height
    return position
  }

  Position { slot, here, spare, .. } = move.before
  position.slot = @floor.next_not_full(slot + 1)
  position.part = 0
  position.here = @floor.at(position.slot)
  position.beneath = if position.slot == slot + 1 and here.taken != all_parts {
    here
  } else {
    Slot {}
  }

  position.spare = spare + Int(here.blend is none)
  for part, height in move.before.heights {
    if height > 1 {
      position.heights[part] -= 1
      position.here.blend = here.blend
      position.here.taken |= parts_at(part, position.widths[part])
    } else {
      position.heights[part] = 0
      position.widths[part] = 0
    }
  }

  position
}

// Returns the move that follows `tried`. They go by part and then by kind, and going on to the next
// slot comes last.
fn Search.next_move(self, position: Position, tried: Move?) -> Move? {
  var first_part = position.part, first_kind = 0
  if tried is some(move) {
    (first_part, first_kind) = (move.part, (try move.block).1 + 1)
  }

  // Past the kept values, runs of slots that no block crosses can be put in any order. So the next
  // is a block that's four wide, or else has the blending mode of the widest block that's left.
  var blend = position.here.blend
  if blend is none and position.slot >= @floor.slots.size {
    on = @shelves.find_where(shelf => shelf.first < shelf.end) else panic("a block is left")
    shelf = @shelves[on]
    if shelf.width == parts_per_slot {
      return if tried is none {
        Move { before: position, block: (on, shelf.first), part: 0 }
      } else {
        none
      }
    }

    blend = shelf.blend
  }

  for part in first_part..parts_per_slot {
    if @find_block(position, part, blend, first_kind) is some(block) {
      return Move { before: position, block, part }
    }

    first_kind = 0
  }

  is_empty_past_kept = blend != position.here.blend
  if is_empty_past_kept or @would_waste(position.here) { return none }
  Move { before: position, block: none, part: 0 }
}

// Returns the first kind, from `from` on, that has a block which may start at this part.
fn Search.find_block(
  self,
  position: Position,
  part: Int,
  blend: Blend?,
  from: Int,
) -> (Size, Size)? {
  for on, shelf in @shelves {
    if part + shelf.width > parts_per_slot or (blend is not none and blend != shelf.blend) {
      continue
    }

    parts = parts_at(part, shelf.width)
    if (position.here.taken & parts) != 0 { continue }

    // Sliding it back by a slot would never hurt, and the search tries that instead.
    if position.beneath.blend == shelf.blend and (position.beneath.taken & parts) == 0 { continue }

    room =
      min(@floor.ceiling(position.slot, part, shelf.width, shelf.blend), @slots) - position.slot
    too_tall = @kinds[shelf.first..shelf.end].partition_point(kind => kind.shape.height > room)
    for index in max(from, shelf.first + too_tall)..shelf.end {
      if @kinds[index].left > 0 { return (on, index) }
    }
  }

  none
}

// Whether a block that's left would fit in this slot. Moving it there would never hurt either.
fn Search.would_waste(self, slot: Slot) -> Bool {
  @shelves.any(shelf => {
    lowest = @kinds[shelf.end - 1]
    slot.blend == shelf.blend
      and lowest.shape.height == 1
      and lowest.left > 0
      and shelf.width <= widest_gap(slot.taken)
  })
}

fn Search.is_hopeless(self, position: Position) -> Bool {
  @shortfall(position) > 0 or (@dead_ends is some(dead_ends) and dead_ends.has(@key(position)))
}

// How many more slots there would have to be, at least. No block has started in this slot yet.
fn Search.shortfall(self, position: Position) -> Int {
  var tallest = [0; Blend.all.size], end = position.slot
  for shelf in @shelves {
    if shelf.first == shelf.end { continue }
    height = @kinds[shelf.first].shape.height
    end = max(end, position.slot + height)
    if shelf.width < parts_per_slot {
      tallest[Int(shelf.blend)] = max(tallest[Int(shelf.blend)], height)
    }
  }

  var for_stacked = 0, for_all = 0
  for at, demand in @demands {
    needed = demand.empty_slots(tallest[at])
    for_stacked += needed.for_stacked
    for_all += needed.for_all
  }

  empty = @floor.empty_count(position.slot, @slots)
  max(end - @slots, max(for_stacked, for_all - position.spare) - empty)
}

// All that the rest of the search depends on.
fn Search.key(self, position: Position) -> (Int, Position) {
  var code = @code, wanted = 0
  for at, demand in @demands {
    singles = max(demand.singles, 0)
    code += singles * @single_weights[at]
    wanted += singles.ceil_div(parts_per_slot)
  }

  (code, Position { ..position, spare: min(position.spare, wanted) })
}

// Adds the blocks that were only counted. They fill their own mode's gaps before they take an empty
// slot.
fn with_counted_blocks(floor: Floor, blocks: Blocks, take spots: List<Spot>) -> Arrangement {
  var slots = copy floor.slots, empty = 0
  for spot in spots { mark(edit slots, spot) }

  for shape in blocks.counts.keys().sorted_by(each => (Int(each.blend), -each.width)) {
    if shape.area() > 1 and not fills_one_slot(shape) { continue }

    // These are the places that are ready for one, with the first at the end.
    var free = List<Spot>()
    for slot in reverse 0..slots.size {
      if slots[slot].blend == shape.blend {
        free.append(free_spots(shape, slot, slots[slot].taken))
      }
    }

    for _ in 0..blocks.counts[shape] {
      if free.is_empty() {
        while empty < slots.size and slots[empty].blend is not none { empty += 1 }
        free = free_spots(shape, empty, 0)
      }

      spot = free.pop() else panic("an empty slot has room")
      mark(edit slots, spot)
      spots.push(spot)
    }
  }

  Arrangement { slots: slots.size, spots }
}

fn free_spots(shape: Shape, slot: Size, taken: Parts) -> List<Spot> {
  var spots = List<Spot>()
  for part in reverse 0..=parts_per_slot - shape.width {
    if (taken & parts_at(part, shape.width)) == 0 { spots.push(Spot { shape, slot, part }) }
  }

  spots
}
