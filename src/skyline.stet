// Decides whether blocks fit in a given number of slots. That's NP-hard even in four columns, so
// this is a depth-first search that gives up after a set number of steps.
//
// Any arrangement stays valid if its blocks slide toward slot 0 until they touch something. So the
// search only tracks how much room is left in each column, and always works on the valley: the
// first run of columns with the most room. A move puts the valley's leftmost block on its floor,
// or else gives up the whole floor.
import ./blocks { Blocks, Spot }
import ./search { Kind, Kinds, Outcome }
import ./value { parts_per_slot }

// How many slots are left in each column.
type Room = [Int; parts_per_slot]

// The blocks of one width that are left are among the kinds `first..end`, and `first` is the
// tallest. `stacked` is their total height.
type Shelf { first: Int = 0, end: Int = 0, stacked: Int = 0 }

// Columns `start..end` each have `room` slots left. The walls are how much less their neighbors
// have, and at an edge of the grid, the wall is all of the room.
type Valley { start: Int, end: Int, room: Int, left_wall: Int, right_wall: Int }

// `block` is the index of a kind, or none if the move gives up the valley's floor.
type Move { before: Room, after: Room, block: Size?, part: Size }

type Search {
  kinds: List<Kind>,
  // These describe the blocks that aren't placed yet.
  by_width: [Shelf; parts_per_slot + 1] = [Shelf {}; parts_per_slot + 1],
  area: Int = 0,
  code: Int = 0,
  // The positions that led nowhere. It's none if there are too many kinds to have a code.
  dead_ends: Set<(Int, Room)>?,
}

// Each move that's taken back uses up one of `steps`, so the first try is free.
pub fn arrange(blocks: Blocks, slots: Size, edit steps: Size) -> Outcome<List<Spot>> {
  var search = Search.new(blocks), path = List<Move>()
  var room: Room = [Int(slots); parts_per_slot], tried: Move? = none
  if search.is_hopeless(room) { return :impossible }

  while search.area > 0 {
    if search.next_move(room, tried) is some(move) {
      search.count(move.block, -1)
      path.push(move)
      (room, tried) = (move.after, none)
      if not search.is_hopeless(room) { continue }
    } else if edit search.dead_ends is some(dead_ends) {
      dead_ends.add((search.code, unmirrored(room)))
    }

    move = path.pop() else return :impossible
    if steps == 0 { return :gave_up }
    steps -= 1
    search.count(move.block, 1)
    (room, tried) = (move.before, move)
  }

  :found(path.filter_map(move => {
    shape = search.kinds[try move.block].shape
    Spot { shape, slot: slots - move.before[move.part], part: move.part }
  }))
}

fn Search.new(blocks: Blocks) -> Search {
  Kinds { kinds, has_codes } = take Kinds.of(blocks)
  var search = Search { kinds, dead_ends: if has_codes { Set() } else { none } }
  for index, kind in search.kinds {
    search.area += kind.left * kind.shape.area()
    search.code += kind.left * kind.weight

    edit shelf = search.by_width[kind.shape.width]
    if shelf.first == shelf.end { shelf.first = index }
    shelf.end = index + 1
    shelf.stacked += kind.left * kind.shape.height
  }

  search
}

// Changes how many blocks of a kind are left.
fn Search.count(edit self, block: Size?, change: Int) {
  index = block else return
  edit kind = @kinds[index]
  kind.left += change
  @area += change * kind.shape.area()
  @code += change * kind.weight

  edit shelf = @by_width[kind.shape.width]
  shelf.stacked += change * kind.shape.height
  shelf.first = min(shelf.first, index)
  while shelf.first < shelf.end and @kinds[shelf.first].left == 0 { shelf.first += 1 }
}

// Returns the move that follows `tried`. They go by part and then by kind, and giving up the floor
// comes last.
fn Search.next_move(self, room: Room, tried: Move?) -> Move? {
  valley = find_valley(room)
  var first_part = valley.start, first_kind = 0
  if tried is some(move) { (first_part, first_kind) = (move.part, (try move.block) + 1) }

  for part in first_part..valley.end {
    while @find_kind(first_kind, valley.end - part, valley.room) is some(index) {
      first_kind = index + 1
      shape = @kinds[index].shape

      // No other block starts on the floor to this one's left, so that gap is lost.
      gap = min(valley.left_wall, shape.height)
      if part > valley.start and @would_waste(part - valley.start, gap, index) { continue }

      var after = room
      for column in valley.start..part { after[column] -= gap }
      for column in part..part + shape.width { after[column] -= shape.height }
      return Move { before: room, after, block: index, part }
    }

    first_kind = 0
  }

  gap = min(valley.left_wall, valley.right_wall)
  if gap == 0 or @would_waste(valley.end - valley.start, gap, none) { return none }

  var after = room
  for column in valley.start..valley.end { after[column] -= gap }
  Move { before: room, after, block: none, part: valley.start }
}

// Returns the first kind, from `from` on, that has a block left which is no larger than this.
fn Search.find_kind(self, from: Int, max_width: Int, max_height: Int) -> Size? {
  for width in reverse 1..=max_width {
    shelf = @by_width[width]
    for index in max(from, shelf.first)..shelf.end {
      if @kinds[index].left > 0 and @kinds[index].shape.height <= max_height { return index }
    }
  }

  none
}

// Whether a gap could hold a block that's left, apart from one that's being placed. Moving that
// block into the gap would never hurt, and the search tries that instead.
fn Search.would_waste(self, width: Int, height: Int, placed: Size?) -> Bool {
  for shelf in @by_width[1..=width] {
    for index in reverse shelf.first..shelf.end {
      if @kinds[index].shape.height > height { break }
      if @kinds[index].left > Int(placed == index) { return true }
    }
  }

  false
}

// Whether the blocks that are left plainly can't fit. It has to be sure, or a shortage could be
// reported where there's none.
fn Search.is_hopeless(self, room: Room) -> Bool {
  if @area > room.sum() { return true }

  // A block that's three wide covers both of the middle columns. One that's two wide covers at
  // least one of those, one of the even columns and one of the odd ones.
  (a, b, c, d) = (room[0], room[1], room[2], room[3])
  (either, both) = (@by_width[2].stacked, @by_width[3].stacked + @by_width[4].stacked)
  if both > min(b, c) or 2 * both + either > b + c { return true }
  if both + either > min(a + c, b + d) { return true }

  // The highest block that there's still a place for, by width.
  highest = [
    0,
    max(max(a, b), max(c, d)),
    max(max(min(a, b), min(b, c)), min(c, d)),
    min(min(b, c), max(a, d)),
    min(min(a, b), min(c, d)),
  ]
  for width, shelf in @by_width {
    if shelf.first < shelf.end and @kinds[shelf.first].shape.height > highest[width] { return true }
  }

  @dead_ends is some(dead_ends) and dead_ends.has((@code, unmirrored(room)))
}

fn find_valley(room: Room) -> Valley {
  var start = 0
  for column in 1..parts_per_slot {
    if room[column] > room[start] { start = column }
  }

  var end = start + 1
  while end < parts_per_slot and room[end] == room[start] { end += 1 }

  left_wall = if start > 0 { room[start] - room[start - 1] } else { room[start] }
  right_wall = if end < parts_per_slot { room[start] - room[end] } else { room[start] }
  Valley { start, end, room: room[start], left_wall, right_wall }
}

// A position is as good as its mirror image, so the two share an entry.
fn unmirrored(room: Room) -> Room {
  claim result == room or result[..] == room[..].reversed()

  if (room[0], room[1]) <= (room[3], room[2]) { room } else { [room[3], room[2], room[1], room[0]] }
}
