// Decides which values to split. That costs a shader extra instructions, so it has to save a slot.
//
// Whatever fits with some values split also fits when they're cut into atoms: pieces with just one
// column and one row. So the atoms decide how few slots will do, and then as many as possible are
// joined again.
import ./blocks { Arrangement, Blocks, Bound, Shape }
import ./floor { Floor }
import ./piece { Piece }
import ./search { Outcome }
import ./strip
import ./value { Blend }

// A piece, and the index of the varying that it's from.
pub data Item { owner: Size, piece: Piece, blend: Blend, may_split: Bool }

pub type Splits =
  | unsplit   // Every item is whole.
  | needed    // Joining any item that's split would take more slots than the arrangement has.
  | doubtful  // The steps ran out before the search could tell that.

// The arrangement has a spot for each item. No way of splitting them beats the bound.
pub data Plan {
  items: List<Item>,
  arrangement: Arrangement,
  bound: Bound,
  splits: Splits = :unsplit,
}

// How many of its slots a longer search might save.
pub fn Plan.slack(self) -> Int { @arrangement.slots - @bound.slots }

// With no floor, the items have to be of one blending mode.
pub fn plan(take items: List<Item>, steps: Size, floor: Floor? = none) -> Plan {
  var whole = Blocks.new(), finest = Blocks.new()
  for item in items {
    whole.add(item.shape(), 1)
    add_finest(edit finest, item, 1)
  }

  unsplit = shortest(whole, steps, floor)
  if not items.any(item => item.is_divisible()) {
    return Plan { items, arrangement: unsplit.arrangement, bound: unsplit.bound }
  }

  var bound = strip.lower_bound(finest, floor)
  if bound.slots < unsplit.arrangement.slots {
    atoms = shortest(finest, steps, floor)
    bound = atoms.bound
    if atoms.arrangement.slots < unsplit.arrangement.slots {
      var joiner = Joiner { blocks: finest, arrangement: atoms.arrangement, steps, floor }
      joined = joiner.join_all(items)
      return Plan { items: joined, arrangement: joiner.arrangement, bound, splits: joiner.splits }
    }
  }

  Plan { items, arrangement: unsplit.arrangement, bound }
}

// Adds the smallest blocks that `count` such items may be cut into.
pub fn add_finest(edit blocks: Blocks, item: Item, count: Size) {
  if item.may_split {
    blocks.add(item.atom_shape(), count * item.piece.atom_count())
  } else {
    blocks.add(item.shape(), count)
  }
}

fn shortest(blocks: Blocks, steps: Size, floor: Floor?) -> strip.Best {
  var left = steps
  strip.shortest(blocks, edit left, floor)
}

pub fn Item.shape(self) -> Shape { @piece.shape(@blend) }

pub fn Item.atom_shape(self) -> Shape { @piece.atom_shape(@blend) }

fn Item.is_divisible(self) -> Bool { @may_split and @piece.atom_count() > 1 }

fn Item.is_like(self, other: Item) -> Bool {
  @shape() == other.shape() and @atom_shape() == other.atom_shape()
}

// The arrangement always holds just these blocks, and never grows.
type Joiner {
  blocks: Blocks,
  arrangement: Arrangement,
  steps: Size,
  floor: Floor?,
  splits: Splits = :unsplit,
}

// Takes items whose divisible ones are arranged as atoms, and returns the pieces that they end up
// in. Large items are joined first, and a matrix that can't be whole may still keep whole columns.
fn Joiner.join_all(edit self, items: [Item]) -> List<Item> {
  var done = items.filter(item => not item.is_divisible()), smaller = List<Item>()
  divisible = items.filter(item => item.is_divisible()).sorted_by(item => -item.shape().area())
  for _, tied in divisible.group_by(item => item.shape().area()) {
    left_over = @join_in_order(tied, edit done)
    for item in left_over.sorted_by(item => (item.owner, item.piece.first())) {
      for piece in item.piece.divide() { smaller.push(Item { ..item, piece }) }
    }
  }

  if smaller.size > 0 { done.append(@join_all(smaller)) }
  done
}

// Joins each item that fits with the earlier ones, and adds it to `done`. Returns the others.
fn Joiner.join_in_order(edit self, items: [Item], edit done: List<Item>) -> List<Item> {
  if items.is_empty() { return [] }
  count = @join_most(items)
  done.extend(items[..count])
  misfit = items.get(count) else return []

  // A later item like it can't fit either, so there's just one round for each shape.
  rest = items[count..]
  rest.filter(item => item.is_like(misfit))
    + @join_in_order(rest.filter(item => not item.is_like(misfit)), edit done)
}

// Joins as many of the first items as it can, and returns how many. The next one stays split, and
// that's only known to be needed if the last try that failed was ruled out.
fn Joiner.join_most(edit self, items: [Item]) -> Size {
  var failure = @join(items)
  if failure is :found(_) { return items.size }

  var joined: Size = 0, too_many = items.size
  while too_many - joined > 1 {
    middle = (joined + too_many) / 2
    outcome = @join(items[joined..middle])
    if outcome is :found(_) { joined = middle } else { (too_many, failure) = (middle, outcome) }
  }

  @splits = if failure == :gave_up or @splits == :doubtful { :doubtful } else { :needed }
  joined
}

// Changes nothing but the steps if the joined pieces aren't found to fit.
fn Joiner.join(edit self, items: [Item]) -> Outcome<()> {
  var joined = copy @blocks
  for item in items {
    joined.remove(item.atom_shape(), item.piece.atom_count())
    joined.add(item.shape(), 1)
  }

  match strip.fit(joined, @arrangement.slots, edit @steps, @floor) {
    :found(arrangement) => {
      @blocks = joined
      @arrangement = arrangement
      :found(())
    }
    :impossible => :impossible
    :gave_up => :gave_up
  }
}
