// Decides which values stay where an earlier run put them.
import sorted { SortedMap }
import ./blocks { Spot }
import ./earlier { Earlier }
import ./growth
import ./link { Varying }
import ./piece { Cell, Placement, Span }
import ./reuse
import ./value { Blend, parts_per_slot }

// `place` is an index of the earlier places.
pub data Stay { place: Size, placements: List<Placement> }

// The values that are kept, by the index of each one's varying.
pub type Kept = Map<Size, Stay>

// A name whose earlier place would do for its varying, if no other value were in the way.
data Candidate { name: Text, owner: Size, blend: Blend, stay: Stay }

pub fn choose(varyings: [Varying], earlier: Earlier, reserved: Size) -> Kept {
  if earlier.places.is_empty() { return Kept() }

  var candidates = List<Candidate>()
  for owner, varying in varyings {
    for name in varying.names {
      place = unreserved_place(earlier, name, reserved) else continue
      placements = reuse.placements_at(earlier.places[place], varying) else continue
      candidates.push(Candidate {
        name,
        owner,
        blend: varying.blend,
        stay: Stay { place, placements },
      })
    }
  }

  (others, grown) = in_turn(candidates, earlier)
  var keeper = Keeper { kept: Kept(), taken: Lanes.new() }
  keeper.keep_each(others)
  keeper.settle(grown)
  keeper.kept
}

type Keeper { kept: Kept, taken: Lanes }

// Each one stays if it has room.
fn Keeper.keep_each(edit self, take candidates: List<Candidate>) {
  for candidate in take candidates {
    if @kept.has(candidate.owner) { continue }
    if @taken.add_all(candidate.stay.placements, candidate.blend) {
      @kept[candidate.owner] = candidate.stay
    }
  }
}

// An array waits until all that it has grown into have stayed or moved. One that has to move anyway
// may break a ring, so each group is looked at again when its turn comes.
fn Keeper.settle(edit self, take grown: List<Candidate>) {
  var waiting: List<List<Candidate>> = [grown]
  while waiting.pop() is some(arrays) {
    open = arrays.filter(each => @has_room(each))
    groups = growth.groups(open.map(each => each.spots()))
    if groups.size == 1 {
      @keep_each(open)
    } else {
      for group in reverse groups { waiting.push(group.map(at => open[at])) }
    }
  }
}

// It leaves all as it was.
fn Keeper.has_room(edit self, candidate: Candidate) -> Bool {
  Candidate { owner, blend, stay, .. } = candidate
  if @kept.has(owner) or not @taken.add_all(stay.placements, blend) { return false }
  @taken.remove_all(stay.placements, blend)
  true
}

fn Candidate.spots(self) -> List<Spot> {
  @stay.placements.map(each => Spot {
    shape: each.piece.shape(@blend),
    slot: each.slot,
    part: each.part,
  })
}

// The index of a name's earlier place, unless any of that is now reserved.
fn unreserved_place(earlier: Earlier, name: Str, reserved: Size) -> Size? {
  place = try earlier.place_of.get(name)
  if earlier.places[place].cells.any(cell => cell.slot < reserved) { none } else { place }
}

// Whether permitting a split could bring the value back to an earlier place.
pub fn could_return(varying: Varying, earlier: Earlier, reserved: Size) -> Bool {
  varying.names.any(name => {
    unreserved_place(earlier, name, reserved) is some(place)
      and reuse.placements_at(earlier.places[place], varying) is none
      and reuse.placements_at(earlier.places[place], Varying {
        ..varying,
        names: [],
        may_split: true,
      }) is not none
  })
}

// The number of slots up to the last one that a kept value uses.
pub fn end_of(kept: Kept) -> Size { kept.map((_, stay) => stay.end_slot()).max() else 0 }

pub fn Stay.end_slot(self) -> Size {
  @placements.map(each => each.end_slot()).max() else panic("a value has a piece")
}

// They go in order of name. But an array that has grown into another's place mustn't push that out,
// so those are returned apart, to come last. Of them, the one that starts at the latest slot is
// first.
fn in_turn(
  take candidates: List<Candidate>,
  earlier: Earlier,
) -> (List<Candidate>, List<Candidate>) {
  candidates.sort_by(each => each.name[..])
  if earlier.places.all(place => place.stride is none) { return (candidates, []) }

  var shown = Lanes.new()
  for candidate in candidates {
    place = earlier.places[candidate.stay.place]
    for cell in place.cells { shown.add(Area.of_cell(cell), place.blend) }
  }

  var others = List<Candidate>(), grown = List<Candidate>()
  for candidate in take candidates {
    was_indexed = earlier.places[candidate.stay.place].stride is not none
    if was_indexed
        and candidate.stay.placements.any(
          each => shown.blocks(Area.of_later_elements(each), candidate.blend)
        ) {
      grown.push(candidate)
    } else {
      others.push(candidate)
    }
  }

  grown.sort_by(each => -earlier.places[each.stay.place].cells[0].slot)
  (others, grown)
}

// Some parts of the slots `start..end`.
data Area { start: Int, end: Int, parts: Span }

fn Area.of_cell(cell: Cell) -> Area {
  Area { start: cell.slot, end: cell.slot + 1, parts: Span { start: cell.part, size: 1 } }
}

fn Area.of_piece(placement: Placement) -> Area {
  parts = Span { start: placement.part, size: placement.piece.rows.size }
  Area { start: placement.slot, end: placement.end_slot(), parts }
}

fn Area.of_later_elements(placement: Placement) -> Area {
  Area { ..Area.of_piece(placement), start: placement.slot + placement.piece.columns.size }
}

// For each blending mode and part, the start and end of each run of slots that's taken. It holds
// runs and not slots, because nothing has been compared with the size of the grid yet.
type Lanes { runs: List<SortedMap<Int, Int>> }

fn Lanes.new() -> Lanes {
  Lanes { runs: List.filled_by(Blend.all.size * parts_per_slot, _ => SortedMap<Int, Int>.new()) }
}

fn lane(blend: Blend, part: Int) -> Int { Int(blend) * parts_per_slot + part }

// Whether any of these parts is taken, or any of their slots has another blending mode.
fn Lanes.blocks(self, area: Area, blend: Blend) -> Bool {
  if area.start == area.end { return false }
  for other in Blend.all {
    for part in 0..parts_per_slot {
      if other == blend and not area.parts.has(part) { continue }
      var before_end = @runs[lane(other, part)].iter().less_than(area.end).descending()
      if before_end.next() is some(run) and run.value > area.start { return true }
    }
  }

  false
}

fn Lanes.add(edit self, area: Area, blend: Blend) {
  for part in area.parts.start..area.parts.end() {
    _ = @runs[lane(blend, part)].put(area.start, area.end)
  }
}

// Adds all of a value's pieces, or none if there's no room. One piece may be in another's way.
fn Lanes.add_all(edit self, placements: [Placement], blend: Blend) -> Bool {
  for at, placement in placements {
    if @blocks(Area.of_piece(placement), blend) {
      @remove_all(placements[..at], blend)
      return false
    }

    @add(Area.of_piece(placement), blend)
  }

  true
}

fn Lanes.remove_all(edit self, placements: [Placement], blend: Blend) {
  for added in placements {
    for part in added.part..added.end_part() { _ = @runs[lane(blend, part)].remove(added.slot) }
  }
}
