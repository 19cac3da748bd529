// Decides which values stay where an earlier run put them.
import ./blocks { Shape, Spot }
import ./earlier { Earlier }
import ./growth
import ./lanes { Lanes }
import ./link { Varying }
import ./piece { Placement }
import ./reuse
import ./value { Blend }

// `place` is an index of the earlier places.
pub data Stay { place: Size, placements: List<Placement> }

// The values that are kept, by the index of each one's varying.
pub type Kept = Map<Size, Stay>

// A name whose earlier place would do for its varying, if no other value were in the way.
data Candidate { name: Text, owner: Size, blend: Blend, stay: Stay }

pub fn choose(varyings: [Varying], earlier: Earlier, reserved: Size) -> Kept {
  if earlier.places.is_empty() { return Kept() }

  var candidates = List<Candidate>()
  for owner, varying in varyings {
    for name in varying.names {
      place = unreserved_place(earlier, name, reserved) else continue
      placements = reuse.placements_at(earlier.places[place], varying) else continue
      candidates.push(Candidate {
        name,
        owner,
        blend: varying.blend,
        stay: Stay { place, placements },
      })
    }
  }

  (others, grown) = in_turn(candidates, earlier)
  var keeper = Keeper { kept: Kept(), taken: Lanes.new() }
  keeper.keep_each(others)
  keeper.settle(grown)
  keeper.kept
}

type Keeper { kept: Kept, taken: Lanes }

// Each one stays if it has room.
fn Keeper.keep_each(edit self, take candidates: List<Candidate>) {
  for candidate in take candidates {
    if not @has_room(candidate) { continue }
    for placement in candidate.stay.placements { @taken.add(placement.spot(candidate.blend)) }
    @kept[candidate.owner] = candidate.stay
  }
}

// An array waits until all that it has grown into have stayed or moved. One that has to move anyway
// may break a ring, so each group is looked at again when its turn comes.
fn Keeper.settle(edit self, take grown: List<Candidate>) {
  grown.retain(each => not growth.has_grown_into_itself(each.stay.placements))
  var waiting: List<List<Candidate>> = [grown]
  while waiting.pop() is some(arrays) {
    open = arrays.filter(each => @has_room(each))
    groups = growth.groups(open.map(each => each.spots()))
    if groups.size == 1 {
      @keep_each(open)
    } else {
      for group in reverse groups { waiting.push(group.map(at => open[at])) }
    }
  }
}

// A value that already stays under another name has no room for a second place.
fn Keeper.has_room(self, candidate: Candidate) -> Bool {
  not @kept.has(candidate.owner)
    and not candidate.stay.placements.any(each => @taken.blocks(each.spot(candidate.blend)))
}

fn Candidate.spots(self) -> List<Spot> { @stay.placements.map(each => each.spot(@blend)) }

// The index of a name's earlier place, unless any of that is now reserved.
fn unreserved_place(earlier: Earlier, name: Str, reserved: Size) -> Size? {
  place = try earlier.place_of.get(name)
  if earlier.places[place].cells.any(cell => cell.slot < reserved) { none } else { place }
}

// Whether permitting a split could bring the value back to an earlier place.
pub fn could_return(varying: Varying, earlier: Earlier, reserved: Size) -> Bool {
  varying.names.any(name => {
    unreserved_place(earlier, name, reserved) is some(place)
      and reuse.placements_at(earlier.places[place], varying) is none
      and reuse.placements_at(earlier.places[place], Varying {
        ..varying,
        names: [],
        may_split: true,
      }) is not none
  })
}

// The number of slots up to the last one that a kept value uses.
pub fn end_of(kept: Kept) -> Size { kept.map((_, stay) => stay.end_slot()).max() else 0 }

pub fn Stay.end_slot(self) -> Size {
  @placements.map(each => each.end_slot()).max() else panic("a value has a piece")
}

// They go in order of name. But an array that has grown into another's place mustn't push that out,
// so those are returned apart, to come last. Of them, the one that starts at the latest slot is
// first.
fn in_turn(
  take candidates: List<Candidate>,
  earlier: Earlier,
) -> (List<Candidate>, List<Candidate>) {
  candidates.sort_by(each => each.name[..])
  if earlier.places.all(place => place.stride is none) { return (candidates, []) }

  var shown = Lanes.new()
  for candidate in candidates {
    place = earlier.places[candidate.stay.place]
    for cell in place.cells {
      shown.add(Spot {
        shape: Shape { width: 1, height: 1, blend: place.blend },
        slot: cell.slot,
        part: cell.part,
      })
    }
  }

  var others = List<Candidate>(), grown = List<Candidate>()
  for candidate in take candidates {
    was_indexed = earlier.places[candidate.stay.place].stride is not none
    if was_indexed
        and candidate.stay.placements.any(
          each => shown.blocks(later_elements(each, candidate.blend))
        ) {
      grown.push(candidate)
    } else {
      others.push(candidate)
    }
  }

  grown.sort_by(each => -earlier.places[each.stay.place].cells[0].slot)
  (others, grown)
}

fn later_elements(placement: Placement, blend: Blend) -> Spot {
  var spot = placement.spot(blend)
  spot.slot += placement.piece.columns.size
  spot.shape.height -= placement.piece.columns.size
  spot
}
