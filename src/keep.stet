// Decides which values stay where an earlier run put them.
import ./blocks { Spot }
import ./earlier { Earlier }
import ./growth { Footprints }
import ./lanes { Lanes }
import ./link { Varying }
import ./piece { Placement }
import ./reuse
import ./value { Blend }

// `place` is an index of the earlier places.
pub data Stay { place: Size, placements: List<Placement> }

// The values that are kept, by the index of each one's varying.
pub type Kept = Map<Size, Stay>

// A name whose earlier place would do for its varying, if no other value were in the way.
data Candidate { name: Text, owner: Size, blend: Blend, stay: Stay }

// The names take turns in order. But an array that has grown into another's place mustn't push that
// out, so such arrays come last.
pub fn choose(varyings: [Varying], earlier: Earlier, reserved: Size) -> Kept {
  if earlier.places.is_empty() { return Kept() }

  (others, grown) = set_grown_apart(candidates_by_name(varyings, earlier, reserved), earlier)
  var keeper = Keeper { kept: Kept(), taken: Lanes.new() }
  keeper.keep_each(others)
  keeper.settle(grown)
  keeper.kept
}

fn candidates_by_name(varyings: [Varying], earlier: Earlier, reserved: Size) -> List<Candidate> {
  var candidates = List<Candidate>()
  for owner, varying in varyings {
    for name in varying.names {
      place = unreserved_place(earlier, name, reserved) else continue
      placements = reuse.placements_at(earlier.places[place], varying) else continue
      candidates.push(Candidate {
        name,
        owner,
        blend: varying.blend,
        stay: Stay { place, placements },
      })
    }
  }

  candidates.sort_by(each => each.name[..])
  candidates
}

// The second list has the arrays that have grown into any candidate's earlier place, even their
// own.
fn set_grown_apart(
  take candidates: List<Candidate>,
  earlier: Earlier,
) -> (List<Candidate>, List<Candidate>) {
  if earlier.places.all(place => place.stride is none) { return (candidates, []) }

  var footprints = Footprints.new()
  for candidate in candidates { footprints.add(earlier.places[candidate.stay.place]) }

  var others = List<Candidate>(), grown = List<Candidate>()
  for candidate in take candidates {
    if footprints.are_grown_into(earlier.places[candidate.stay.place], candidate.stay.placements) {
      grown.push(candidate)
    } else {
      others.push(candidate)
    }
  }

  (others, grown)
}

type Keeper { kept: Kept, taken: Lanes }

// Each one stays if it has room. None may have grown into itself.
fn Keeper.keep_each(edit self, take candidates: List<Candidate>) {
  for candidate in take candidates {
    if not @has_room(candidate) { continue }
    for placement in candidate.stay.placements { @taken.add(placement.spot(candidate.blend)) }
    @kept[candidate.owner] = candidate.stay
  }
}

// An array waits until all that it has grown into have stayed or moved. One that has to move anyway
// may break a ring, so each group is looked at again when its turn comes.
fn Keeper.settle(edit self, take grown: List<Candidate>) {
  grown.retain(each => not growth.has_grown_into_itself(each.stay.placements))

  // The arrays of a ring all wait for each other, so they take turns in this order, which the
  // groups keep. It's sorted before they're grouped, since it also decides between rival
  // duplicates.
  grown.sort_by(each => (-each.first_slot(), each.name[..]))

  var waiting: List<List<Candidate>> = [grown]
  while waiting.pop() is some(arrays) {
    open = arrays.filter(each => @has_room(each))
    groups = growth.groups(open.map(each => each.spots()))
    if groups.size == 1 {
      @keep_each(open)  // This is one array, or a ring that nothing broke.
    } else {
      for group in reverse groups { waiting.push(group.map(at => open[at])) }
    }
  }
}

// A value that already stays under another name has no room for a second place.
fn Keeper.has_room(self, candidate: Candidate) -> Bool {
  not @kept.has(candidate.owner)
    and not candidate.stay.placements.any(each => @taken.blocks(each.spot(candidate.blend)))
}

// The slot of its first line in the earlier maps.
fn Candidate.first_slot(self) -> Size { @stay.placements[0].slot }

fn Candidate.spots(self) -> List<Spot> { @stay.placements.map(each => each.spot(@blend)) }

// The index of a name's earlier place, unless any of that is now reserved.
fn unreserved_place(earlier: Earlier, name: Str, reserved: Size) -> Size? {
  place = try earlier.place_of.get(name)
  if earlier.places[place].cells.any(cell => cell.slot < reserved) { none } else { place }
}

// Whether permitting a split could bring the value back to an earlier place.
pub fn could_return(varying: Varying, earlier: Earlier, reserved: Size) -> Bool {
  varying.names.any(name => {
    unreserved_place(earlier, name, reserved) is some(place)
      and reuse.placements_at(earlier.places[place], varying) is none
      and reuse.placements_at(earlier.places[place], Varying {
        ..varying,
        names: [],
        may_split: true,
      }) is not none
  })
}

// The number of slots up to the last one that a kept value uses.
pub fn end_of(kept: Kept) -> Size { kept.map((_, stay) => stay.end_slot()).max() else 0 }

pub fn Stay.end_slot(self) -> Size {
  @placements.map(each => each.end_slot()).max() else panic("a value has a piece")
}
