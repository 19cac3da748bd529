// Works out which arrays have grown into which, and so which have to be settled first.
//
// The maps don't give an indexed array's length. But arrays only grow toward later slots, so one
// has grown into another just if a piece of it runs into the first slot of the other's piece.
//
// That's asked in two ways, because neither can do the other's job:
// - `Footprints` says whether an array has grown into any value at all, which needn't be an array.
//   It picks out the arrays that have to wait, but can't say what they wait for.
// - `groups` says which of those have grown into which. It's asked again whenever some drop out, so
//   it's only given the ones that are still waiting.
import graph
import ./blocks { Shape, Spot }
import ./earlier { Place }
import ./lanes { Lanes, clashes }
import ./piece { Placement }
import ./value { Blend, parts_per_slot }

// The parts that the earlier maps list for some values. For an indexed array, those are just its
// first element's.
pub type Footprints { listed: Lanes }

pub fn Footprints.new() -> Footprints { Footprints { listed: Lanes.new() } }

pub fn Footprints.add(edit self, place: Place) {
  shape = Shape { width: 1, height: 1, blend: place.blend }
  for cell in place.cells {
    @listed.add(Spot { shape, slot: cell.slot, part: cell.part })
  }
}

// Takes a value's earlier place, and its pieces there at today's length. Only an array that was
// indexed can have grown, since any other that changed its length has already lost its place.
pub fn Footprints.are_grown_into(self, place: Place, pieces: [Placement]) -> Bool {
  place.stride is not none
    and pieces.any(piece => @listed.blocks(later_elements(piece, place.blend)))
}

fn later_elements(placement: Placement, blend: Blend) -> Spot {
  var spot = placement.spot(blend)
  spot.slot += placement.piece.columns.size
  spot.shape.height -= placement.piece.columns.size
  spot
}

// Whether one piece of a split array runs into another. An array has at most 16 pieces.
pub fn has_grown_into_itself(pieces: [Placement]) -> Bool {
  any at, a in pieces {
    pieces[..at].any(b => {
      a.slot < b.end_slot()
        and b.slot < a.end_slot()
        and a.part < b.end_part()
        and b.part < a.end_part()
    })
  }
}

data Reach { array: Int, spot: Spot }

// Takes the pieces of each array at today's length, and returns groups of their indexes. A group is
// a ring of arrays that have grown into each other, or else one array. It comes after the groups
// that it has grown into. No array may have grown into itself.
pub fn groups(arrays: [List<Spot>]) -> List<List<Int>> {
  waits_for(arrays).strongly_connected_components().to_lists().filter_map(nodes => {
    group = nodes.filter(node => node < arrays.size).sorted()
    if group.is_empty() { none } else { group }
  })
}

// An array leads to all that it has grown into, through a second node that stands for its growth.
// Thousands may each have grown over all of the rest, so a piece only gets an edge from the last to
// start of those that cover it. The others have grown over that one too, or began in its place.
fn waits_for(arrays: [List<Spot>]) -> graph.Graph {
  count = arrays.size
  var edges = List<(Int, Int)>(), reaches = List<Reach>()
  for array, spots in arrays {
    edges.push((array, count + array))
    for spot in spots { reaches.push(Reach { array, spot }) }
  }

  // For each blending mode and part, the pieces that may still cover it, in the order they started.
  var open = List.filled(Blend.all.size, List.filled(parts_per_slot, List<Reach>()))
  reaches.sort_by(each => (each.spot.slot, -each.spot.shape.height))
  for starting in reaches.chunks_by(each => each.spot.slot) {
    for Reach { array, spot } in starting {
      for blend in Blend.all {
        for part in 0..parts_per_slot {
          if not clashes(spot, blend, part) { continue }
          if covering(edit open[Int(blend)][part], spot.slot) is some(other) {
            edges.push((count + other, array))
          }
        }
      }
    }

    for reach in starting {
      Spot { shape, slot, part } = reach.spot
      for edit lane in open[Int(shape.blend)][part..part + shape.width] {
        if covering(edit lane, slot) is some(other) {
          edges.push((count + other, count + reach.array))
        }

        lane.push(reach)
      }
    }
  }

  graph.Graph.from_edges(2 * count, edges) else panic("each edge joins two of the nodes")
}

// The array of the last piece that reaches this slot. It forgets the later ones, which have ended.
fn covering(edit lane: List<Reach>, slot: Size) -> Int? {
  while lane.last() is some(last) {
    if last.spot.slot + last.spot.shape.height > slot { return last.array }
    _ = lane.pop()
  }

  none
}
