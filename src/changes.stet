// Works out what has changed since an earlier run, and which stages have to be rebuilt.
import ./earlier { Earlier, Place }
import ./keep { Kept }
import ./layout { Layout }
import ./line { Line }
import ./link { Interface }
import ./piece { Cell, Component, Placement }
import ./pipeline { Pipeline, Stage }
import ./value { ValueType }

// Whether the earlier maps put this number of a value in this slot and part.
spec fn puts(place: Place, value_type: ValueType, number: Component, slot: Int, part: Int) -> Bool {
  listed = if place.stride is none { number.element } else { 0 }
  at = (listed * value_type.columns + number.column) * value_type.rows + number.row
  place.cells.get(at) is some(cell)
    and slot == cell.slot + (place.stride else 0) * number.element
    and part == cell.part
}

// The value is blended as it was, and its lines put each of its numbers where it was.
spec fn lies_at(layout: Layout, index: Int, place: Place) -> Bool {
  layout.varyings.get(index) is some(varying)
    and varying.blend == place.blend
    and every line: Line {
      every number: Component {
        if line.is_from(layout, index) and line.has(varying, number) {
          puts(place, varying.value_type, number, line.slot_of(number), line.part_of(number))
        }
      }
    }
}

spec fn is_as_before(layout: Layout, index: Int, earlier: Earlier, at: Int) -> Bool {
  opaque
  earlier.places.get(at) is some(place) and lies_at(layout, index, place)
}

// The names that were passed and still are, but aren't kept, in order of name.
pub fn moved(earlier: Earlier, interface: Interface, layout: Layout, kept: Kept) -> Set<Text> {
  claim every name in result {
    earlier.place_of.has(name) and interface.varying_of.has(name)
  }

  // Any other that was passed and still is lies exactly where it did.
  claim every name, index in interface.varying_of {
    if earlier.place_of.get(name) is some(at) and not result.has(name) {
      is_as_before(layout, index, earlier, at)
    }
  }

  for index, stay in kept {
    invariant every done, its in kept {
      _rest.has(done) or is_as_before(layout, done, earlier, its.place)
    }

    if not check_place(layout, index, earlier, stay.place) { panic("a kept value moved") }
  }

  var names = Set<Text>()
  for name, index in interface.varying_of {
    invariant every done, owner in interface.varying_of {
      if not _rest.has(done) and not names.has(done) and earlier.place_of.get(done) is some(at) {
        is_as_before(layout, owner, earlier, at)
      }
    }

    if earlier.place_of.get(name) is some(place) and kept.get(index)?.place != place {
      names.add(name)
    }
  }

  names
}

fn check_place(layout: Layout, index: Size, earlier: Earlier, at: Size) -> Bool {
  claim if result { is_as_before(layout, index, earlier, at) }

  place = earlier.places[at]
  varying = layout.varyings[index]
  varying.blend == place.blend and layout.placements[index].all(placement => {
    check_piece(placement, varying.value_type, place)
  })
}

fn check_piece(placement: Placement, value_type: ValueType, place: Place) -> Bool {
  claim if result {
    every number: Component {
      if placement.piece.has(number) {
        puts(
          place,
          value_type,
          number,
          placement.cell_of(number).slot,
          placement.cell_of(number).part,
        )
      }
    }
  }

  piece = placement.piece
  every element in piece.elements.start..piece.elements.end() {
    every column in piece.columns.start..piece.columns.end() {
      every row in piece.rows.start..piece.rows.end() {
        check_number(placement, value_type, place, Component { element, column, row })
      }
    }
  }
}

fn check_number(
  placement: Placement,
  value_type: ValueType,
  place: Place,
  number: Component,
) -> Bool {
  cell = placement.cell_of(number)
  listed = if place.stride is none { number.element } else { 0 }
  at = (listed * value_type.columns + number.column) * value_type.rows + number.row
  place.cells.get(at) == Cell { ..cell, slot: cell.slot - (place.stride else 0) * number.element }
}

pub fn dropped(earlier: Earlier, pipeline: Pipeline) -> List<Text> {
  var declared = Set.of(pipeline.consumers.map(each => each.name))
  declared.add(pipeline.producer.name)
  earlier.values_of.keys().filter(stage => not declared.has(stage)).sorted()
}

// The stage's earlier map had just these values, and none of them has moved.
spec fn has_same_map<T>(
  earlier: Earlier,
  stage: Text,
  values: Map<Text, T>,
  moved_names: Set<Text>,
) -> Bool {
  earlier.values_of.get(stage) is some(had)
    and (every name in had { values.has(name) })
    and every name, _ in values { had.has(name) and not moved_names.has(name) }
}

spec fn is_same_producer(
  earlier: Earlier,
  stage: Text,
  interface: Interface,
  moved_names: Set<Text>,
) -> Bool {
  earlier.producer == stage and has_same_map(earlier, stage, interface.varying_of, moved_names)
}

spec fn is_same_consumer(earlier: Earlier, stage: Stage, moved_names: Set<Text>) -> Bool {
  earlier.producer != stage.name and has_same_map(earlier, stage.name, stage.values, moved_names)
}

// These are in the order of the maps.
pub fn to_rebuild(
  earlier: Earlier,
  pipeline: Pipeline,
  interface: Interface,
  moved_names: Set<Text>,
) -> List<Text> {
  // A stage is listed just if it's new, has gained or lost a value, or has one that moved.
  claim every name: Text {
    result.has(name)
      == ((name == pipeline.producer.name
          and not is_same_producer(earlier, name, interface, moved_names))
        or any consumer in pipeline.consumers {
          name == consumer.name and not is_same_consumer(earlier, consumer, moved_names)
        })
  }

  var stages = List<Text>()
  producer = pipeline.producer.name
  if earlier.producer != producer
      or not is_unchanged(earlier, producer, interface.varying_of, moved_names) {
    stages.push(producer)
  }

  for consumer in pipeline.consumers {
    if earlier.producer == consumer.name
        or not is_unchanged(earlier, consumer.name, consumer.values, moved_names) {
      stages.push(consumer.name)
    }
  }

  stages
}

fn is_unchanged<T>(
  earlier: Earlier,
  stage: Text,
  values: Map<Text, T>,
  moved_names: Set<Text>,
) -> Bool {
  had = earlier.values_of.get(stage) else return false
  had.all(name => values.has(name))
    and values.all((name, _) => had.has(name) and not moved_names.has(name))
}
