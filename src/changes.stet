// Works out what has changed since an earlier run, and which stages have to be rebuilt.
import ./earlier { Earlier }
import ./keep { Kept }
import ./link { Interface }
import ./pipeline { Pipeline }

// The names that were passed and still are, but aren't kept, in order of name.
pub fn moved(earlier: Earlier, interface: Interface, kept: Kept) -> Set<Text> {
  var names = Set<Text>()
  for name, index in interface.varying_of {
    if earlier.place_of.get(name) is some(place) and kept.get(index)?.place != place {
      names.add(name)
    }
  }

  names
}

pub fn dropped(earlier: Earlier, pipeline: Pipeline) -> List<Text> {
  var declared = Set.of(pipeline.consumers.map(each => each.name))
  declared.add(pipeline.producer.name)
  earlier.values_of.keys().filter(stage => not declared.has(stage)).sorted()
}

// These are in the order of the maps.
pub fn to_rebuild(
  earlier: Earlier,
  pipeline: Pipeline,
  interface: Interface,
  moved_names: Set<Text>,
) -> List<Text> {
  var stages = List<Text>()
  producer = pipeline.producer.name
  if earlier.producer != producer
      or not is_unchanged(earlier, producer, interface.varying_of.keys(), moved_names) {
    stages.push(producer)
  }

  for consumer in pipeline.consumers {
    if earlier.producer == consumer.name
        or not is_unchanged(earlier, consumer.name, consumer.values.keys(), moved_names) {
      stages.push(consumer.name)
    }
  }

  stages
}

fn is_unchanged(earlier: Earlier, stage: Str, names: [Text], moved_names: Set<Text>) -> Bool {
  earlier.values_of.get(stage) is some(had)
    and had == Set.of(names)
    and names.all(name => not moved_names.has(name))
}
