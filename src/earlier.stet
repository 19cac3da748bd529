// Reads the maps that an earlier run printed, and refuses any that no run could have.
import ./entry { Entry }
import ./piece { Cell }
import ./pipeline { Mistake, Origin, Source, refuse }
import ./value { Blend, Length, parts_per_slot }

// Where a value lay, and as much of its type as the maps show.
pub data Place {
  blend: Blend,
  // How far each numbered subscript counts. A `mat2x3` and a `vec3[2]` both have [2].
  counts: List<Int>,
  rows: Int,
  // The slots between the elements of an indexed array, whose length the maps don't give.
  stride: Int?,
  // These go by element, then column, then row. An indexed array has just its first element's.
  cells: List<Cell>,
  // For each cell, whether its vector was cut into single numbers.
  is_cut: List<Bool>,
}

// The places don't overlap. Names that were merged have the same index in `place_of`. `values_of`
// has the names in each stage's map, and `reserved` is the count in the `Reserved` line, if any.
// Without `--keep`, it's empty.
pub data Earlier {
  places: List<Place> = [],
  place_of: Map<Text, Size> = Map(),
  producer: Text? = none,
  values_of: Map<Text, Set<Text>> = Map(),
  reserved: Size = 0,
}

// Whether there are earlier maps at all, even if they have no values.
pub fn Earlier.is_given(self) -> Bool { @producer is not none }

data Listed { entry: Entry, line: Int }

// One stage's map, by the name of each value.
data Section { stage: Text, values: Map<Text, List<Listed>> = Map() }

pub fn parse(source: Source) -> Earlier {
  file = source.name
  (reserved, sections) = read_sections(source)
  if sections.size < 2 {
    missing = if sections.is_empty() { "producer" } else { "consumer" }
    fail Mistake { origin: none, message: "{file}: there's no {missing}'s map" }
  }

  producer = sections[0]
  var earlier = Earlier { producer: producer.stage, reserved }, slots = Map<Int, ListedSlot>()
  for name, lines in producer.values {
    place = assemble(name, lines, file)
    if slots.get(place.cells[0].slot)?.owners[place.cells[0].part] is some(twin)
        and earlier.places[twin] == place {
      earlier.place_of[name] = twin
    } else {
      occupy(edit slots, lines, earlier.places.size, file)
      earlier.place_of[name] = earlier.places.size
      earlier.places.push(place)
    }
  }

  for consumer in sections[1..] { check_agrees(consumer, producer, file) }
  for section in sections {
    earlier.values_of[section.stage] = Set.of(section.values.keys())
  }

  earlier
}

// Returns the reserved slots and the maps. The producer's comes first, and each value's lines are
// in the order of its numbers.
fn read_sections(source: Source) -> (Size, List<Section>) {
  var reserved: Size = 0, sections = List<Section>(), stages = Set<Text>()
  for index, text in pipeline.with_line_feeds(source.text).lines() {
    line = index + 1
    words = text.words().list()
    if words is ["producer" | "consumer", stage] and pipeline.is_stage_name(stage) {
      origin = Origin { file: source.name, line }
      if (words[0] == "producer") != sections.is_empty() {
        refuse(origin, "the maps have to be one producer's, and then its consumers'")
      }

      if stages.has(stage) { refuse(origin, "there's already a map for `{stage}`") }
      stages.add(stage)
      sections.push(Section { stage })
    } else if sections.is_empty() {
      if reserved_count(text) is some(count) { reserved = max(reserved, count) }
    } else if words.size > 0 {
      entry = Entry.parse(words)
        else refuse(Origin { file: source.name, line }, "no run would print this line in a map")
      edit values = sections[sections.size - 1].values
      values.get_or_insert(copy entry.name, []).push(Listed { entry, line })
    }
  }

  for edit section in sections {
    for _, edit lines in section.values {
      lines.sort_by(each => (each.entry.subscripts[..], each.entry.row else 0))
    }
  }

  (reserved, sections)
}

// Returns none unless it's a line such as `Reserved 1,200 slots.`, spelled as a run prints it.
fn reserved_count(line: Str) -> Length? {
  ["Reserved", number, noun] = line.trim_prefix("\u{feff}").words().list() else return none
  count = try Length.of(try number.replace(",", "").parse_digits(10))
  if "{number} {noun}" == "{count.with_noun("slot", "slots")}." { count } else { none }
}

fn Listed.refuse(self, file: Str, message: Str) -> never {
  refuse(Origin { file, line: @line }, message)
}

// Puts a value's lines together. They have to give each of its numbers just once.
fn assemble(name: Str, lines: [Listed], file: Str) -> Place {
  first = lines[0].entry
  var counts = List.filled(first.subscripts.size, 1), rows = 1
  if first.is_in_matrix_array() { counts[counts.size - 1] = 2 }
  for listed in lines {
    entry = listed.entry
    if (entry.subscripts.size, entry.stride, entry.blend)
        != (counts.size, first.stride, first.blend) {
      listed.refuse(
        file,
        "this line doesn't go with line {lines[0].line}, which is for `{name}` too",
      )
    }

    for at, subscript in entry.subscripts { counts[at] = max(counts[at], subscript + 1) }
    rows = max(rows, if entry.row is some(row) { max(row + 1, 2) } else { entry.width })
  }

  var cells = List<Cell>(), is_cut = List<Bool>()
  for listed in lines {
    entry = listed.entry
    var vector = 0
    for at, subscript in entry.subscripts { vector = vector * counts[at] + subscript }
    position = vector * rows + (entry.row else 0)
    if position < cells.size { listed.refuse(file, "some of `{name}` is listed twice") }
    if position > cells.size or (entry.row is none and entry.width < rows) {
      listed.refuse(file, "there's a gap in `{name}`")
    }

    cells.append(entry.cells())
    is_cut.grow_by(entry.width, entry.row is not none)
  }

  var size = rows
  for count in counts { size *= count }
  if cells.size < size {
    lines[lines.size - 1].refuse(file, "there's a gap in `{name}`")
  }

  check_spacing(name, lines, file)
  Place { blend: first.blend, counts, rows, stride: first.stride, cells, is_cut }
}

// An indexed array's elements are one slot apart, unless they're whole matrices.
fn check_spacing(name: Str, lines: [Listed], file: Str) {
  Entry { first, stride, .. } = lines[0].entry
  if stride is none or stride == 1 { return }
  for column, listed in lines {
    if stride != lines.size
        or listed.entry.row is not none
        or listed.entry.first != Cell { ..first, slot: first.slot + column } {
      listed.refuse(file, "the elements of `{name}` don't lie back to back")
    }
  }
}

// `line` is the first that reached the slot. `owners` are indexes of places, and `lines` says which
// line gave each part to its owner.
data ListedSlot {
  blend: Blend,
  line: Int,
  owners: [Size?; parts_per_slot] = [none; parts_per_slot],
  lines: [Int; parts_per_slot] = [0; parts_per_slot],
}

fn occupy(edit slots: Map<Int, ListedSlot>, lines: [Listed], owner: Size, file: Str) {
  for listed in lines {
    Entry { name, first, width, blend, .. } = listed.entry
    edit slot = slots.get_or_insert(first.slot, ListedSlot { blend, line: listed.line })
    if slot.blend != blend {
      listed.refuse(
        file,
        "slot[{first.slot}] is {slot.blend.word} on line {slot.line}, but {blend.word} here",
      )
    }

    for part in first.part..first.part + width {
      if slot.owners[part] is not none {
        listed.refuse(file, "`{name}` partly overlaps what's on line {slot.lines[part]}")
      }

      slot.owners[part] = owner
      slot.lines[part] = listed.line
    }
  }
}

fn check_agrees(consumer: Section, producer: Section, file: Str) {
  for name, lines in consumer.values {
    written =
      producer.values.get(name) else lines[0].refuse(file, "`{name}` isn't in the producer's map")
    for at, listed in lines {
      if written.get(at)?.entry != listed.entry
          or lines.size < written.size and at == lines.size - 1 {
        listed.refuse(file, "`{consumer.stage}` disagrees with the producer about `{name}`")
      }
    }
  }
}
