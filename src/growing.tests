// Scatters indexed arrays over a small grid, changes their lengths, and checks which of them move.
// It goes part by part, knows the earlier lengths, and uses none of the program's code but main.
import random
import server/scenarios { run_command, write_file }
import ./command { with_tool }

data Cell { slot: Int, part: Int, blend: Text }

// `first` has the cells of the first element, by column and then row. A value that's no array has
// no lengths. Values with the same `place` were duplicates, and those with the same `group` now
// are.
data Value {
  name: Text,
  first: List<Cell>,
  columns: Int,
  is_split: Bool,
  old_length: Int?,
  length: Int?,
  place: Int,
  group: Int,
}

fn Value.rows(self) -> Int { @first.size / @columns }

fn Value.cells(self, length: Int?) -> List<Cell> {
  List.filled_by(length else 1, i => i).flat_map(i => {
    @first.map(cell => Cell { ..cell, slot: cell.slot + i * @columns })
  })
}

fn clash(some_cells: [Cell], others: [Cell]) -> Bool {
  some_cells.any(
    a => others.any(b => a.slot == b.slot and (a.part == b.part or a.blend != b.blend))
  )
}

fn Value.overlaps_itself(self, length: Int?) -> Bool {
  cells = @cells(length)
  Set.of(cells).size < cells.size
}

fn Value.has_grown_into(self, other: Value) -> Bool {
  @place != other.place and clash(@cells(@length), other.cells(other.old_length))
}

// Whether `same` lines have changed so that they can't both stay.
fn Value.is_rival_of(self, other: Value) -> Bool {
  (@place == other.place) != (@group == other.group)
}

fn draw_value(edit rng: random.Rng, index: Int, slots: Int) -> Value {
  blend = if rng.below(8) == 0 { "flat" } else { "smooth" }
  old_length: Int? = if rng.below(10) == 0 { none } else { 1 + rng.below(2) }
  is_split = old_length is not none and rng.below(3) > 0
  columns = if is_split or old_length is none or rng.below(4) > 0 { 1 } else { 2 }
  rows = if is_split or columns > 1 { 2 + rng.below(2) } else { 1 + rng.below(3) }
  (slot, part) = (rng.below(slots), rng.below(5 - rows))
  first = List.filled_by(columns * rows, n => if is_split {
    Cell { slot: rng.below(slots), part: rng.below(4), blend }
  } else {
    Cell { slot: slot + n / rows, part: part + n % rows, blend }
  })

  length = old_length.map(was => max(was - 1 + rng.below(4), 1))
  name = "v{rng.below(10)}_{index}"
  Value { name, first, columns, is_split, old_length, length, place: index, group: index }
}

// Rings are rare, except among split arrays that each grow a little.
fn draw_split_array(edit rng: random.Rng, index: Int, slots: Int) -> Value {
  first =
    List.filled_by(2, _ => Cell { slot: rng.below(slots), part: rng.below(2), blend: "smooth" })
  Value {
    ..draw_value(edit rng, index, slots),
    first,
    columns: 1,
    is_split: true,
    old_length: 1,
    length: 2 + rng.below(4) / 3,
  }
}

fn draw(edit rng: random.Rng, with_duplicates: Bool) -> List<Value> {
  (slots, is_tangled) = (4 + rng.below(10), rng.below(2) == 0)
  var values = List<Value>(), taken = List<Cell>()
  for index in 0..5 + rng.below(25) {
    var value = if is_tangled and rng.below(10) > 0 {
      draw_split_array(edit rng, index, slots)
    } else {
      draw_value(edit rng, index, slots)
    }

    if with_duplicates and rng.below(8) == 0 and rng.choice(values) is some(twin) {
      length = twin.length.map(_ => value.length else 1)
      values.push(Value { ..twin, name: value.name, length, group: index })
      continue
    }

    cells = value.cells(value.old_length)
    if value.overlaps_itself(value.old_length) or clash(cells, taken) { continue }
    if with_duplicates
        and rng.below(2) == 0
        and values.first_where(each => each.declared() == value.declared()) is some(alike) {
      value.group = alike.group
    }

    taken.append(cells)
    values.push(value)
  }

  values
}

fn Value.declared(self) -> Text {
  element: Text = match (@columns, @rows()) {
    (1, 1) => "float"
    (1, rows) => "vec{rows}"
    (columns, rows) => "mat{columns}x{rows}"
  }

  array = if @length is some(length) { "[{length}] indexed" } else { "" }
  "{element}{array} {@first[0].blend}"
}

fn Value.earlier_lines(self) -> Text {
  (index, step) = match (@length, @columns) {
    (none, _) => ("", "")
    (_, 1) => ("[i]", "+i")
    else => ("[i]", "+2*i")
  }

  var text = ""
  for at, piece in @first.chunks(if @is_split { 1 } else { @rows() }) {
    Cell { slot, part, blend } = piece[0]
    which = if @is_split { ".{"xyz"[at..at + 1]}" } else if @columns > 1 { "[{at}]" } else { "" }
    text.add("{@name}{index}{which} slot[{slot}{step}].{"xyzw"[part..part + piece.size]} {blend}\n")
  }

  text
}

// Runs the command, and says of each value whether it's listed as moved.
fn run(values: [Value]) -> List<Bool> {
  lines = values.map(each => each.earlier_lines()).join("")
  write_file("old", "producer p\n{lines}consumer c\n{lines}")

  var producer = "producer p\n", consumer = "consumer c\n"
  for value in values {
    producer.add("out {value.name} {value.declared()} split\n")
    consumer.add("in {value.name} {value.declared()}\n")
  }

  for _, group in values.group_by(each => each.group) {
    if group.size > 1 {
      producer.add("same {group.map(each => each.name).join(" ")}\n")
    }
  }

  result = run_command("--keep old --slots 400 --steps 0", input: producer + consumer)
  expect result.exit_code == 0
  values.map(each => result.stdout.contains("\nMoved {each.name}.\n"))
}

// `leads[a][b]` says whether a has grown into b, directly or through others of the `among`.
fn chains(values: [Value], among: [Bool]) -> List<List<Bool>> {
  var leads = List.filled_by(values.size, a => {
    List.filled_by(values.size, b => among[a] and among[b] and values[a].has_grown_into(values[b]))
  })

  for middle in 0..values.size {
    for a in 0..values.size {
      for b in 0..values.size {
        leads[a][b] = leads[a][b] or (leads[a][middle] and leads[middle][b])
      }
    }
  }

  leads
}

// Why a value has to move, given the ones that stay.
fn reason_to_move(values: [Value], at: Int, is_moved: [Bool]) -> Str {
  value = values[at]
  staying = List.filled_by(values.size, n => n).filter(n => not is_moved[n])
  if value.overlaps_itself(value.length) { return "grew into itself" }
  if staying.any(n => value.is_rival_of(values[n])) { return "duplicates" }

  // One that it has grown into may in turn have grown into it, but then they're a ring.
  if staying.any(n => value.has_grown_into(values[n])) { return "grew into another" }
  pushers = staying.filter(n => values[n].has_grown_into(value))
  leads = chains(values, List.filled(values.size, true))
  if pushers.any(n => leads[at][n]) { "ring" } else { "none" }
}

test "outside a ring, no value moves because an array grew into its place" with scenarios {
  set_time_limit(240s)
  var rng = random.new(1), seen = Map<Text, Int>()
  for round in 0..3000 {
    with_tool(() => {
      values = draw(edit rng, round % 2 == 0)
      is_moved = run(values)
      for at in 0..values.size {
        if not is_moved[at] { continue }
        reason = reason_to_move(values, at, is_moved)
        expect reason != "none"
        seen.increment(reason)
      }
    })
  }

  reasons = ["grew into itself", "duplicates", "grew into another", "ring"]
  expect reasons.filter(reason => (seen.get(reason) else 0) < 10) == []
}

// The plain version of README.md's rules, for values with no duplicates. It settles one value or
// one ring at a time.
fn plain_moves(values: [Value]) -> List<Bool> {
  var is_open = List.filled(values.size, true), is_moved = copy is_open, taken = List<Cell>()
  loop {
    for at, value in values {
      if value.overlaps_itself(value.length) or clash(value.cells(value.length), taken) {
        is_open[at] = false
      }
    }

    leads = chains(values, is_open)
    open = List.filled_by(values.size, n => n).filter(n => is_open[n])
    next = open.first_where(a => open.all(b => leads[b][a] or not leads[a][b])) else return is_moved
    ring = open.filter(n => n == next or leads[next][n])
    for at in ring.sorted_by(n => (-values[n].first[0].slot, values[n].name[..])) {
      cells = values[at].cells(values[at].length)
      is_open[at] = false
      is_moved[at] = clash(cells, taken)
      if not is_moved[at] { taken.append(cells) }
    }
  }
}

test "just the arrays that the plain version moves are listed as moved" with scenarios {
  set_time_limit(240s)
  var rng = random.new(2)
  for _ in 0..3000 {
    with_tool(() => {
      values = draw(edit rng, false)
      expect run(values) == plain_moves(values)
    })
  }
}
