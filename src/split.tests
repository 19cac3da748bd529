// Checks on drawn pipelines that nothing is split unless that saves a slot. It goes by the printed
// maps, and uses none of the program's code but main.
import random
import server/scenarios { run_command, write_file }
import ./command { plenty, with_tool }
import ./slow_around_kept { Block, Grid }
import ./drawn { Output, blend_number, draw_outputs, fewest_slots, input_for, merged }
import ./helpers { number_after }
import ./printed { Finder, read_map }
import ./slow_sweep

// What lies in one block unless it's split: an indexed array, or one element of any other value.
type Run { value: Output, is_whole: Bool, whole_columns: Int }

fn runs_of(value: Output, at: Finder) -> List<Run> {
  elements = List.filled_by(value.length else 1, element => element)
  elements.chunks(if value.is_indexed() { elements.size } else { 1 }).map(run => {
    whole_columns = List
      .filled_by(value.columns, column => column)
      .count(column => lie_together(at, run, column, column + 1, value.rows))
    Run { value, is_whole: lie_together(at, run, 0, value.columns, value.rows), whole_columns }
  })
}

// Whether the columns `start..end` of these elements make one block.
fn lie_together(at: Finder, elements: [Int], start: Int, end: Int, rows: Int) -> Bool {
  corner = at.get(elements[0], start, 0)
  var slot = corner.slot
  for element in elements {
    for column in start..end {
      for row in 0..rows {
        place = at.get(element, column, row)
        if (place.slot, place.part) != (slot, corner.part + row) { return false }
      }

      slot += 1
    }
  }

  true
}

fn Run.length(self) -> Int {
  if @value.is_indexed() { @value.length else 1 } else { 1 }
}

fn Run.area(self) -> Int { @length() * @value.columns * @value.rows }

fn Run.whole(self) -> List<(Int, Int)> { [(@value.rows, @value.columns * @length())] }

// Its blocks if it kept this many columns whole, and the rest were cut into single rows.
fn Run.cut(self, kept: Int) -> List<(Int, Int)> {
  List.filled(kept, (@value.rows, @length()))
    + List.filled((@value.columns - kept) * @value.rows, (1, @length()))
}

fn Run.blocks(self) -> List<(Int, Int)> {
  if @is_whole { @whole() } else { @cut(@whole_columns) }
}

// Takes the runs of one blending mode, in order of name and element.
fn check_runs(runs: [Run]) {
  slots = slow_sweep.fewest_slots(runs.flat_map(each => each.blocks()))
  for at, run in runs {
    if run.is_whole { continue }

    // It can't be whole, even if every run that may be split is split in its place, as long as that
    // run is smaller, or is as large and comes later.
    var yielding = List<(Int, Int)>()
    for other_at, other in runs {
      if other_at == at { continue }
      ranks_lower = (-other.area(), other_at) > (-run.area(), at)
      yields = other.value.may_split and (ranks_lower or not other.is_whole)
      yielding.append(if yields { other.cut(0) } else { other.whole() })
    }

    expect slow_sweep.fewest_slots(run.whole() + yielding) > slots

    if run.whole_columns < run.value.columns {
      as_they_are = (runs[..at] + runs[at + 1..]).flat_map(other => other.blocks())
      expect slow_sweep.fewest_slots(run.cut(run.whole_columns + 1) + as_they_are) > slots
    }
  }
}

fn check_drawn(edit rng: random.Rng) -> Bool {
  outputs = draw_outputs(edit rng, 1 + rng.below(9), 3)
    .map(each => Output { ..each, may_split: each.may_split or each.group % 2 == 0 })
  check_splits(outputs, edit rng)
}

// Returns whether anything was split.
fn check_splits(outputs: [Output], edit rng: random.Rng) -> Bool {
  text = run_command("--slots 200", input: input_for(outputs, edit rng)).stdout
  used = number_after(text, "Used ")
  expect used == fewest_slots(outputs)

  map = read_map(text, "producer p", outputs)
  var runs = List<Run>(), announced = List<Text>()
  for value in merged(outputs).sorted_by(each => each.names(outputs)) {
    own = runs_of(value, Finder { map, name: value.name })
    if own.any(run => not run.is_whole) {
      announced.push("Split {value.names(outputs).join(" = ")}.")
    }

    runs.append(own)
  }

  expect text.lines().filter(line => line.starts_with("Split ")).map(line => Text(line))
    == announced
  for _, alike in runs.group_by(run => run.value.blend) { check_runs(alike) }

  unsplit = fewest_slots(outputs.map(each => Output { ..each, may_split: false }))
  expect announced.is_empty() == (used == unsplit)
  used < unsplit
}

test "each split saves a slot, and larger values are kept whole first" (seed: u64) with scenarios {
  set_time_limit(120s)
  var rng = random.new(seed)
  with_tool(() => { _ = check_drawn(edit rng) })
}

test "many of the drawn pipelines are split, and all keep those rules" with scenarios {
  set_time_limit(120s)
  var rng = random.new(1), with_splits = 0
  with_tool(() => {
    for _ in 0..500 { with_splits += Int(check_drawn(edit rng)) }
  })

  expect with_splits >= 100
}

test "values of one size and several shapes are kept whole in order of name" with scenarios {
  set_time_limit(120s)

  // Each shape is a number of columns, a number of rows and the length of an indexed array.
  shapes: List<(Int, Int, Int?)> = each(
    [(1, 4, none), (2, 2, none), (1, 2, 2)],
    [(2, 3, none), (3, 2, none), (1, 3, 2), (1, 2, 3)],
    [(2, 4, none), (4, 2, none), (2, 2, 2)],
  )
  var rng = random.new(3), with_splits = 0
  with_tool(() => {
    for _ in 0..150 {
      outputs = List.filled_by(3 + rng.below(4), group => {
        (columns, rows, length) = shapes[rng.below(shapes.size)]
        Output {
          name: "v{group}",
          scalar: "float",
          columns,
          rows,
          length,
          blend: "smooth",
          may_split: rng.below(5) > 0,
          group,
          is_in: [true, true, false],
          is_indexed_in: [false, length is not none, false],
        }
      })

      with_splits += Int(check_splits(outputs, edit rng))
    }
  })

  expect with_splits >= 20
}

test "however short the search is, it only splits if that beats keeping all whole" with scenarios {
  set_time_limit(120s)
  var rng = random.new(2)
  with_tool(() => {
    for _ in 0..500 {
      outputs = draw_outputs(edit rng, 4 + rng.below(12), 4)
        .map(each => if each.group % 3 == 0 { each } else { each.made_awkward() })
      whole = outputs.map(each => Output { ..each, may_split: false })
      arguments = "--slots 500 --steps {rng.below(4)}"
      text = run_command(arguments, input: input_for(outputs, edit rng)).stdout
      unsplit = run_command(arguments, input: input_for(whole, edit rng)).stdout
      saved = number_after(unsplit, "Used ") - number_after(text, "Used ")
      expect saved >= 0 and text.contains("\nSplit ") == (saved > 0)
    }
  })
}

const ran_out = "The search ran out of steps, so a larger --steps may split less."

// The fewest slots if this value were whole, and the others were cut just as they are. It's none if
// that's too much for brute force.
fn slots_if_whole(value: Output, runs: [Run], kept: Grid) -> Int? {
  blocks: List<Block> = runs.flat_map(run => {
    sizes = if run.value.name == value.name { run.whole() } else { run.blocks() }
    sizes.map(((width, height)) => (width, height, blend_number(run.value.blend)))
  })

  if kept.is_empty() {
    by_blend = blocks.group_by(block => block.2)
    return by_blend
      .map((_, alike) => slow_sweep.fewest_slots(alike.map(each => (each.0, each.1))))
      .sum()
  }

  if blocks.count(block => block.0 * block.1 > 1) > 7 { return none }
  slow_around_kept.fewest_slots(kept, blocks)
}

// Packs the outputs, around those of the first `kept_groups` groups, and says what it found.
fn check_warning(outputs: [Output], kept_groups: Int, steps: Int, edit rng: random.Rng) -> Str {
  var options = "--slots 500 --steps {steps}"
  if kept_groups > 0 {
    earlier = outputs.filter(each => each.group < kept_groups)
    write_file("old", run_command("--slots 500", input: input_for(earlier, edit rng)).stdout)
    options.add(" --keep old")
  }

  text = run_command(options, input: input_for(outputs, edit rng)).stdout
  map = read_map(text, "producer p", outputs)
  var kept = Grid(), runs = List<Run>(), newly_split = List<Output>()
  for value in merged(outputs) {
    if value.group < kept_groups {
      for number, place in map {
        if number.0 == value.name { kept[(place.slot, place.part)] = blend_number(place.blend) }
      }
    } else {
      runs.append(runs_of(value, Finder { map, name: value.name }))
      if text.contains("\nSplit {value.names(outputs).join(" = ")}.\n") { newly_split.push(value) }
    }
  }

  lines = text.lines()
  warning = lines.find(ran_out)
  if warning is some(at) {
    expect newly_split.size > 0 and steps < plenty and text.count(ran_out) == 1
    expect lines.find_last_where(line => line.starts_with("Split ")) == at - 1
  }

  used = number_after(text, "Used ")
  if newly_split.any(value => slots_if_whole(value, runs, kept) is some(slots) and slots <= used) {
    expect warning is not none
    return "needless"
  }

  if newly_split.is_empty() { "no new split" } else if warning is none { "sure" } else { "unsure" }
}

test "if a newly split value could have stayed whole, the run says that the steps ran out"
    with scenarios {
  set_time_limit(240s)
  kept_groups = each(0, 3)
  var rng = random.new(4), seen = Map<Text, Int>()
  for _ in 0..3000 {
    with_tool(() => {
      // Most have one blending mode, so that they compete for its slots.
      outputs = draw_outputs(edit rng, 5 + rng.below(6), 3).map(each => Output {
        ..if each.group % 2 == 0 {
          Output { ..each, may_split: true }
        } else {
          each.made_awkward()
        },
        blend: if each.group % 4 < 3 { "flat" } else { each.blend },
      })

      steps = [0, 0, 2, 8, plenty][rng.below(5)]
      seen.increment(check_warning(outputs, kept_groups, steps, edit rng))
    })
  }

  expect ["needless", "no new split", "sure"].filter(kind => (seen.get(kind) else 0) < 10) == []
}
