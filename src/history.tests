// Changes drawn pipelines again and again, with each run keeping the places of the one before, and
// checks all that's printed against README.md's rules for --keep. It uses none of the program's
// code but main.
import random
import server/scenarios { CommandResult, run_command, write_file }
import ./command { plenty, with_tool }
import ./slow_around_kept { Block, Grid }
import ./drawn { Output, blend_number, draw_outputs, input_for, merged, permitting, stages }
import ./helpers { number_after }
import ./printed { Finder, check_rules, read_map }

const nothing_to_rebuild = "No stage needs rebuilding, unless its own declarations changed."

// The slot and part of each number of a value, by element, then column, then row.
type Cells = List<(Int, Int)>

// Some declarations, and what was printed for them with so many slots reserved.
data Run { outputs: List<Output>, text: Text, reserved: Int = 0 }

fn Run.passed(self, name: Str) -> read Output? {
  @outputs.first_where(each => each.name == name and each.is_read())
}

fn value_of(output: Output, outputs: [Output]) -> Output {
  merged(outputs).first_where(each => each.group == output.group) else panic("it isn't passed")
}

// Where the run's lines put a value, if they're read as being for this type.
fn Run.cells(self, output: Output) -> Cells {
  outputs = @outputs.map(each => if each.name == output.name { output } else { each })
  at = Finder { map: read_map(@text, stages[0], outputs), name: output.name }
  List.filled_by(output.part_count(), n => {
    place =
      at.get(n / (output.columns * output.rows), n / output.rows % output.columns, n % output.rows)
    (place.slot, place.part)
  })
}

// What a map shows of a type. The length of an indexed array is shown as 0.
fn shown(output: Output, is_indexed: Bool) -> (Text, Int, List<Int>) {
  var counts = List<Int>()
  if output.length is some(length) {
    counts.push(if is_indexed { 0 } else { length })
  }

  if output.columns > 1 { counts.push(output.columns) }
  (output.blend, output.rows, counts)
}

// Whether a merged value may lie in these cells.
fn is_allowed(value: Output, cells: Cells) -> Bool {
  size = value.columns * value.rows
  is_whole = every n, cell in cells {
    cell
      == (
        cells[n / size * size].0 + n % size / value.rows,
        cells[n / size * size].1 + n % value.rows,
      )
  }

  if not value.is_indexed() { return is_whole or value.may_split }
  (is_whole and is_spaced(cells, size, value.columns))
    or (value.may_split and is_spaced(cells, size, 1))
}

fn is_spaced(cells: Cells, size: Int, stride: Int) -> Bool {
  every n, cell in cells {
    cell == (cells[n % size].0 + n / size * stride, cells[n % size].1)
  }
}

// Adds the cells, and says whether there was room for them.
fn occupy(edit grid: Grid, output: Output, cells: Cells) -> Bool {
  var has_room = true
  for (slot, part) in cells {
    if not slow_around_kept.has_room(grid, (1, 1, blend_number(output.blend)), slot, part) {
      has_room = false
    }

    grid[(slot, part)] = blend_number(output.blend)
  }

  has_room
}

fn lines_after(text: Str, start: Str) -> List<Text> {
  text.lines().filter_map(line => Text((try line.strip_prefix(start)).trim_suffix(".")))
}

// Runs the command, and counts how often it has met each kind of case.
type Checker { rng: random.Rng, before: Run, reserved: Int = 0, seen: Map<Text, Int> = Map() }

fn Checker.run(edit self, outputs: [Output], options: Str) -> CommandResult {
  write_file("old", @before.text)
  run_command("--reserve {@reserved} {options}", input: input_for(outputs, edit @rng))
}

// Checks that each value is where it was or else is listed as moved, and has one of README.md's
// reasons for that. Returns the names that were kept.
fn Checker.check_kept(edit self, now: Run) -> List<Output> {
  moved = lines_after(now.text, "Moved ")
  both = now.outputs.filter(each => each.is_read() and @before.passed(each.name) is not none)
  expect moved == both.map(each => each.name).filter(name => moved.has(name)).sorted()

  kept = both.filter(each => not moved.has(each.name))
  var grid = Grid()
  for output in kept { _ = occupy(edit grid, output, now.cells(output)) }

  for output in both {
    was = copy (@before.passed(output.name) else panic("it was passed"))
    was_indexed = value_of(was, @before.outputs).is_indexed()
    if shown(was, was_indexed) != shown(output, was_indexed) {
      @seen.increment("changed")
      expect moved.has(output.name)
      continue
    }

    cells = @before.cells(output)
    has_grown = was_indexed and (output.length else 0) > (was.length else 0)
    rivals = kept.filter(each => {
      (each.group == output.group) != (@before.passed(each.name)?.group == was.group)
    })

    if not moved.has(output.name) {
      @seen.increment(if has_grown { "grown and kept" } else { "kept" })
      expect now.cells(output) == cells
    } else if cells.any(cell => cell.0 < now.reserved) {
      @seen.increment("reserved")
    } else if not is_allowed(value_of(output, now.outputs), cells) {
      @seen.increment("breaks a rule")
    } else if rivals.any(each => each.name < output.name or has_grown) {
      @seen.increment("duplicates")
    } else {
      @seen.increment("no room")
      var tried = copy grid
      expect has_grown and not occupy(edit tried, output, cells)
    }
  }

  kept
}

fn names_in(outputs: [Output], stage: Int) -> List<Text> {
  outputs.filter(each => each.is_read() and each.is_in[stage]).map(each => each.name).sorted()
}

fn Checker.check_rebuilds(edit self, now: Run) {
  moved = lines_after(now.text, "Moved ")
  var expected = List<Text>()
  for line in now.text.lines() {
    stage = stages.find(line) else continue
    names = names_in(now.outputs, stage)
    if names != names_in(@before.outputs, stage) or names.any(name => moved.has(name)) {
      expected.push(line.cut(' ').1 else panic("a stage has a name"))
    } else if names.all(
      name => now.passed(name)?.type_word() == @before.passed(name)?.type_word()
    ) {
      // It works as it was built.
      @seen.increment("not rebuilt")
      expect read_map(now.text, line, now.outputs) == read_map(@before.text, line, @before.outputs)
    } else {
      // Its own types changed, so if no stage is listed, the run mustn't simply say that all is
      // well.
      @seen.increment("changed unseen")
      expect now.text.contains("\nRebuild ")
        or now.text.contains("unless its own declarations changed")
    }
  }

  last = if expected.is_empty() { nothing_to_rebuild } else { "Rebuild {expected.join(", ")}." }

  expect now.text.contains("\n{last}\n\nproducer p\n")
}

// The fewest slots around the kept values, or none if that's too much for brute force.
fn fewest_around(now: Run, kept: [Output], others: [Output]) -> Int? {
  var grid = Grid()
  slow_around_kept.put(edit grid, (4, now.reserved, 0), 0, 0)
  for output in kept { _ = occupy(edit grid, output, now.cells(output)) }
  blocks: List<Block> = others.flat_map(value => {
    value.blocks().map(((width, height)) => (width, height, blend_number(value.blend)))
  })

  if blocks.count(block => block.0 * block.1 > 1) > 6 {
    none
  } else {
    slow_around_kept.fewest_slots(grid, blocks)
  }
}

fn Checker.check_summary(edit self, now: Run, kept: [Output], used: Int, steps: Int) {
  lines = now.text.lines()
  var least = used
  if lines[0] != "Used {used} of 400 slots, which is the fewest with the kept places." {
    least = number_after(lines[0].trim_suffix("."), "rule out ")
    expect lines[0]
      == "Used {used} of 400 slots. The search ran out of steps before it could rule out {least}."
    expect steps < plenty and least < used
  }

  fresh = number_after(@run(now.outputs, "--slots 400 --steps {steps}").stdout, "Used ")
  if fresh < used {
    @seen.increment("fresh")
    expect lines[1] == "A fresh packing would use {fresh}."
  } else {
    expect not now.text.contains("fresh")
  }

  others = merged(now.outputs).filter(value => not kept.any(each => each.group == value.group))
  fewest = fewest_around(now, kept, others) else return
  @seen.increment("fewest")
  expect least <= fewest <= used
  if steps < plenty { return }

  // Another value is split just if keeping it whole would cost a slot.
  split = lines_after(now.text, "Split ")
  whole = others.map(each => Output { ..each, may_split: false })
  is_split = others.map(value => split.has(value.names(now.outputs).join(" = ")))
  if fewest_around(now, kept, whole) is some(unsplit) {
    expect is_split.has(true) == (used < unsplit)
  }

  for at, value in others {
    if not is_split[at] { continue }
    @seen.increment("split")
    joined =
      List.filled_by(others.size, n => if is_split[n] and n != at { others[n] } else { whole[n] })
    if fewest_around(now, kept, joined) is some(slots) { expect slots > used }
  }
}

// The values need `used` slots, and get fewer.
fn Checker.check_shortage(edit self, outputs: [Output], used: Int) {
  limit = max(used - 1 - @rng.below(3) / 2, @reserved)
  options = "--keep old --slots {limit}"
  result = @run(outputs, options)
  expect result.exit_code == 1 and result.stdout == ""

  message = result.stderr
  if message.starts_with("slotpack: the values need at least ") {
    expect limit < number_after(message, "need at least ") <= used
  } else {
    expect number_after(message, "the values need ") == used
  }

  fits_fresh = @run(outputs, "--slots {limit}").exit_code == 0
  expect message.ends_with("\nThey would fit without --keep.\n") == fits_fresh

  if lines_after(message, "They would fit with `split` on ") is [list] {
    @seen.increment("suggested")
    names = list.split_text(", ").map(name => Text(name))
    expect @run(permitting(outputs, names), options).exit_code == 0
    for value in merged(outputs.filter(each => names.has(each.name))) {
      shorter = names.filter(name => not value.names(outputs).has(name))
      expect @run(permitting(outputs, shorter), options).exit_code == 1
    }
  } else {
    @seen.increment("no splits")
    expect message.contains("\nSplitting more values wouldn't be enough.\n")
    for share in [2, 2, 1] {
      names = outputs.map(each => each.name).filter(_ => @rng.below(share) == 0)
      expect @run(permitting(outputs, names), options).exit_code == 1
    }
  }
}

fn maps_in(text: Str) -> List<Text> {
  (text.cut_text("\n\n").1 else panic("there are no maps")).lines().map(line => Text(line)).sorted()
}

fn Checker.check_next(edit self) {
  var outputs = copy @before.outputs
  for _ in 0..1 + @rng.below(4) { drawn.change(edit outputs, edit @rng) }

  steps = [0, 3, plenty, plenty, plenty][@rng.below(5)]
  options = "--keep old --steps {steps} --slots"
  now = Run { outputs, text: @run(outputs, "{options} 400").stdout, reserved: @reserved }
  used =
    check_rules(now.text, outputs, 400, @reserved).map((slot, _) => slot + 1).max() else @reserved
  kept = @check_kept(now)
  @check_rebuilds(now)
  @check_summary(now, kept, used, steps)
  if used > @reserved and steps == plenty { @check_shortage(outputs, used) }

  // Neither the order of the declarations nor a tighter grid moves anything.
  expect maps_in(@run(outputs, "{options} {used}").stdout) == maps_in(now.text)

  // With no more changes, the next run has nothing to do.
  @before = copy now
  again = @run(outputs, "{options} 400").stdout
  expect maps_in(again) == maps_in(now.text) and again.contains("\n{nothing_to_rebuild}\n")
}

fn Checker.begin(edit self) {
  outputs = draw_outputs(edit @rng, 1 + @rng.below(9), 3)
  @before = Run { outputs, text: @run(outputs, "--slots 400").stdout, reserved: @reserved }
}

fn Checker.new(seed: u64) -> Checker {
  Checker { rng: random.new(seed), before: Run { outputs: [], text: "" } }
}

test "all that a run with --keep prints is true, after any changes" (seed: u64) with scenarios {
  set_time_limit(120s)
  with_tool(() => {
    var checker = Checker.new(seed)
    checker.begin()
    for _ in 0..3 { checker.check_next() }
  })
}

test "each reason to keep or move a value is drawn, and each kind of summary and advice"
    with scenarios {
  set_time_limit(240s)
  var checker = Checker.new(1)
  for _ in 0..150 {
    with_tool(() => {
      checker.begin()
      for _ in 0..8 { checker.check_next() }
    })
  }

  reasons = ["kept", "grown and kept", "changed", "breaks a rule", "duplicates", "no room"]
  unlisted = ["not rebuilt", "changed unseen"]
  kinds = reasons[..] + unlisted + ["fresh", "fewest", "split", "suggested", "no splits"]
  expect kinds.filter(kind => (checker.seen.get(kind) else 0) < 10) == []
}

test "it's all true as slots are reserved and given back, too" with scenarios {
  set_time_limit(240s)
  var checker = Checker.new(3)
  for _ in 0..150 {
    with_tool(() => {
      checker.begin()
      for _ in 0..8 {
        if checker.rng.below(2) == 0 { checker.reserved = checker.rng.below(5) }
        checker.check_next()
      }
    })
  }

  kinds = ["reserved", "kept", "no room", "fresh", "fewest", "split", "suggested", "no splits"]
  expect kinds.filter(kind => (checker.seen.get(kind) else 0) < 10) == []
}

// Pads each line and word, and changes the line endings, as an editor might.
fn edited(text: Str, edit rng: random.Rng) -> Text {
  (mark, ending) = (["", "\u{feff}"][rng.below(2)], ["\n", "\r\n", "\r"][rng.below(3)])
  (margin, space) = (["", "  ", "\t"][rng.below(3)], [" ", "   ", "\t"][rng.below(3)])
  mark + text.lines().map(line => "{margin}{line.replace(" ", space)}{margin}{ending}").join("")
}

test "no value goes into a slot that was reserved, unless a smaller --reserve is given" (seed: u64)
    with scenarios {
  set_time_limit(120s)
  with_tool(() => {
    var checker = Checker.new(seed)
    reserved = [0, 1, 2 + checker.rng.below(9), 1000 + checker.rng.below(2000)][seed % 4]
    checker.reserved = reserved
    var outputs = draw_outputs(edit checker.rng, 1 + checker.rng.below(9), 3)
    maps = checker.run(outputs, "--slots 4000").stdout

    // Without its first line, a byte-order mark comes right before the Reserved line.
    write_file("old", edited(maps.lines()[checker.rng.below(2)..].join("\n"), edit checker.rng))
    drawn.change(edit outputs, edit checker.rng)
    input = input_for(outputs, edit checker.rng)
    result = run_command("--keep old --slots 4000", input: input)
    if result.exit_code == 0 {
      _ = check_rules(result.stdout, outputs, 4000, reserved)
    } else {
      expect reserved > 0 and result.exit_code == 2 and result.stdout == ""

      // The message's advice works.
      advised = number_after(result.stderr, "Give --reserve ")
      text = run_command("--keep old --slots 4000 --reserve {advised}", input: input).stdout
      expect advised == reserved
      _ = check_rules(text, outputs, 4000, reserved)
    }
  })
}

// Changes a character, or drops or repeats a line. A change to one line is made to all that are
// like it, so that the consumers may still agree with the producer.
fn damaged(text: Str, edit rng: random.Rng) -> Text {
  lines = text.lines()
  line = lines[rng.below(lines.size)]
  if line.is_empty() { return Text(text[..rng.below(text.size)]) }

  at = rng.below(line.size)
  digits = List.filled_by(line.size, n => n).filter(n => line[n].is_digit())
  digit = rng.choice(digits) else at
  text.replace("{line}\n", match rng.below(6) {
    0 => ""
    1 => "{line}\n{line}\n"
    2 => "{line[..at]}{Char("019iwxyz[].+* "[rng.below(14)])}{line[at + rng.below(2)..]}\n"
    else => "{line[..digit]}{rng.below(12)}{line[digit + 1..]}\n"
  })
}

test "damaged maps are refused by name, or else every rule still holds" with scenarios {
  set_time_limit(240s)
  var checker = Checker.new(2), accepted = 0
  for _ in 0..1500 {
    with_tool(() => {
      checker.begin()
      checker.before.text = damaged(checker.before.text, edit checker.rng)
      var outputs = copy checker.before.outputs
      drawn.change(edit outputs, edit checker.rng)

      result = checker.run(outputs, "--keep old --slots 2000")
      if result.exit_code == 2 {
        expect result.stdout == "" and result.stderr.starts_with("slotpack: old:")
      } else {
        accepted += 1
        _ = check_rules(result.stdout, outputs, 2000)

        checker.reserved = 1 + accepted % 4
        beside = checker.run(outputs, "--keep old --slots 2000").stdout
        _ = check_rules(beside, outputs, 2000, checker.reserved)
        checker.reserved = 0
      }
    })
  }

  expect 300 <= accepted <= 1200
}
