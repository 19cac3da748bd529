// slotpack [--slots N] [--reserve N] [--steps N] [--keep FILE] [FILE...]
//
// Reads the declarations of a producer and its consumers, and prints where each value goes.
import cli
import io
import system
import ./earlier { Earlier }
import ./explain
import ./link
import ./pack { Limits }
import ./pipeline { Source }
import ./report
import ./value { max_length }

// A shader picks a slot with the same kind of number as an element.
type SlotCount = Int where 0 <= it <= max_length

// Packs the values passed between drawing stages into four-part slots, and prints a map for each
// stage. With no FILE, it reads standard input.
data Options {
  files: List<cli.File>,
  slots: SlotCount = 16,    // how many slots there are
  reserve: SlotCount?,      // leave the first N of those slots to the renderer, or by default none
  steps: Size = 1_000_000,  // how many moves each search may take back
  keep: cli.File?,          // keep values where they lie in FILE, which an earlier run printed
} where (reserve else 0) <= slots, "--reserve can't be more than --slots"

Options is cli.Cli { files as "FILE", keep as "--keep FILE" }

table Exit    | code: u8 {
  packed      | 0
  shortage    | 1
  bad_input   | 2
  undecided   | 3
  output_lost | 4
}

fn main() -> u8 {
  options = cli.read<Options>("slotpack") catch e { return cli.report(e) }
  sources = read_sources(options.files) catch e { return complain(:bad_input, e.unquoted()) }
  stages = pipeline.parse(sources) catch e { return complain(:bad_input, e.text()) }
  interface = link.link(stages) catch e { return complain(:bad_input, e.text()) }

  var before = Earlier {}
  if options.keep is some(file) {
    maps = read_file(file) catch e { return complain(:bad_input, e.unquoted()) }
    before = earlier.parse(maps) catch e { return complain(:bad_input, e.text()) }
    if before.reserved > 0 and options.reserve is none {
      return complain(:bad_input, missing_reserve(maps.name, before.reserved))
    }
  }

  limits = Limits { slots: options.slots, steps: options.steps, reserved: options.reserve else 0 }
  packing = pack.pack(interface.varyings, limits, before) catch shortage {
    explanation = explain.explain(shortage, interface.varyings, stages.consumers, limits, before)
    io.print_error("slotpack: {explanation}")
    return if shortage.is_certain(limits) { Exit.shortage.code } else { Exit.undecided.code }
  }

  io.write_stdout(report.report(stages, interface, packing, limits, before)) catch e {
    return complain(:output_lost, "the maps are incomplete: {e.unquoted()}")
  }

  Exit.packed.code
}

// Only comments can hold anything but ASCII, so their encoding doesn't matter.
fn read_sources(files: [cli.File]) -> List<Source> {
  if files.is_empty() {
    return [Source { name: "<stdin>", text: io.read_stdin().utf8_lossy(), is_stdin: true }]
  }

  files.map(file => read_file(file))
}

fn read_file(file: cli.File) -> Source {
  Source { name: file.text(), text: io.reader(file.path()).read_all().utf8_lossy() }
}

fn missing_reserve(file: Str, reserved: Size) -> Text {
  "{file}: these maps reserved {reserved.with_noun("slot", "slots")}, but --reserve isn't given. "
    + "Give --reserve {reserved} to keep that, or --reserve 0 to reserve none."
}

fn complain(exit: Exit, message: Str) -> u8 {
  io.report(exit.code, "slotpack: {system.unquoted_line(message)}")
}
