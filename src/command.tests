// Helpers for the tests that run the real main, on a simulated machine.
import server/scenarios { CommandResult, run_command, write_file }
import ./helpers { all_read }
import ./main

// No search on a drawn pipeline runs out of this many steps.
pub const plenty = 1_000_000

// The scene can run the command, on a machine that starts with these files.
pub fn with_tool(files: [(Str, [u8])] = [], scene: fn()) {
  scenarios.run(main.main, autostart: false, files: files, scene)
}

// The outputs are separated by semicolons, and one consumer reads them all.
pub fn run_with(options: Str, outputs: Str) -> CommandResult {
  run_command(options, input: all_read(outputs).replace(";", "\n"))
}

// The declarations are separated by semicolons, to keep the tests short.
pub fn run_keeping(maps: Str, stages: Str, options: Str = "") -> CommandResult {
  write_file("old.maps", maps)
  write_file("stages.pack", stages.replace(";", "\n"))
  run_command("--keep old.maps {options} stages.pack")
}

pub fn refusal(message: Str) -> CommandResult {
  CommandResult { exit_code: 2, stderr: "slotpack: {message}\n" }
}

pub fn above_the_maps(result: CommandResult) -> Text { Text(result.stdout.cut_text("\n\n").0) }
