// Runs each example in README.md, and compares what it prints with the page.
import server/scenarios { read_file, run_command, write_file }
import ./command { with_tool }

const page: [u8] = embed "../README.md"
const examples = embed "../examples/"

fn output_of(line: Str) -> Text {
  if line.strip_prefix("$ cat ") is some(path) {
    return read_file(path) else panic("there's no {path}")
  }

  result = run_command(line.strip_prefix("$ tmp/main ") else panic("`{line}` isn't understood"))
  result.stdout + result.stderr
}

test "every example runs as it's shown" with scenarios {
  text = page.utf8_lossy()
  blocks = text.split_text("```console\n").list()[1..].map(rest => rest.cut_text("```").0)
  expect blocks.size > 0 and blocks.size == text.count("\n$ ")

  with_tool(() => {
    for (name, bytes) in examples { write_file("examples/{name}", bytes) }
    for block in blocks {
      (line, some(shown)) = block.cut('\n') else panic("an example has a line")
      if shown.strip_suffix("...\n") is some(start) {
        expect output_of(line).starts_with(start)
      } else {
        expect output_of(line) == shown
      }
    }
  })
}
