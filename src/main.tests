// These tests run the real main on a simulated machine.
import server/scenarios { CommandResult, run_command, start_command, write_file }
import ./command { above_the_maps, refusal, run_with, with_tool }
import ./helpers { all_read }

const skin: [u8] = embed "../examples/skin.pack"
const skin_maps: [u8] = embed "../examples/skin.out"

fn with_samples(scene: fn()) {
  files: List<(Str, [u8])> = [
    ("skin.pack", skin),
    ("vertex", "producer v\nout bones mat2x3[3]\nout tint vec2[2]\n"),
    ("pixel", "consumer p\nin bones mat2x3[3] indexed\n"),
    ("wrong", "consumer w\nin tint vec2\n"),
  ]
  with_tool(files, scene)
}

test "the example prints its maps, from a file or from standard input" with scenarios {
  with_samples(() => {
    expected = CommandResult { stdout: skin_maps.utf8_lossy() }
    expect run_command("skin.pack") == expected
    expect run_command("", input: skin.utf8_lossy()) == expected
  })
}

test "each stage can have a file of its own, in any order" with scenarios {
  with_samples(() => {
    lines = "  bones[i][0]  slot[0+2*i].xyz  smooth\n  bones[i][1]  slot[1+2*i].xyz  smooth\n"
    result = run_command("vertex pixel")
    expect result.stdout.ends_with("\nproducer v\n{lines}\nconsumer p\n{lines}")
    expect run_command("pixel vertex") == result
  })
}

test "a comment ends at a lone CR, so the inputs after it aren't lost" with scenarios {
  with_samples(() => {
    input = "producer v\nout a float\nconsumer p  # the pixel stage\rin a float\r"
    expect run_command("", input: input).stdout.ends_with("\nconsumer p\n  a  slot[0].x  smooth\n")
  })
}

test "each blending mode has its own slots, and flat whole numbers share with flat fractions"
    with scenarios {
  stdout = """
    Used 4 of 16 slots, which is the fewest possible.

    producer p
      a  slot[3].x     flat
      b  slot[3].y     flat
      c  slot[2].xy    noperspective
      d  slot[1].xyz   smooth-centroid
      e  slot[0].xyzw  smooth

    consumer c
      a  slot[3].x     flat
      b  slot[3].y     flat
      c  slot[2].xy    noperspective
      d  slot[1].xyz   smooth-centroid
      e  slot[0].xyzw  smooth

    """
  outputs = "a float flat; b int; c vec2 noperspective; d vec3 smooth-centroid; e vec4"
  with_tool(() => { expect run_with("", outputs) == CommandResult { stdout } })
}

test "a stage may read nothing" with scenarios {
  with_samples(() => {
    expect run_command("--slots 0", input: "producer v\nconsumer p").stdout
      == "Used 0 of 0 slots, which is the fewest possible.\n\nproducer v\n\nconsumer p\n"
  })
}

// These fit in six slots, but not at the first try.
fn awkward_input() -> Text { all_read("a mat3x2; b mat3x2; c mat2[3]").replace(";", "\n") }

test "a packing that may not be the tightest says so" with scenarios {
  with_samples(() => {
    input = awkward_input()
    expect run_command("--steps 0", input: input).stdout
      .starts_with("Used 7 of 16 slots. The search ran out of steps before it could rule out 6.\n")
    expect run_command("", input: input).stdout.starts_with("Used 6 of 16 slots, which is the")
  })
}

test "a split is in doubt if another blending mode may have a slot to spare" with scenarios {
  with_samples(() => {
    (awkward, flat) = ("a mat3x2; b mat3x2; c mat2[3]", "d mat3 flat; e vec3 flat split")
    expect above_the_maps(run_with("--steps 0", flat))
      == "Used 3 of 16 slots, which is the fewest possible.\nSplit e."

    // Ten slots would do with e whole.
    expect above_the_maps(run_with("", "{awkward}; {flat.replace(" split", "")}"))
      .starts_with("Used 10 ")
    expect above_the_maps(run_with("--steps 0", "{awkward}; {flat}")) == """
      Used 10 of 16 slots. The search ran out of steps before it could rule out 9.
      Split e.
      The search ran out of steps, so a larger --steps may split less.
      """
  })
}

test "bad input prints no maps" with scenarios {
  with_samples(() => {
    expect run_command("nothing") == refusal("nothing: no such file or folder")
    expect run_command("vertex") == refusal("there's no consumer")
    expect run_command("vertex wrong")
      == refusal("wrong:2: `tint vec2 smooth` doesn't match `tint vec2[2] smooth`, at vertex:3")
    expect run_command("", input: "producer p\nout tint vec3\nconsumer c\nin tint vec3 flat\n")
      == refusal("<stdin>:4: `tint vec3 flat` doesn't match `tint vec3 smooth`, at <stdin>:2")
    expect run_command("--slots -1 skin.pack").exit_code == 2
  })
}

test "a reader that goes away is told apart from a shortage" with scenarios {
  with_samples(() => {
    process = start_command("skin.pack")
    process.close_output()
    expect process.wait_for_exit(1m) == 4
  })
}

test "a split value has a line for each piece" with scenarios {
  with_samples(() => {
    input = "producer v\nout a mat3\nout b vec3 split\nconsumer p\nin a mat3\nconsumer q\nin b vec3"
    printed = run_command("", input: input).stdout
    expect printed.starts_with("Used 3 of 16 slots, which is the fewest possible.\nSplit b.\n")
    expect printed.ends_with("""
      consumer q
        b.x   slot[0].w    smooth
        b.y   slot[1].w    smooth
        b.z   slot[2].w    smooth

      """)
  })
}

test "a split array of matrices has a line for each column" with scenarios {
  stdout = """
    Used 3 of 16 slots, which is the fewest possible.
    Split m.

    producer p
      m[i][0]  slot[0+i].xy  smooth
      m[i][1]  slot[0+i].zw  smooth

    consumer c
      m[i][0]  slot[0+i].xy  smooth
      m[i][1]  slot[0+i].zw  smooth

    """
  with_tool(() => {
    expect run_with("", "m mat2[3] indexed split") == CommandResult { stdout }
  })
}

test "a shortage and an unfinished search have their own exit codes, and print no maps"
    with scenarios {
  with_samples(() => {
    short = run_command("--slots 7 skin.pack")
    expect short.exit_code == 1 and short.stdout == ""
    expect short.stderr.contains(
      "  decal_uv = uv  vec2              2 parts  read by lit, outline\n"
    )

    unfinished = run_command("--slots 6 --steps 0", input: awkward_input())
    expect unfinished.exit_code == 3 and unfinished.stdout == ""
    expect unfinished.stderr.ends_with("\nThey may still fit. Try a larger --steps.\n")
  })
}

// Runs it on a producer and two consumers, the first of which has this text.
fn run_with_lit(lit: Str) -> CommandResult {
  write_file("p.pack", "producer p\n  out a vec4\n  out b vec2\n")
  write_file("lit.pack", lit)
  write_file("shadow.pack", "consumer shadow\n  in b vec2\n")
  run_command("p.pack lit.pack shadow.pack")
}

test "a named file that declares no stage is refused" with scenarios {
  with_samples(() => {
    lit = each("", "\u{feff}", "\u{feff}# exported for the lit stage\n\n   \n")
    expect run_with_lit(lit) == refusal("lit.pack: this file declares no stage")
  })
}

test "a file may have its `consumer` line alone" with scenarios {
  with_samples(() => {
    stdout = """
      Used 1 of 16 slots, which is the fewest possible.
      Removed a, which nobody reads.

      producer p
        b  slot[0].xy  smooth

      consumer lit

      consumer shadow
        b  slot[0].xy  smooth

      """
    expect run_with_lit("consumer lit\n") == CommandResult { stdout }
  })
}

test "a file with no stage takes its turn among the mistakes in reading" with scenarios {
  with_samples(() => {
    write_file("empty", "")
    write_file("stray", "out x float\n")
    no_stage = refusal("empty: this file declares no stage")
    expect run_command("vertex empty stray") == no_stage
    expect run_command("vertex stray empty") == refusal("stray:1: `out` belongs under the producer")

    // These mistakes aren't found until all of the files have been read.
    expect run_command(each("empty", "vertex empty", "vertex wrong empty")) == no_stage

    // A file that can't be read at all comes before any mistake in the others.
    expect run_command("{each("empty", "stray")} nothing")
      == refusal("nothing: no such file or folder")
  })
}

test "standard input isn't a named file, whatever a file is called" with scenarios {
  with_samples(() => {
    expect run_command("", input: "") == refusal("there's no producer")
    write_file("<stdin>", "")
    expect run_command("vertex pixel <stdin>") == refusal("<stdin>: this file declares no stage")
  })
}

test "a comment with no line ending hides the next file's stage, unless the files are named"
    with scenarios {
  with_samples(() => {
    first = "producer p\nout a vec4\nout b vec4\nconsumer shadow\nin a vec4\n# end"
    second = "consumer lit\nin b vec4\n"
    write_file("first", first)
    write_file("second", second)
    (a, b) = ("  a  slot[0].xyzw  smooth\n", "  b  slot[1].xyzw  smooth\n")
    expect run_command("first second").stdout.ends_with("\nconsumer shadow\n{a}\nconsumer lit\n{b}")
    expect run_command("", input: first + second).stdout.ends_with("\nconsumer shadow\n{a}{b}")
  })
}

test "a byte-order mark is skipped where files were joined" with scenarios {
  with_samples(() => {
    input = "\u{feff}producer p\n  out a vec4\n  out b vec2\n"
      + "\u{feff}consumer lit\r\n  in a vec4\r\n"
      + "\u{feff}# café\u{a0}\u{200b}\nconsumer shadow\n  in b vec2\n"
    stdout = """
      Used 2 of 16 slots, which is the fewest possible.

      producer p
        a  slot[0].xyzw  smooth
        b  slot[1].xy    smooth

      consumer lit
        a  slot[0].xyzw  smooth

      consumer shadow
        b  slot[1].xy    smooth

      """
    expect run_command("", input: input) == CommandResult { stdout }
  })
}

fn outside_ascii(origin: Str, code: Str) -> CommandResult {
  refusal("{origin}: {code} isn't ASCII, so it can only be in a comment")
}

test "a character outside ASCII is refused by its code" with scenarios {
  with_samples(() => {
    expect run_command("", input: "producer p\n  out a\u{a0}vec4\nconsumer lit\n  in a vec4\n")
      == outside_ascii("<stdin>:2", "U+00A0")
    expect run_with_lit("consumer lit\n  inn a\u{200b} vec4é\n")
      == outside_ascii("lit.pack:2", "U+200B")
    expect run_with_lit("consumer \u{1f3ac}\n") == outside_ascii("lit.pack:1", "U+1F3AC")
  })
}

test "a byte-order mark is refused anywhere but at the very start of a line" with scenarios {
  with_samples(() => {
    input = "producer p\n  out a vec4\n  out b vec2\nconsumer \u{feff}lit\n  in a vec4\n"
    expect run_command("", input: input) == outside_ascii("<stdin>:4", "U+FEFF")

    line = each(" \u{feff}", "\u{feff}\u{feff}") + "consumer lit\n"
    expect run_with_lit(line) == outside_ascii("lit.pack:1", "U+FEFF")
    expect run_with_lit("\n{line}") == outside_ascii("lit.pack:2", "U+FEFF")
  })
}

test "bytes that aren't UTF-8 are refused, except in a comment" with scenarios {
  with_samples(() => {
    // These begin a character of three bytes, which mustn't swallow the `#` or the line's end.
    cut_off: List<u8> = [0xe2, 0x80]
    expect run_command("", input: concat(["producer p", cut_off, "# note\n"]))
      == outside_ascii("<stdin>:1", "U+FFFD")
    expect run_command("", input: concat(["producer p #", cut_off, "\nconsumer c\n"])).exit_code
      == 0
  })
}
