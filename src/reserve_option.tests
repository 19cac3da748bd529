// Runs the real main with --reserve, on cases that are written out. Those that have earlier maps
// are in keep_and_reserve.tests.
import server/scenarios { CommandResult, run_command, write_file }
import ./command { run_with, with_tool }

test "the maps start after the reserved slot" with scenarios {
  stdout = """
    Used 3 of 16 slots, which is the fewest possible.
    Reserved 1 slot.

    producer p
      color  slot[1].xyzw  smooth
      id     slot[2].x     flat

    consumer c
      color  slot[1].xyzw  smooth
      id     slot[2].x     flat

    """
  with_tool(() => {
    expect run_with("--reserve 1", "color vec4; id uint") == CommandResult { stdout }
  })
}

test "reserving no slots changes nothing" with scenarios {
  stdout = """
    Used 2 of 16 slots, which is the fewest possible.

    producer p
      color  slot[0].xyzw  smooth
      id     slot[1].x     flat

    consumer c
      color  slot[0].xyzw  smooth
      id     slot[1].x     flat

    """
  with_tool(() => {
    expect run_with(each("--reserve 0", ""), "color vec4; id uint") == CommandResult { stdout }
  })
}

test "the Reserved line comes before the Removed, Merged and Split lines" with scenarios {
  stages = """
    producer skin
      out bones mat2x3[2]
      out tint vec3 split
      out uv vec2 noperspective
      out decal_uv vec2 noperspective
      out debug vec4
      same uv decal_uv
    consumer lit
      in bones mat2x3[2] indexed
      in tint vec3
      in uv vec2 noperspective
    consumer outline
      in decal_uv vec2 noperspective

    """
  stdout = """
    Used 7 of 16 slots, which is the fewest possible.
    Reserved 2 slots.
    Removed debug, which nobody reads.
    Merged decal_uv = uv.
    Split tint.

    producer skin
      bones[i][0]  slot[2+2*i].xyz  smooth
      bones[i][1]  slot[3+2*i].xyz  smooth
      decal_uv     slot[6].xy       noperspective
      tint.x       slot[2].w        smooth
      tint.y       slot[3].w        smooth
      tint.z       slot[4].w        smooth
      uv           slot[6].xy       noperspective

    consumer lit
      bones[i][0]  slot[2+2*i].xyz  smooth
      bones[i][1]  slot[3+2*i].xyz  smooth
      tint.x       slot[2].w        smooth
      tint.y       slot[3].w        smooth
      tint.z       slot[4].w        smooth
      uv           slot[6].xy       noperspective

    consumer outline
      decal_uv     slot[6].xy       noperspective

    """
  with_tool(() => {
    write_file("skin.pack", stages)
    expect run_command("--reserve 2 skin.pack") == CommandResult { stdout }
  })
}

const lights = "lights vec4[3] indexed; id uint"

test "the values may fill the rest of the grid" with scenarios {
  stdout = """
    Used 16 of 16 slots, which is the fewest possible.
    Reserved 12 slots.

    producer p
      id         slot[15].x       flat
      lights[i]  slot[12+i].xyzw  smooth

    consumer c
      id         slot[15].x       flat
      lights[i]  slot[12+i].xyzw  smooth

    """
  with_tool(() => {
    expect run_with("--reserve 12", lights) == CommandResult { stdout }
  })
}

test "a shortage counts the reserved slots in all, but not for each blending mode" with scenarios {
  stderr = """
    slotpack: the values need at least 17 slots, and the limit is 16.
    Reserved 13 slots.

    smooth needs at least 3 slots, because it has 12 parts:
      lights  vec4[3] indexed  12 parts  read by c

    flat needs at least 1 slot, because it has 1 part:
      id  uint  1 part  read by c

    Different blending modes can't share a slot.
    Splitting more values wouldn't be enough.

    """
  with_tool(() => {
    expect run_with("--reserve 13", lights) == CommandResult { exit_code: 1, stderr }
  })
}

test "a shortage suggests splits that fit beside the reserved slots" with scenarios {
  with_tool(() => {
    (options, outputs) = ("--reserve 5 --slots 8", "a vec3; b vec3; c vec3; d vec3")
    result = run_with(options, outputs)
    expect result.exit_code == 1 and result.stdout == ""
    expect result.stderr.ends_with("\nThey would fit with `split` on d.\n")
    expect run_with(options, "{outputs} split").stdout.starts_with("Used 8 of 8 slots, ")
  })
}

test "a search that runs out of steps counts the reserved slots too" with scenarios {
  with_tool(() => {
    awkward = "a mat3x2; b mat3x2; c mat2[3]"
    expect run_with("--reserve 2 --steps 0", awkward).stdout.starts_with(
      "Used 9 of 16 slots. The search ran out of steps before it could rule out 8.\nReserved 2 "
    )

    result = run_with("--reserve 10 --steps 0", awkward)
    expect result.exit_code == 3
      and result.stderr.starts_with(
        "slotpack: the search ran out of steps. It reached 17 slots, and the limit is 16.\nReserved 10 "
      )
  })
}

test "the whole grid may be reserved if no value is passed" with scenarios {
  stdout = """
    Used 4 of 4 slots, which is the fewest possible.
    Reserved 4 slots.
    Removed debug, which nobody reads.

    producer p

    consumer c

    """
  with_tool(() => {
    input = "producer p\n  out debug vec4\nconsumer c\n"
    expect run_command("--reserve 4 --slots 4", input: input) == CommandResult { stdout }
  })
}

test "anything but a whole number from 0 up to --slots is refused by name" with scenarios {
  with_tool(() => {
    number = each("17", "5 --slots 4", "-1", "1.5", "two", "", "99999999999999999999")
    result = run_with("--reserve {number}", "color vec4; id uint")
    expect result.exit_code == 2 and result.stdout == "" and result.stderr.contains("--reserve")
  })
}

test "the help describes it" with scenarios {
  with_tool(() => {
    expect run_command("--help").stdout.contains("  --reserve N  leave the first N ")
  })
}
