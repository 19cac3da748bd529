// Runs the real main with --keep where slots are or were reserved, on cases that are written out.
import server/scenarios { CommandResult, write_file }
import ./command { run_keeping, run_with, with_tool }
import ./helpers { all_read }

test "a value in a slot that's now reserved moves, and the others stay" with scenarios {
  maps = """
    Used 5 of 16 slots, which is the fewest with the kept places.
    Reserved 1 slot.

    producer skin
      color  slot[1].xyzw  smooth
      pos    slot[4].xyzw  smooth

    consumer lit
      color  slot[1].xyzw  smooth

    consumer shadow
      pos    slot[4].xyzw  smooth

    """
  stages = "producer skin; out color vec4; out pos vec4; out debug vec4; "
    + "consumer lit; in color vec4; consumer shadow; in pos vec4"
  stdout = """
    Used 5 of 16 slots, which is the fewest with the kept places.
    A fresh packing would use 4.
    Reserved 2 slots.
    Removed debug, which nobody reads.
    Moved color.
    Rebuild skin, lit.

    producer skin
      color  slot[2].xyzw  smooth
      pos    slot[4].xyzw  smooth

    consumer lit
      color  slot[2].xyzw  smooth

    consumer shadow
      pos    slot[4].xyzw  smooth

    """
  with_tool(() => {
    expect run_keeping(maps, stages, "--reserve 2") == CommandResult { stdout }
    expect run_keeping(maps, stages, "--reserve {each(1, 0)}").stdout.ends_with(
      "\nNo stage needs rebuilding, unless its own declarations changed.\n\n"
        + maps.split_text("\n\n").list()[1..].join("\n\n")
    )
  })
}

test "a value that's only partly in a reserved slot moves as a whole" with scenarios {
  maps = """
    producer p
      m[0]  slot[0].xyzw  smooth
      m[1]  slot[1].xyzw  smooth
      pos   slot[2].xyzw  smooth

    consumer lit
      m[0]  slot[0].xyzw  smooth
      m[1]  slot[1].xyzw  smooth

    consumer shadow
      pos   slot[2].xyzw  smooth

    """
  stages = "producer p; out m mat2x4; out pos vec4; "
    + "consumer lit; in m mat2x4; consumer shadow; in pos vec4"
  stdout = """
    Used 5 of 16 slots, which is the fewest with the kept places.
    A fresh packing would use 4.
    Reserved 1 slot.
    Moved m.
    Rebuild p, lit.

    producer p
      m[0]  slot[3].xyzw  smooth
      m[1]  slot[4].xyzw  smooth
      pos   slot[2].xyzw  smooth

    consumer lit
      m[0]  slot[3].xyzw  smooth
      m[1]  slot[4].xyzw  smooth

    consumer shadow
      pos   slot[2].xyzw  smooth

    """
  with_tool(() => {
    expect run_keeping(maps, stages, "--reserve 1") == CommandResult { stdout }
  })
}

test "maps with the old line about rebuilding can still be kept" with scenarios {
  maps = """
    Used 3 of 16 slots, which is the fewest with the kept places.
    Reserved 2 slots.
    No stage needs rebuilding.

    producer p
      a  slot[2].xyzw  smooth

    consumer c
      a  slot[2].xyzw  smooth

    """
  stdout = maps.replace("rebuilding.", "rebuilding, unless its own declarations changed.")
  with_tool(() => {
    expect run_keeping(maps, "producer p; out a vec4; consumer c; in a vec4", "--reserve 2")
      == CommandResult { stdout }
  })
}

const a_maps = "producer p\n  a  slot[2].xyzw  smooth\n\nconsumer c\n  a  slot[2].xyzw  smooth\n"

const reserving_two =
  "Used 3 of 16 slots, which is the fewest possible.\nReserved 2 slots.\n\n{a_maps}"

test "maps that reserved slots are only kept if --reserve is given" with scenarios {
  stderr = "slotpack: old.maps: these maps reserved 2 slots, but --reserve isn't given. "
    + "Give --reserve 2 to keep that, or --reserve 0 to reserve none.\n"
  with_tool(() => {
    expect run_keeping(reserving_two, all_read("a vec4; b vec4"))
      == CommandResult { exit_code: 2, stderr }
  })
}

test "padding, line endings and a byte-order mark don't hide the Reserved line" with scenarios {
  with_tool(() => {
    maps = "\u{feff}  Reserved 1 slot.  \n\n{a_maps.replace("[2]", "[1]")}".replace("\n", "\r\n")
    result = run_keeping(maps, all_read("a vec4"))
    expect result.exit_code == 2 and result.stdout == ""
    expect result.stderr.starts_with(
      "slotpack: old.maps: these maps reserved 1 slot, but --reserve"
    )
  })
}

test "--reserve 0 gives the reserved slots back" with scenarios {
  stdout = """
    Used 3 of 16 slots, which is the fewest with the kept places.
    A fresh packing would use 2.
    Rebuild p, c.

    producer p
      a  slot[2].xyzw  smooth
      b  slot[0].xyzw  smooth

    consumer c
      a  slot[2].xyzw  smooth
      b  slot[0].xyzw  smooth

    """
  with_tool(() => {
    expect run_keeping(reserving_two, all_read("a vec4; b vec4"), "--reserve 0")
      == CommandResult { stdout }
  })
}

test "a missing --reserve comes after the other mistakes, and before a shortage" with scenarios {
  with_tool(() => {
    write_file("old.maps", reserving_two)
    expect run_with("--keep old.maps", "a vec5").stderr.starts_with("slotpack: <stdin>:2: ")
    expect run_keeping("{reserving_two}  b slot[3].x smooth\n", all_read("a vec4")).stderr
      == "slotpack: old.maps:9: `b` isn't in the producer's map\n"
    expect run_keeping(reserving_two, all_read("a vec4"), "--slots 0").exit_code == 2
  })
}
