// Runs the real main with --keep, on cases that are written out. Those that have reserved slots
// are in keep_and_reserve.tests.
import server/scenarios { CommandResult, run_command }
import ./command { above_the_maps, refusal, run_keeping, with_tool }
import ./helpers { all_read }

test "a new value goes beside the kept ones, and only its stages are rebuilt" with scenarios {
  maps = """
    Used 2 of 16 slots, which is the fewest possible.

    producer skin
      normal  slot[0].xyz  smooth
      st      slot[1].xy   smooth
      uv      slot[1].zw   smooth

    consumer lit
      normal  slot[0].xyz  smooth
      uv      slot[1].zw   smooth

    consumer shadow
      st      slot[1].xy   smooth
      uv      slot[1].zw   smooth

    """
  stages = "producer skin; out normal vec3; out st vec2; out uv vec2; out fog float; "
    + "consumer lit; in normal vec3; in uv vec2; in fog float; consumer shadow; in st vec2; in uv vec2"
  stdout = """
    Used 2 of 16 slots, which is the fewest with the kept places.
    Rebuild skin, lit.

    producer skin
      fog     slot[0].w    smooth
      normal  slot[0].xyz  smooth
      st      slot[1].xy   smooth
      uv      slot[1].zw   smooth

    consumer lit
      fog     slot[0].w    smooth
      normal  slot[0].xyz  smooth
      uv      slot[1].zw   smooth

    consumer shadow
      st      slot[1].xy   smooth
      uv      slot[1].zw   smooth

    """
  with_tool(() => { expect run_keeping(maps, stages) == CommandResult { stdout } })
}

test "a slot that's given up goes to any blending mode, and a lost stage is dropped"
    with scenarios {
  maps = """
    Used 2 of 16 slots, which is the fewest possible.

    producer skin
      color  slot[0].xyzw  smooth
      pos    slot[1].xyzw  smooth

    consumer toon
      color  slot[0].xyzw  smooth

    consumer shadow
      pos    slot[1].xyzw  smooth

    """
  stages = "producer skin; out color vec4; out pos vec4; out id uvec4; "
    + "consumer shadow; in pos vec4; consumer pick; in id uvec4"
  stdout = """
    Used 2 of 16 slots, which is the fewest with the kept places.
    Removed color, which nobody reads.
    Dropped toon.
    Rebuild skin, pick.

    producer skin
      id   slot[0].xyzw  flat
      pos  slot[1].xyzw  smooth

    consumer shadow
      pos  slot[1].xyzw  smooth

    consumer pick
      id   slot[0].xyzw  flat

    """
  with_tool(() => { expect run_keeping(maps, stages) == CommandResult { stdout } })
}

test "a split value stays split, even if a fresh packing would be tighter" with scenarios {
  maps = """
    Used 3 of 16 slots, which is the fewest with the kept places.
    A fresh packing would use 2.
    Split uv.
    Rebuild skin, lit.

    producer skin
      basis[0]  slot[1].xyz  smooth
      basis[1]  slot[2].xyz  smooth
      uv.x      slot[1].w    smooth
      uv.y      slot[2].w    smooth

    consumer lit
      basis[0]  slot[1].xyz  smooth
      basis[1]  slot[2].xyz  smooth
      uv.x      slot[1].w    smooth
      uv.y      slot[2].w    smooth

    """
  stages = "producer skin; out basis mat2x3; out uv vec2 split; "
    + "consumer lit; in basis mat2x3; in uv vec2"
  stdout = """
    Used 3 of 16 slots, which is the fewest with the kept places.
    A fresh packing would use 2.
    Split uv.
    No stage needs rebuilding, unless its own declarations changed.

    producer skin
      basis[0]  slot[1].xyz  smooth
      basis[1]  slot[2].xyz  smooth
      uv.x      slot[1].w    smooth
      uv.y      slot[2].w    smooth

    consumer lit
      basis[0]  slot[1].xyz  smooth
      basis[1]  slot[2].xyz  smooth
      uv.x      slot[1].w    smooth
      uv.y      slot[2].w    smooth

    """
  with_tool(() => {
    expect run_keeping(maps.replace("\n", "\r\n"), stages) == CommandResult { stdout }
  })
}

test "an array that's now indexed moves if its elements lie apart" with scenarios {
  maps = """
    Used 3 of 16 slots, which is the fewest with the kept places.
    Rebuild skin, lit.

    producer skin
      eye     slot[0].xyz  smooth
      normal  slot[1].xyz  smooth
      pos     slot[2].yzw  smooth
      w[0]    slot[0].w    smooth
      w[1]    slot[2].x    smooth

    consumer lit
      eye     slot[0].xyz  smooth
      normal  slot[1].xyz  smooth
      w[0]    slot[0].w    smooth
      w[1]    slot[2].x    smooth

    consumer shadow
      pos     slot[2].yzw  smooth

    """
  stages = "producer skin; out eye vec3; out normal vec3; out pos vec3; out w float[2]; "
    + "consumer lit; in eye vec3; in normal vec3; in w float[2]; consumer shadow; in pos vec3; consumer fur; in w float[2] indexed"
  stdout = """
    Used 3 of 16 slots, which is the fewest with the kept places.
    Moved w.
    Rebuild skin, lit, fur.

    producer skin
      eye     slot[0].xyz  smooth
      normal  slot[1].xyz  smooth
      pos     slot[2].yzw  smooth
      w[i]    slot[0+i].w  smooth

    consumer lit
      eye     slot[0].xyz  smooth
      normal  slot[1].xyz  smooth
      w[i]    slot[0+i].w  smooth

    consumer shadow
      pos     slot[2].yzw  smooth

    consumer fur
      w[i]    slot[0+i].w  smooth

    """
  with_tool(() => { expect run_keeping(maps, stages) == CommandResult { stdout } })
}

test "an array that's no longer indexed stays, with a line for each element" with scenarios {
  maps = """
    producer p
      a[i]  slot[1+i].zw  smooth

    consumer c
      a[i]  slot[1+i].zw  smooth

    """
  stages = all_read("a vec2[2]")
  stdout = """
    Used 3 of 16 slots, which is the fewest with the kept places.
    A fresh packing would use 1.
    No stage needs rebuilding, unless its own declarations changed.

    producer p
      a[0]  slot[1].zw  smooth
      a[1]  slot[2].zw  smooth

    consumer c
      a[0]  slot[1].zw  smooth
      a[1]  slot[2].zw  smooth

    """
  with_tool(() => { expect run_keeping(maps, stages) == CommandResult { stdout } })
}

test "when duplicates change, each name stays if it still can" with scenarios {
  maps = """
    Used 1 of 16 slots, which is the fewest possible.
    Merged a = b.

    producer skin
      a  slot[0].xy  smooth
      b  slot[0].xy  smooth
      c  slot[0].zw  smooth

    consumer lit
      a  slot[0].xy  smooth

    consumer decal
      b  slot[0].xy  smooth

    consumer shadow
      c  slot[0].zw  smooth

    """
  stages = "producer skin; out a vec2; out b vec2; out c vec2; same b c; "
    + "consumer lit; in a vec2; consumer decal; in b vec2; consumer shadow; in c vec2"
  stdout = """
    Used 1 of 16 slots, which is the fewest with the kept places.
    Merged b = c.
    Moved b.
    Rebuild skin, decal.

    producer skin
      a  slot[0].xy  smooth
      b  slot[0].zw  smooth
      c  slot[0].zw  smooth

    consumer lit
      a  slot[0].xy  smooth

    consumer decal
      b  slot[0].zw  smooth

    consumer shadow
      c  slot[0].zw  smooth

    """
  with_tool(() => { expect run_keeping(maps, stages) == CommandResult { stdout } })
}

test "an indexed array that has outgrown its place moves, and pushes out nothing" with scenarios {
  maps = """
    Used 3 of 16 slots, which is the fewest possible.

    producer skin
      lights[i]  slot[0+i].xyzw  smooth
      pos        slot[2].xyzw    smooth

    consumer lit
      lights[i]  slot[0+i].xyzw  smooth

    consumer shadow
      pos        slot[2].xyzw    smooth

    """
  stages = "producer skin; out lights vec4[3]; out pos vec4; "
    + "consumer lit; in lights vec4[3] indexed; consumer shadow; in pos vec4"
  stdout = """
    Used 6 of 16 slots, which is the fewest with the kept places.
    A fresh packing would use 4.
    Moved lights.
    Rebuild skin, lit.

    producer skin
      lights[i]  slot[3+i].xyzw  smooth
      pos        slot[2].xyzw    smooth

    consumer lit
      lights[i]  slot[3+i].xyzw  smooth

    consumer shadow
      pos        slot[2].xyzw    smooth

    """
  with_tool(() => { expect run_keeping(maps, stages) == CommandResult { stdout } })
}

test "a shortage says if the values would fit without --keep" with scenarios {
  maps = """
    Used 2 of 16 slots, which is the fewest possible.

    producer skin
      a  slot[0].xy  smooth
      b  slot[0].zw  smooth
      c  slot[1].xy  smooth
      d  slot[1].zw  smooth

    consumer lit
      a  slot[0].xy  smooth
      b  slot[0].zw  smooth
      c  slot[1].xy  smooth
      d  slot[1].zw  smooth

    """
  stages = "producer skin; out a vec2; out c vec2; out tint vec4; "
    + "consumer lit; in a vec2; in c vec2; in tint vec4"
  with_tool(() => {
    slots = each(1, 2)
    result = run_keeping(maps, stages, "--slots {slots}")
    expect result.exit_code == 1 and result.stdout == ""
    expect result.stderr.ends_with("\nThey would fit without --keep.\n") == (slots == 2)
  })
}

test "a shortage doesn't suggest a split that would bring a value back past the grid"
    with scenarios {
  maps = """
    producer p
      a    slot[0].xyz  smooth
      b    slot[1].xyz  smooth
      c.x  slot[8].x    smooth
      c.y  slot[9].x    smooth

    consumer c
      a    slot[0].xyz  smooth
      b    slot[1].xyz  smooth
      c.x  slot[8].x    smooth
      c.y  slot[9].x    smooth

    """
  with_tool(() => {
    result = run_keeping(maps, all_read("a vec3; b vec3; c vec2; d vec4"), "--slots 3")
    expect result.exit_code == 1 and result.stdout == ""
    expect result.stderr.ends_with("\nThey would fit with `split` on d.\n")
  })
}

const one_value = "producer skin; out pos vec4; consumer lit; in pos vec4"

test "bad earlier maps are refused, but only after the declarations' mistakes" with scenarios {
  with_tool(() => {
    expect run_keeping("", one_value) == refusal("old.maps: there's no producer's map")
    expect run_keeping("Used 1.\r\rproducer skin\r  pos\r", one_value)
      == refusal("old.maps:4: no run would print this line in a map")
    expect run_command("--keep nothing stages.pack") == refusal("nothing: no such file or folder")

    unlinked = refusal("stages.pack:3: `skin` has no output named `pos`")
    expect run_keeping("", "producer skin; consumer lit; in pos vec4") == unlinked
    expect run_command("--keep nothing stages.pack") == unlinked
  })
}

test "a stage is new if it has another name or another role" with scenarios {
  with_tool(() => {
    first_line = "Used 1 of 16 slots, which is the fewest with the kept places."
    pos = "pos slot[0].xyzw smooth"
    expect above_the_maps(run_keeping("producer lit\n{pos}\nconsumer skin\n{pos}", one_value))
      == "{first_line}\nRebuild skin, lit."
    expect above_the_maps(
      run_keeping("producer z\n{pos}\nconsumer lit\n{pos}\nconsumer a", one_value)
    ) == "{first_line}\nDropped a.\nDropped z.\nRebuild skin."
    expect above_the_maps(run_keeping("producer skin\nconsumer lit", one_value))
      == "{first_line}\nRebuild skin, lit."
  })
}

test "a value that has changed is listed as moved, even if it lands in the same parts"
    with scenarios {
  with_tool(() => {
    pos = "pos slot[0].xyzw flat"
    expect above_the_maps(run_keeping("producer skin\n{pos}\nconsumer lit\n{pos}", one_value))
      .ends_with("\nMoved pos.\nRebuild skin, lit.")
  })
}

test "an indexed array that grows past the last slot is a shortage, and doesn't move"
    with scenarios {
  with_tool(() => {
    lights = "lights[i] slot[2+i].xyzw smooth"
    stages = "producer skin; out lights vec4[3]; consumer lit; in lights vec4[3] indexed"
    result = run_keeping("producer skin\n{lights}\nconsumer lit\n{lights}", stages, "--slots 4")
    expect result.exit_code == 1 and result.stdout == ""
    expect result.stderr.contains("at least 5 slots, because lights reaches slot[4].\n")
  })
}

test "a change that the maps don't show isn't said to need no rebuilding" with scenarios {
  maps = """
    producer p
      w[i]  slot[0+i].xyzw  smooth

    consumer c
      w[i]  slot[0+i].xyzw  smooth

    """
  stages = "producer p; out w vec4[4] indexed; consumer c; in w vec4[4]"
  stdout = """
    Used 4 of 16 slots, which is the fewest with the kept places.
    No stage needs rebuilding, unless its own declarations changed.

    {maps}
    """
  with_tool(() => {
    expect run_keeping("Used 2 of 16 slots, which is the fewest possible.\n\n{maps}", stages)
      == CommandResult { stdout }
  })
}

test "earlier maps may have a value that no consumer reads, and it's kept" with scenarios {
  with_tool(() => {
    maps = "producer skin\npos slot[1].xyzw smooth\nconsumer shadow"
    expect above_the_maps(run_keeping(maps, "{one_value}; consumer shadow")) == """
      Used 2 of 16 slots, which is the fewest with the kept places.
      A fresh packing would use 1.
      Rebuild lit.
      """
  })
}

test "an array that has grown stays if it has only grown into a place that's given up"
    with scenarios {
  before = """
      b[i]    slot[0+i].xyz  smooth
      d[i]    slot[4+i].zw   smooth
      f       slot[6].zw     smooth
      g[i].x  slot[0+i].w    smooth
      g[i].y  slot[3+i].x    smooth
      g[i].z  slot[3+i].y    smooth

    """
  maps = "Used 7 of 16 slots, which is the fewest possible.\nSplit g.\n\n"
    + "producer p\n{before}\nconsumer c\n{before}"
  stages = "producer p; out b vec3[4] indexed; out d vec2[3] indexed; out f vec2; "
    + "out g vec3[5] indexed split; consumer c; in b vec3[4]; in d vec2[3]; in f vec2; in g vec3[5]"
  after = """
      b[i]    slot[8+i].xyz  smooth
      d[i]    slot[0+i].xy   smooth
      f       slot[6].zw     smooth
      g[i].x  slot[0+i].w    smooth
      g[i].y  slot[3+i].x    smooth
      g[i].z  slot[3+i].y    smooth

    """
  stdout = """
    Used 12 of 16 slots, which is the fewest with the kept places.
    A fresh packing would use 9.
    Split g.
    Moved b.
    Moved d.
    Rebuild p, c.

    producer p
    {after}
    consumer c
    {after}
    """
  with_tool(() => { expect run_keeping(maps, stages) == CommandResult { stdout } })
}

test "of two arrays in a ring, the one that starts at the later slot stays" with scenarios {
  maps = """
    producer p
      a[i].x  slot[0+i].x  smooth
      a[i].y  slot[1+i].y  smooth
      b[i].x  slot[1+i].x  smooth
      b[i].y  slot[0+i].y  smooth

    consumer c
      a[i].x  slot[0+i].x  smooth
      a[i].y  slot[1+i].y  smooth
      b[i].x  slot[1+i].x  smooth
      b[i].y  slot[0+i].y  smooth

    """
  stages = all_read("a vec2[2] indexed split; b vec2[2] indexed split")
  stdout = """
    Used 3 of 16 slots, which is the fewest with the kept places.
    A fresh packing would use 2.
    Split b.
    Moved a.
    Rebuild p, c.

    producer p
      a[i]    slot[0+i].zw  smooth
      b[i].x  slot[1+i].x   smooth
      b[i].y  slot[0+i].y   smooth

    consumer c
      a[i]    slot[0+i].zw  smooth
      b[i].x  slot[1+i].x   smooth
      b[i].y  slot[0+i].y   smooth

    """
  with_tool(() => { expect run_keeping(maps, stages) == CommandResult { stdout } })
}

// Packs some awkward values around k, and checks what's above the maps and the lines of each.
fn expect_around_k(options: Str, above: Str, lines: Str) {
  elements = List.filled_by(13, i => "  u[{i}] slot[{i}].xyzw smooth\n").join("")
  before = "  k slot[13].z smooth\n{elements}  v slot[13].xy smooth\n"
  maps = "Used 14 of 16 slots, which is the fewest possible.\n\nproducer p\n{before}\nconsumer c\n{before}"
  outputs = "a vec2[8] indexed; b vec3 flat; c vec2 noperspective; d vec4; e vec3 flat; "
    + "f vec2 split; g vec2[5] indexed; h vec4[6] indexed split; j vec3 split; k float; "
    + "l float[7] indexed; m vec4 flat; n vec3 noperspective"
  expect run_keeping(maps, all_read(outputs), "--slots 32 {options}")
    == CommandResult { stdout: "{above}\n\nproducer p\n{lines}\nconsumer c\n{lines}" }
}

test "a split that may be needless says that the steps ran out" with scenarios {
  above = """
    Used 23 of 32 slots, which is the fewest with the kept places.
    Split f.
    Split h.
    The search ran out of steps, so a larger --steps may split less.
    Rebuild p, c.
    """
  lines = """
      a[i]    slot[3+i].xy   smooth
      b       slot[1].xyz    flat
      c       slot[20].xy    noperspective
      d       slot[21].xyzw  smooth
      e       slot[19].xyz   flat
      f.x     slot[10].z     smooth
      f.y     slot[11].z     smooth
      g[i]    slot[14+i].zw  smooth
      h[i].x  slot[2+i].w    smooth
      h[i].y  slot[8+i].w    smooth
      h[i].z  slot[11+i].x   smooth
      h[i].w  slot[11+i].y   smooth
      j       slot[2].xyz    smooth
      k       slot[13].z     smooth
      l[i]    slot[3+i].z    smooth
      m       slot[22].xyzw  flat
      n       slot[0].xyz    noperspective

    """
  with_tool(() => expect_around_k("", above, lines))
}

test "with more steps, that split and that line are gone" with scenarios {
  set_time_limit(120s)
  above = """
    Used 23 of 32 slots, which is the fewest with the kept places.
    Split h.
    Rebuild p, c.
    """
  lines = """
      a[i]    slot[3+i].xy   smooth
      b       slot[1].xyz    flat
      c       slot[20].xy    noperspective
      d       slot[21].xyzw  smooth
      e       slot[19].xyz   flat
      f       slot[11].xy    smooth
      g[i]    slot[14+i].zw  smooth
      h[i].x  slot[2+i].w    smooth
      h[i].y  slot[8+i].w    smooth
      h[i].z  slot[12+i].x   smooth
      h[i].w  slot[12+i].y   smooth
      j       slot[2].xyz    smooth
      k       slot[13].z     smooth
      l[i]    slot[3+i].z    smooth
      m       slot[22].xyzw  flat
      n       slot[0].xyz    noperspective

    """
  with_tool(() => expect_around_k("--steps 10000000", above, lines))
}
