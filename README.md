# slotpack

Packs the values that one drawing stage passes to the next into a few four-part slots. Given a
producer and its consumers, it removes the values that nobody reads, merges declared duplicates and
packs the rest by bounded search. It prints a matching map for every stage, or explains the shortage.

    stet build
    tmp/main examples/skin.pack              # prints examples/skin.out
    tmp/main --slots 7 examples/skin.pack    # explains a shortage

It reads any number of files, so each stage can have its own, or else standard input. A named file
that declares no stage is refused, so a consumer that reads nothing still needs its `consumer` line.
Standard input is one text, so an empty file that was joined into it can't be seen, and the values
that only its stage reads would be removed. Nor can a missing line ending be seen. If one file ends in
`# end` with no line ending, the next one's `consumer lit` becomes part of that comment. Then lit gets
no map, its inputs go to the consumer before it, and the exit code is still 0. **Naming the files is
safer.**

`--slots N` is the size of the grid (16 by default). `--steps N` is how many moves a search may take
back (a million by default), and each blending mode gets up to three searches. Finding splits to
suggest takes further searches. `--reserve N` leaves the first N slots to the renderer (none by
default). `--keep FILE` keeps values where an earlier run put them.

| Exit code | Meaning |
|-|-|
| 0 | The maps are on standard output. |
| 1 | The values can't fit. Standard error says why, and which splits would help. |
| 2 | There's a mistake in the input, the earlier maps or the options. |
| 3 | The search ran out of steps, and the values may or may not fit. |
| 4 | The maps couldn't be written. |

## Declaring the stages

    producer skin
      out bones     mat2x3[2]
      out tint      vec3        split
      out uv        vec2        noperspective
      out decal_uv  vec2        noperspective
      out debug     vec4        # nobody reads this
      same uv decal_uv

    consumer lit
      in bones      mat2x3[2]   indexed
      in tint       vec3
      in uv         vec2        noperspective

    consumer outline
      in decal_uv   vec2        noperspective

A value has a name and a type, and then any of the words below. An input has to have the name, type
and blending mode of an output. `same` lists outputs that always hold the same data. `#` begins a
comment, which ends with its line, at LF, CR LF or CR.

A comment may hold anything, and a byte-order mark at the start of a line is skipped. Any other
character outside ASCII is refused, before any other mistake on its line. The message gives the first
one's code, such as `U+00A0` for a no-break space, or `U+FFFD` for bytes that aren't UTF-8.

- **Types** are GLSL's: `float`, `int`, `uint`, `vec2` to `vec4`, `ivec2` to `ivec4`, `uvec2` to
  `uvec4`, `mat2` to `mat4`, `matCxR` with C columns of R rows, and arrays such as `vec3[8]`.
- **A blending mode** is `smooth`, `noperspective`, one of those with `-centroid` or `-sample`, or
  `flat`. The default is `smooth`, except for whole numbers, which are always `flat`.
- **`indexed`** says that this stage indexes the array at run time. Its elements then lie back to
  back, in the same parts of each slot, for every stage. Each element of any other array goes wherever
  there's room, and that isn't a split. Only an array can be `indexed`.
- **`split`**, on an output, permits cutting up its vectors and matrices, which is done only to save
  a slot, unless the run says that the steps ran out. Otherwise a vector lies in neighboring parts of
  one slot, and a matrix's columns lie in the same parts of consecutive slots. Larger values are kept
  whole first, and then earlier names. Each element of an array that isn't indexed counts as a value
  here, so two values may be split where more elements of one would do.

**Flat whole numbers and flat fractions may share a slot,** so a stage may have to cast the bits.

**Don't give `split` to a matrix whose columns are picked at run time.** A stage can't declare that it
does so, and a shortage may suggest splitting such a matrix, which would be wrong.

## Reading the maps

That input gives these. A slot's parts are x, y, z and w, and `i` stands for any element.

    Used 5 of 16 slots, which is the fewest possible.
    Removed debug, which nobody reads.
    Merged decal_uv = uv.
    Split tint.

    producer skin
      bones[i][0]  slot[0+2*i].xyz  smooth
      bones[i][1]  slot[1+2*i].xyz  smooth
      decal_uv     slot[4].xy       noperspective
      tint.x       slot[0].w        smooth
      tint.y       slot[1].w        smooth
      tint.z       slot[2].w        smooth
      uv           slot[4].xy       noperspective

    consumer lit
      bones[i][0]  slot[0+2*i].xyz  smooth
      bones[i][1]  slot[1+2*i].xyz  smooth
      tint.x       slot[0].w        smooth
      tint.y       slot[1].w        smooth
      tint.z       slot[2].w        smooth
      uv           slot[4].xy       noperspective

    consumer outline
      decal_uv     slot[4].xy       noperspective

If the steps ran out before it could tell that each new split is needed, this line follows the
`Split` lines. A run with `--keep` would keep those splits, so try more steps first.

    The search ran out of steps, so a larger --steps may split less.

The values take as few slots as the search can find, even if there are more, so `--slots` decides only
whether they fit. A place depends on all of the stages and on `--steps`. So run it once over the whole
set, and build each stage from that run's maps. After a change, either rebuild them all or use `--keep`.

## Leaving the first slots to the renderer

`--reserve N` sets aside the first N slots, all four parts of each, for values that no stage declares.
The packing is the same, but starts at slot[N]. N is a whole number from 0 up to `--slots`. For the
stages above:

    tmp/main --reserve 2 stages.pack

    Used 7 of 16 slots, which is the fewest possible.
    Reserved 2 slots.
    Removed debug, which nobody reads.
    Merged decal_uv = uv.
    Split tint.

    producer skin
      bones[i][0]  slot[2+2*i].xyz  smooth
      ...

`--slots` is still the whole grid, and every count of the slots that are used or needed in all
includes the reserved ones. A shortage has the `Reserved` line too. It gives what each blending mode
needs without those slots, and suggests splits that fit beside them.

## Keeping the places of an earlier run

Give `--keep` what an earlier run printed, with or without `--keep`. Say that the maps above are in
old.maps, and that skin now has `out ink vec4`, which outline reads. A fresh packing would move every
value, but this moves none:

    tmp/main --keep old.maps stages.pack > new.maps

    Used 6 of 16 slots, which is the fewest with the kept places.
    Removed debug, which nobody reads.
    Merged decal_uv = uv.
    Split tint.
    Rebuild skin, outline.

    producer skin
      bones[i][0]  slot[0+2*i].xyz  smooth
      bones[i][1]  slot[1+2*i].xyz  smooth
      decal_uv     slot[4].xy       noperspective
      ink          slot[5].xyzw     smooth
      tint.x       slot[0].w        smooth
      tint.y       slot[1].w        smooth
      tint.z       slot[2].w        smooth
      uv           slot[4].xy       noperspective

    consumer lit
      bones[i][0]  slot[0+2*i].xyz  smooth
      bones[i][1]  slot[1+2*i].xyz  smooth
      tint.x       slot[0].w        smooth
      tint.y       slot[1].w        smooth
      tint.z       slot[2].w        smooth
      uv           slot[4].xy       noperspective

    consumer outline
      decal_uv     slot[4].xy       noperspective
      ink          slot[5].xyzw     smooth

So lit still works as it was built. **A stage whose own declarations changed needs rebuilding
anyway,** even if it isn't listed, since the maps don't show every change of type. Keep new.maps for
the next run. Don't send the output straight to old.maps, which the shell would empty first.

Each number of a value that's still passed stays where it was, even if it was split, unless:
- The maps show that its blending mode, rows, columns or array length changed.
- It's split and that's no longer permitted, or it's now indexed and doesn't lie back to back.
- Any of it lay in a slot that's now reserved. It then moves as a whole.
- `same` lines changed, so that two names can't both stay. In order of name, each stays if it can.
- It was an indexed array, whose length the maps don't give, and has no room at today's length. If
  it has grown into another value's earlier place, it stays only if that value moves anyway.
- It's in a ring of arrays that have grown into each other, none of which has to move anyway. They
  take turns, and each stays if it still has room. The one whose first line in the earlier maps has
  the latest slot goes first, and a tie goes by name.

The other values go around the kept ones, in free parts of a slot with their own blending mode or in
any empty slot that isn't reserved. Slots are counted up to the last one in use. The blending modes
are searched together.

| Line above the maps | What it means |
|-|-|
| `A fresh packing would use N.` | A run without `--keep` would take fewer slots. |
| `Moved NAME.` | It was passed and still is, but wasn't kept. |
| `Dropped NAME.` | That stage is no longer declared. |
| `Rebuild skin, lit.` | Each is new, has gained or lost a value, or has one that moved. |
| `No stage needs rebuilding, unless its own declarations changed.` | There's no such stage. |

A kept value never moves to make room, so one that lies past the last slot is a shortage, and so is an
indexed array that grows past it. A shortage marks the values that are kept, and says
`They would fit without --keep.` if they would.

If the earlier maps have a `Reserved` line, `--reserve` has to be given, or the run is refused with
exit code 2. Any count will do, and a smaller one, even 0, gives slots back to the values.

In the earlier maps, the other lines above the first map, the padding and the line endings don't
matter. They're refused if they lack the producer's map or have no consumer's, or have a line that
no run would print, a gap in a value, values that partly overlap, a slot that mixes blending modes,
or a consumer that disagrees with the producer. They may have a value that no consumer reads.
Mistakes in the declarations are reported first.

## What's proved, checked and tested

The proofs start from the declarations, options and earlier maps as they were read, and stop before
the answer is written as text. The reading and the writing are only tested, except where a rule below
says otherwise.

**Proved,** whenever it accepts the declarations:
- A stage was read from every file of declarations that was named.
- An output is passed if a consumer reads it, and only then.
- Two outputs that are passed are merged if `same` lines tie them together, directly or through
  others, and only then.
- Each value is packed with the type and blending mode that its stages declare. That merged
  duplicates agree on those is checked on every run.
- A value is treated as indexed if a stage indexes it, and only then. It may be split if the producer
  permits that for each name that it's read by, and only then.
- The producer's map has just the values that are passed. A consumer's map has just the values that
  it reads, each with exactly the producer's lines.
- Before it searches, it counts the slots that the pieces of each blending mode must need. That count
  is never too high. This is only part of why a shortage or "the fewest possible" is true, and the
  rest is only tested.
- With `--keep`, a stage is listed for rebuilding if it's new, has gained or lost a value, or has one
  that's listed as moved, and only then.

**Checked on every run,** with or without `--keep`. The search isn't proved to keep these rules, but
a check of its answer is proved to catch any break. The command would then crash, and print no maps.
- Every number of every value that's passed has one part to itself, inside the grid.
- No value lies in a reserved slot.
- Values with different blending modes never share a slot.
- An indexed array is equally spaced.
- No vector or matrix is split without permission.
- A value that was passed and still is, and that isn't listed as moved, has its earlier blending mode,
  slots and parts. This assumes that its shape hasn't changed, and noticing that is only tested.

**Only tested,** mostly by running the command on drawn pipelines with every kind of value and
blending mode:
- Reading the files and the options, handing them to the packing, and that valid declarations are
  accepted and packed.
- That files give the same maps when they're joined and piped in, if each ends with a line ending.
- That each stage's map is printed, with all of its lines, and that their text gives the places that
  were checked. Tests read the printed maps back, and check every rule against them.
- That "the fewest possible" and a shortage are true. Both take an indexed array's elements to lie
  back to back. Nothing proves that values are cut into the right pieces, that the blending modes'
  counts are added up right, or that the search is right when it rules out an arrangement. Tests
  compare the command with a brute-force search on up to four values, and with a second plain search
  on up to twelve.
- Each number, reason and row in a shortage's message, against that second search.
- That each split saves a slot, and that larger values and then earlier names are kept whole first.
  Each element of an array that isn't indexed counts as a value here.
- That if a newly split value could have stayed whole in as few slots, without splitting any other
  further, the run says that more steps may split less. It never does if the steps didn't run out, or
  if no split is new.
- That suggested splits work, that none of them could be left out, and that "Splitting more values
  wouldn't be enough" is true. Each suggestion is also packed before it's printed.
- That neither the order of the declarations nor `--slots` affects any place.
- That `--reserve` only adds to each slot number of a fresh packing, and that the counts and a
  shortage's advice allow for it, with or without `--keep`.
- That maps with a `Reserved` line are refused unless `--reserve` is given.
- With `--keep`: reading the earlier maps, and refusing bad ones. That a value moves only for one of
  the reasons above. That a stage which isn't listed has the same places, and what's said of dropped
  stages and a fresh packing. Tests change drawn pipelines again and again, keeping each run's places.
- With `--keep`: that outside a ring, no value moves because an array grew into its place, and which
  arrays of a ring stay. Tests compare that with a plain version, on arrays scattered over a grid.
- With `--keep`: that "the fewest with the kept places" and a shortage's numbers and advice are true,
  and that each new split saves a slot. Neither the search around the kept values nor its counting is
  proved. Tests compare them with a brute-force search on up to six pieces of more than one part.

## The code

| In src/ | What it does |
|-|-|
| value, pipeline | Read the declarations |
| link | Matches inputs with outputs, removes and merges |
| entry, earlier | Read the earlier maps |
| reuse, keep, growth | Decide which values stay |
| pack, split, piece | Cut values into pieces, and decide which to split |
| blocks, strip, skyline | Bound and search for an arrangement of rectangles |
| floor, demand, gaps | Bound and search for one around the kept values |
| changes | Checks the kept places, and lists what moved and what to rebuild |
| layout | States the rules, and checks a packing against them |
| line | Works out what each line of a map says, and proves the rules of the lines |
| maps, report, explain, align | Write the maps, or explain a shortage |
| proofs/ | Holds the lemmas for link and blocks |
