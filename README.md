# slotpack

A drawing program is built from stages, or shaders. One stage, the producer, passes colors, directions
and small matrices to the stages after it, its consumers. Those values have to fit in a small grid of
slots, each of which holds four numbers, and every stage has to agree on where each value lies.

slotpack is a command that decides that. It reads what each stage writes or reads, removes the values
that nobody reads, merges the ones that are declared to be duplicates, and searches for a packing in as
few slots as it can. It then prints a matching map for every stage, or explains why the values don't
fit.

## Packing a set of stages

Run `stet build` in this folder, which writes the command to tmp/main. The examples on this page run
from here too. This file declares a producer and two consumers:

```console
$ cat examples/skin.pack
# A vertex stage, and the two stages that are drawn with it.
producer skin
  out color     vec4
  out normal    vec3
  out uv        vec2
  out decal_uv  vec2
  out basis     mat3
  out weights   float[4]
  out depth     float     noperspective
  out object    uint      flat
  out debug     vec4
  same uv decal_uv

consumer lit
  in color      vec4
  in normal     vec3
  in uv         vec2
  in basis      mat3
  in weights    float[4]  indexed

consumer outline
  in decal_uv   vec2
  in depth      float     noperspective
  in object     uint      flat
```

Give it to the command, and it prints the maps:

```console
$ tmp/main examples/skin.pack
Used 8 of 16 slots, which is the fewest possible.
Removed debug, which nobody reads.
Merged decal_uv = uv.

producer skin
  basis[0]    slot[1].xyz   smooth
  basis[1]    slot[2].xyz   smooth
  basis[2]    slot[3].xyz   smooth
  color       slot[0].xyzw  smooth
  decal_uv    slot[5].xy    smooth
  depth       slot[6].x     noperspective
  normal      slot[4].xyz   smooth
  object      slot[7].x     flat
  uv          slot[5].xy    smooth
  weights[i]  slot[1+i].w   smooth

consumer lit
  basis[0]    slot[1].xyz   smooth
  basis[1]    slot[2].xyz   smooth
  basis[2]    slot[3].xyz   smooth
  color       slot[0].xyzw  smooth
  normal      slot[4].xyz   smooth
  uv          slot[5].xy    smooth
  weights[i]  slot[1+i].w   smooth

consumer outline
  decal_uv    slot[5].xy    smooth
  depth       slot[6].x     noperspective
  object      slot[7].x     flat
```

Each line of a map gives a value, its place and its blending mode, which is how it's blended across a
surface. Values can only share a slot if they're blended alike. A slot's parts are x, y, z and w, and
`i` stands for any element of an array.

The values take as few slots as the search can find, even if there are more, so the size of the grid
decides only whether they fit. A place depends on all of the stages and on `--steps`. So run the
command once over the whole set, and build each stage from that run's maps. After a change, either
rebuild them all or use `--keep`.

If the values don't fit, it explains the shortage:

```console
$ tmp/main --slots 7 examples/skin.pack
slotpack: the values need at least 8 slots, and the limit is 7.

smooth needs at least 6 slots, because it has 22 parts:
  basis          mat3              9 parts  read by lit
  color          vec4              4 parts  read by lit
  weights        float[4] indexed  4 parts  read by lit
  normal         vec3              3 parts  read by lit
  decal_uv = uv  vec2              2 parts  read by lit, outline

noperspective needs at least 1 slot, because it has 1 part:
  depth  float  1 part  read by outline

flat needs at least 1 slot, because it has 1 part:
  object  uint  1 part  read by outline

Different blending modes can't share a slot.
Splitting more values wouldn't be enough.
```

| Option | What it does |
|-|-|
| `--slots N` | The grid has N slots. The default is 16. |
| `--steps N` | A search may take back N moves. The default is a million. Each blending mode gets up to three searches, and finding splits to suggest takes more. |
| `--reserve N` | The first N slots are left to the renderer. By default, none are. |
| `--keep FILE` | Values stay where they lie in FILE, which an earlier run printed. |

| Exit code | Meaning |
|-|-|
| 0 | The maps are on standard output. |
| 1 | The values can't fit. Standard error says why, and which splits would help. |
| 2 | There's a mistake in the input, the earlier maps or the options. |
| 3 | The search ran out of steps, and the values may or may not fit. |
| 4 | The maps couldn't be written. |

## Declaring the stages

A stage begins with a `producer` or `consumer` line. The producer lists its outputs with `out`, and a
consumer lists its inputs with `in`. A value has a name and a type, and then any of the words below.
An input has to have the name, type and blending mode of an output. `same` lists outputs that always
hold the same data.

- **Types** are GLSL's: `float`, `int`, `uint`, `vec2` to `vec4`, `ivec2` to `ivec4`, `uvec2` to
  `uvec4`, `mat2` to `mat4`, `matCxR` with C columns of R rows, and arrays such as `vec3[8]`.
- **A blending mode** is `smooth`, `noperspective`, one of those with `-centroid` or `-sample`, or
  `flat`. The default is `smooth`, except for whole numbers, which are always `flat`.
- **`indexed`** says that this stage indexes the array at run time. Its elements then lie back to
  back, in the same parts of each slot, for every stage. Each element of any other array goes wherever
  there's room, and that isn't a split. Only an array can be `indexed`.
- **`split`**, on an output, permits cutting up its vectors and matrices, which is done only to save
  a slot, unless the run says that the steps ran out. Otherwise a vector lies in neighboring parts of
  one slot, and a matrix's columns lie in the same parts of consecutive slots. Larger values are kept
  whole first, and then earlier names. Each element of an array that isn't indexed counts as a value
  here, so two values may be split where more elements of one would do.

**Flat whole numbers and flat fractions may share a slot,** so a stage may have to cast the bits.

**Don't give `split` to a matrix whose columns are picked at run time.** A stage can't declare that it
does so, and a shortage may suggest splitting such a matrix, which would be wrong.

A `#` begins a comment, which ends with its line, at LF, CR LF or CR. A comment may hold anything, and a
byte-order mark at the start of a line is skipped. Any other character outside ASCII is refused, before
any other mistake on its line. The message gives the first one's code, such as `U+00A0` for a no-break
space, or `U+FFFD` for bytes that aren't UTF-8.

### A split that saves a slot

Here the matrices leave one part free in each slot, and `tint` may be split to go there:

```console
$ cat examples/bones.pack
producer rig
  out bones  mat2x3[2]
  out tint   vec3       split

consumer paint
  in bones   mat2x3[2]  indexed
  in tint    vec3
```

```console
$ tmp/main examples/bones.pack
Used 4 of 16 slots, which is the fewest possible.
Split tint.

producer rig
  bones[i][0]  slot[0+2*i].xyz  smooth
  bones[i][1]  slot[1+2*i].xyz  smooth
  tint.x       slot[0].w        smooth
  tint.y       slot[1].w        smooth
  tint.z       slot[2].w        smooth

...
```

If the steps run out before the search can tell that each new split is needed, the `Split` lines are
followed by `The search ran out of steps, so a larger --steps may split less.` A run with `--keep`
would keep those splits, so try more steps first.

### Several files, or standard input

You can name any number of files, so each stage can have its own. A named file that declares no stage
is refused, so a consumer that reads nothing still needs its `consumer` line.

With no file, the command reads standard input, but **naming the files is safer.** Standard input is
one text, so an empty file that was joined into it can't be seen, and the values that only its stage
reads would be removed. Nor can a missing line ending be seen. If one file ends in `# end` with no line
ending, the next one's `consumer lit` becomes part of that comment. Then lit gets no map, its inputs go
to the consumer before it, and the exit code is still 0.

## Leaving the first slots to the renderer

`--reserve N` sets aside the first N slots, all four parts of each, for values that no stage declares.
The packing is the same, but starts at slot[N]. N is a whole number from 0 up to `--slots`.

```console
$ tmp/main --reserve 2 examples/skin.pack
Used 10 of 16 slots, which is the fewest possible.
Reserved 2 slots.
Removed debug, which nobody reads.
Merged decal_uv = uv.

producer skin
  basis[0]    slot[3].xyz   smooth
  basis[1]    slot[4].xyz   smooth
  basis[2]    slot[5].xyz   smooth
  color       slot[2].xyzw  smooth
...
```

`--slots` is still the whole grid, and every count of the slots that are used or needed in all
includes the reserved ones. A shortage has the `Reserved` line too. It gives what each blending mode
needs without those slots, and suggests splits that fit beside them.

## Keeping the places of an earlier run

Give `--keep` what an earlier run printed, with or without `--keep`. The first maps on this page are in
examples/skin.out. In examples/skin_with_ink.pack, skin has a new output, `ink vec4`, which outline
reads. A fresh packing would move most of the values, but this moves none:

```console
$ tmp/main --keep examples/skin.out examples/skin_with_ink.pack
Used 9 of 16 slots, which is the fewest with the kept places.
Removed debug, which nobody reads.
Merged decal_uv = uv.
Rebuild skin, outline.

producer skin
  basis[0]    slot[1].xyz   smooth
  basis[1]    slot[2].xyz   smooth
  basis[2]    slot[3].xyz   smooth
  color       slot[0].xyzw  smooth
  decal_uv    slot[5].xy    smooth
  depth       slot[6].x     noperspective
  ink         slot[8].xyzw  smooth
  normal      slot[4].xyz   smooth
  object      slot[7].x     flat
  uv          slot[5].xy    smooth
...
```

So lit still works as it was built. **A stage whose own declarations changed needs rebuilding
anyway,** even if it isn't listed, since the maps don't show every change of type. Save the new maps
for the next run. Don't send them straight to the file that you give `--keep`, which the shell would
empty first.

Each number of a value that's still passed stays where it was, even if it was split, unless:
- The maps show that its blending mode, rows, columns or array length changed.
- It's split and that's no longer permitted, or it's now indexed and doesn't lie back to back.
- Any of it lay in a slot that's now reserved. It then moves as a whole.
- `same` lines changed, so that two names can't both stay. In order of name, each stays if it can.
- It was an indexed array, whose length the maps don't give, and has no room at today's length. If
  it has grown into another value's earlier place, it stays only if that value moves anyway.
- It's in a ring of arrays that have grown into each other, none of which has to move anyway. They
  take turns, and each stays if it still has room. The one whose first line in the earlier maps has
  the latest slot goes first, and a tie goes by name.

The other values go around the kept ones, in free parts of a slot with their own blending mode or in
any empty slot that isn't reserved. Slots are counted up to the last one in use. The blending modes
are searched together.

| Line above the maps | What it means |
|-|-|
| `A fresh packing would use N.` | A run without `--keep` would take fewer slots. |
| `Moved NAME.` | It was passed and still is, but wasn't kept. |
| `Dropped NAME.` | That stage is no longer declared. |
| `Rebuild skin, lit.` | Each is new, has gained or lost a value, or has one that moved. |
| `No stage needs rebuilding, unless its own declarations changed.` | There's no such stage. |

A kept value never moves to make room, so one that lies past the last slot is a shortage, and so is an
indexed array that grows past it. A shortage marks the values that are kept, and says
`They would fit without --keep.` if they would.

If the earlier maps have a `Reserved` line, `--reserve` has to be given, or the run is refused with
exit code 2. Any count will do, and a smaller one, even 0, gives slots back to the values.

In the earlier maps, the other lines above the first map, the padding and the line endings don't
matter. They're refused if they lack the producer's map or have no consumer's, or have a line that
no run would print, a gap in a value, values that partly overlap, a slot that mixes blending modes,
or a consumer that disagrees with the producer. They may have a value that no consumer reads.
Mistakes in the declarations are reported first.

## What's proved, checked and tested

The proofs start from the declarations, options and earlier maps as they were read, and stop before
the answer is written as text. The reading and the writing are only tested, except where a rule below
says otherwise.

### Proved

These hold whenever the command accepts the declarations.

- A stage was read from every file of declarations that was named.
- An output is passed if a consumer reads it, and only then.
- Two outputs that are passed are merged if `same` lines tie them together, directly or through
  others, and only then.
- Each value is packed with the type and blending mode that its stages declare. That merged
  duplicates agree on those is checked on every run.
- A value is treated as indexed if a stage indexes it, and only then. It may be split if the producer
  permits that for each name that it's read by, and only then.
- The producer's map has just the values that are passed. A consumer's map has just the values that
  it reads, each with exactly the producer's lines.
- Before it searches, it counts the slots that the pieces of each blending mode must need. That count
  is never too high. This is only part of why a shortage or "the fewest possible" is true, and the
  rest is only tested.
- With `--keep`, a stage is listed for rebuilding if it's new, has gained or lost a value, or has one
  that's listed as moved, and only then.

### Checked on every run

The search isn't proved to keep these rules, but a check of its answer is proved to catch any break,
with or without `--keep`. The command would then crash, and print no maps.

- Every number of every value that's passed has one part to itself, inside the grid.
- No value lies in a reserved slot.
- Values with different blending modes never share a slot.
- An indexed array is equally spaced.
- No vector or matrix is split without permission.
- A value that was passed and still is, and that isn't listed as moved, has its earlier blending mode,
  slots and parts. This assumes that its shape hasn't changed, and noticing that is only tested.

### Only tested

Most of these tests run the command on random pipelines, with every kind of value and blending mode.

**Your input is understood.**
- The files and options are read and handed to the packing, and valid declarations are accepted.
- Files give the same maps when they're joined and piped in, if each ends with a line ending.
- Earlier maps are read, and bad ones are refused. So are maps with a `Reserved` line, unless
  `--reserve` is given.

**The printed maps are the ones that were checked.** Tests read them back, and check every rule.
- Each stage's map is printed with all of its lines, and their text gives the right places.
- Neither the order of the declarations nor `--slots` affects any place.
- `--reserve` only adds to each slot number of a fresh packing, and the counts allow for it.

**No slot is wasted.** Nothing proves that values are cut into the right pieces, that the blending
modes' counts are added up right, that the room around kept values is counted right, or that a search
is right when it rules out an arrangement. Tests compare the command with brute force on up to four
values, and with a second slow search on up to twelve. Around kept values, they use brute force on up
to six pieces of more than one part.
- "The fewest possible", "the fewest with the kept places" and a shortage are true. All three take an
  indexed array's elements to lie back to back.
- What's said of a fresh packing is true.

**No value is split for nothing.**
- Each new split saves a slot, with or without `--keep`. In a fresh packing, larger values and then
  earlier names are kept whole first.
- If a newly split value could have stayed whole in as few slots, without splitting any other further,
  the run says that more steps may split less. It never does if the steps didn't run out, or if no
  split is new.

**A shortage's message can be trusted.**
- Each number, reason and row is true, and allows for `--reserve`. With `--keep`, its numbers are true.
- The suggested splits work, and none of them could be left out, unless the steps ran out. Each
  suggestion is also packed before it's printed.
- "Splitting more values wouldn't be enough" is true. All of this advice allows for `--reserve` and
  `--keep`.

**`--keep` moves no more than it has to.** Tests change pipelines again and again, keeping each run's
places, and compare the arrays that move with a slow model.
- A value moves only for one of the reasons above.
- Outside a ring, no value moves because an array grew into its place. In a ring, the arrays take
  their turns as described above.
- A stage that isn't listed for rebuilding has the same places, and the dropped stages are listed.

## The code

`stet prove --thorough` checks the proofs, and `stet test --thorough --scripts` runs the tests.
NOTES.md has the rules that must always hold, and the small ones that this page leaves out.

| In src/ | What it does |
|-|-|
| main | Reads the options and files, and picks the exit code |
| value, pipeline | Read the declarations |
| link | Matches inputs with outputs, removes and merges |
| entry, earlier | Read the earlier maps |
| reuse, keep, growth, lanes | Decide which values stay |
| pack, split, piece | Cut values into pieces, and decide which to split |
| blocks, strip, skyline | Bound and search for an arrangement of rectangles |
| floor, demand, gaps | Bound and search for one around the kept values |
| search | Holds what the searches have in common |
| suggest | Searches for splits that would end a shortage |
| changes | Checks the kept places, and lists what moved and what to rebuild |
| layout | States the rules, and checks a packing against them |
| line | Works out what each line of a map says, and proves the rules of the lines |
| maps, report, explain, wording | Write the maps, or explain a shortage |
| proofs/ | Holds the lemmas for link and blocks |

A .tests file with a module's name tests that module. The slow_ files are the slow models, which share
no code with what they check. The files helpers, command, drawn and printed are shared by the tests, and
the rest run the whole command. test/run.sh gives the built program very large inputs.
