# Reviews

## 2027-01-09, after `--keep` and `--reserve`

I found one small bug. I saw no clash, lost value, unlisted move or panic.

### What I tried
- About 88,000 runs on drawn histories of changes, with `--keep`, a changing `--reserve` and some
  very small `--steps`. A checker of my own read the maps back, and checked the places and the Moved
  and Rebuild lines. A separate exhaustive search checked "the fewest" and that each split is needed,
  and settled all but 6% of those questions. For a sample, I shuffled the outputs, fed the maps back
  in, or lowered `--slots` and followed the advice.
- About 44,000 timed runs of 8 to 3,000 values. The slowest took 5 s. With `--keep`, the search ran
  out of steps on 1% of the runs with 8 to 16 values, and on 19% with 40 to 150, and said so.
- About 260,000 runs in which several indexed arrays grow at once. These found the bug.
- Odd values of `--reserve`. Earlier maps that were cut at every byte, doubled, in UTF-16, linked,
  piped or swapped with the declarations.

### Bugs

**1. With `--keep`, an array that has grown can push out another array.** Run this into old.maps:

    producer p
      out b vec3[3] indexed
      out d vec2[2] indexed
      out f vec2
      out g vec3[4] indexed split
    consumer c
      in b vec3[3]
      in d vec2[2]
      in f vec2
      in g vec3[4]

It gives these places:

    b[i]    slot[0+i].xyz  smooth
    d[i]    slot[4+i].zw   smooth
    f       slot[6].zw     smooth
    g[i].x  slot[0+i].w    smooth
    g[i].y  slot[3+i].x    smooth
    g[i].z  slot[3+i].y    smooth

Make each of the three arrays one element longer, in both stages, and run it with `--keep old.maps`.

- **The right answer** is `Moved b.` and `Moved d.`, with g where it was. d has grown into f, and b
  into g's slot[3].xy. g has only grown into empty parts, and into one that d gives up. README.md
  says that an array with no room at today's length "never pushes out another value".
- **The program** prints `Moved d.` and `Moved g.`. b stays and takes slot[3].xy, and g[i].y and
  g[i].z go to slot[4+i]. If b keeps its length, g stays. If b is named z in both the maps and the
  declarations, the answer is right.
- **The harm is small.** The maps are valid, the move is listed, and g's stages have changed anyway.

### For the owner to decide
README.md or NOTES.md names each of these gaps, so they aren't bugs. I tried each, and each could hurt
a user. The worst is first.

1. **`--keep` without `--reserve` gives away the renderer's slots.** Pack `a vec4` with
   `--reserve 2`, add `b vec4`, and run with `--keep` alone. b goes to slot[0] with no warning,
   though the earlier maps say `Reserved 2 slots.` Should that be refused, or warned of?
2. **`No stage needs rebuilding.` can be printed when every stage does.** It is, after
   `w vec4[2] indexed` becomes `vec4[4]`, or a flat `float` becomes an `int`. A build script that
   goes by that line alone would keep stale stages. Should it say that it leaves out edited stages?
3. **Joining files can lose a stage.** If one ends in `# end` with no line ending, `cat` puts the next
   file's `consumer lit` into that comment. lit gets no map, its inputs go to the consumer before it,
   and the exit code is 0. An empty file is lost too, with the values that only its stage reads.
   Named files have neither problem.
4. **A shortage may suggest splitting a matrix whose columns are picked at run time.** Two `mat3`s
   with `--slots 5` get ``They would fit with `split` on n.`` Only NOTES.md warns against that, and
   a stage has no way to declare it.
5. **A shortage may be reported where wider spacing would fit.** NOTES.md's nine values, with
   `--slots 8`, get "the search ruled out every arrangement in 8 slots". SPEC.md only asks for equal
   spacing, but NOTES.md makes back to back a rule.
6. **Memory goes by the last kept slot.** One `vec4` that's kept at slot[10000000], with no
   `--reserve` and a `--slots` to match, takes 700 MB. No real grid is that large.

## 2027-01-09, a second look at the same code

I found no new bug. The code hasn't changed, so the bug and the six gaps above still stand.

### What I tried
- **Known answers, too large for an exhaustive search.** I drew 20,000 valid layouts of 4 to 48 slots,
  and asked for each one's values in that grid: afresh, and twice with some of them kept. No run
  reported a shortage or moved a value. With `--keep`, 0.3% ran out of steps, and said so. With most
  `split`s taken away, none said that splitting wouldn't be enough, and all 10,291 suggestions worked.
- **`same` and `--keep` together.** In 150,000 runs, duplicates were joined and parted while one array
  changed length, and `indexed` and `split` came and went. No value moved unlisted or without a reason.
- **Damaged text.** 150,000 runs on declarations and earlier maps with a changed byte, number or
  subscript gave no panic. Where damaged maps were accepted, the new maps were valid, and feeding
  them back changed nothing. I also tried keywords as names, odd bytes in comments and near-miss types.
- **The command line.** Folders, `-`, empty and non-UTF-8 paths, repeated and huge options, closed and
  full streams, and more files than may be open at once.
- **Time.** 20,000 consumers, or a chain of 100,000 duplicates, take under a second. A hunt for the
  slowest input with 16 or 32 slots reached 1.5 s. Of 630,000 runs on everyday pipelines of those
  sizes, 17 ran out of steps, all with `--keep` and 32 slots.

### For the owner to decide
NOTES.md names both of these, so they aren't bugs.

1. **A value can be split for nothing, with no sign that the search ran out of steps.** Pack
   `k float`, `u vec4[13]` and `v vec2` into old.maps, which puts k at slot[13].z. Then run these
   outputs, with a consumer that reads them all, and `--slots 32 --keep old.maps`:

       a vec2[8] indexed       f vec2 split                k float
       b vec3 flat             g vec2[5] indexed           l float[7] indexed
       c vec2 noperspective    h vec4[6] indexed split     m vec4 flat
       d vec4                  j vec3 split                n vec3 noperspective
       e vec3 flat

   It prints `Used 23 of 32 slots, which is the fewest with the kept places.` and `Split f.`, though
   slot[17].xy is free for f. With `--steps 10000000`, f is whole in the same 23 slots. README.md says
   that a split "is done only to save a slot", and later runs with `--keep` will keep this one. I saw
   it in 24 of 5,567 tightly packed runs with `--keep` and a new split, and in none of 8,671 fresh
   ones. Should the program say that more steps might split less?
2. **Whole numbers and fractions share a flat slot.** `id uint`, `k float flat` and `n ivec2` all go
   in slot[0]. As far as I know, GLSL refuses a float and an integer at one `location`, so a stage
   would have to cast the bits itself. I had no shader compiler to try. Only NOTES.md mentions the
   sharing, and there's no way to turn it off. Should README.md warn of it?
