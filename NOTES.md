# Notes

## Rules that must always hold
These hold with or without `--keep`, whatever is in its file.

1. Every consumer finds each value that it reads exactly where the producer puts it.
2. No value is lost or overwritten. All of it lies inside the grid and past the reserved slots, in
   parts that it shares only with its declared duplicates.
3. Values with different blending modes never share a slot.
4. An array that any stage indexes at run time keeps equal spacing.
5. A value is split only when I permit it. If a newly split value could have stayed whole in as few
   slots, without splitting any other further, I'm told that the steps ran out.
6. When I'm told that my values can't fit, or can't take fewer slots, that's true.
7. The same declarations and options give the same places, in whatever order they're written. Files
   that are accepted by name, and that each end with a line ending, give the same maps when they're
   joined and piped in.
8. If I get maps, every file of declarations that I named has a stage among them.
9. With `--keep`, a value that was passed and still is, and that isn't listed as moved, lies exactly
   where it did. A stage whose declarations haven't changed, and that isn't listed for rebuilding,
   works as it was built with stages that are built from the new maps.
10. No value goes into a slot that the earlier maps say was reserved, unless I give a smaller
    `--reserve`.
11. Outside a ring, no value moves because an array grew into its place.

## Other rules that a user would notice
These are the ones that neither SPEC.md nor README.md gives.

### Declarations
- There has to be one producer and at least one consumer, each with a name of its own. A file begins
  with a stage, and doesn't continue the one before.
- The first mistake in reading is reported, in the order of the files and their lines. That a file
  declares no stage is found at its end, so a mistake on one of its lines comes first. A file that
  can't be read at all comes before any of those.
- Only one byte-order mark is skipped on a line, and only before any indent.
- An array's length is a decimal number. A leading zero is refused, since GLSL means octal by it.
- An array's length and `--slots` go up to 2,147,483,647, as a shader's indexes do. Memory grows with
  the slots, from the first that isn't reserved to the last one that's used.
- Duplicates that differ in type or are blended differently are refused, even if they're unused.
- A duplicate that nobody reads is removed like any other output, and its `indexed` and `split` don't
  count. Of the names that are read, any one makes the merged value indexed.

### Packing and splitting
- Unless a value is kept, each blending mode has a run of slots to itself: the smooth ones first,
  then the noperspective ones, then flat.
- An indexed array is spaced by no less than a slot, because graphics hardware picks a slot by a
  run-time index, but not a part. So an indexed `float[8]` spans eight slots and leaves room beside it.
- Gaps between an indexed array's elements would very rarely save a slot, but they're never tried. A
  `mat2x3`, a `mat2`, a `vec3`, two `vec2`s and indexed `float` arrays of 5, 5, 3 and 2 take nine
  slots, but would fit in eight if the last two arrays used every other slot.
- A split matrix keeps whole columns where it can, and a vector is cut into single numbers. An indexed
  array is split lengthwise, so each piece has all of the elements, one slot apart.
- The line about splitting less is also printed if the doubt is only over a column of a matrix that
  has to be split anyway, or over a slot that another blending mode might spare. It isn't printed if
  the steps ran out but each new split was still shown to be needed.

### What's printed
- Columns are lined up, except that a name of more than 80 characters sticks out of its column.
- If counting alone shows a shortage, there's no search, and the message says "at least".
- In a shortage, or when the search runs out of steps, the `Reserved` line is the message's second.
- A different list of splits may be shorter than the one that a shortage suggests. If the steps run
  out, the list still works, but may name more than it has to. Trying to leave out a value costs a
  step for each slot that isn't reserved, as well as its search.

### With `--keep`
- If the pieces of a split value happen to lie together, it's kept even if `split` is taken away, and
  is then printed whole.
- The maps spell a `mat2x3` like a `vec3[2]`, and an `int` like a flat `float`. A change between
  those moves nothing, unless the place breaks a rule of the new type.
- A value that isn't kept is listed as moved even if it lands in the same parts.
- When `same` lines have changed, an array that has grown into another value's earlier place takes
  its turn after the other names, whatever its own is. Among such arrays, one that has grown into
  another waits for it, and otherwise the one that starts at the latest slot goes first.
- A stage that's missing from the earlier maps is new. So is one that has changed between producer
  and consumer, which isn't listed as dropped.
- Permitting a split can bring a value back to its earlier place, which may help or hurt. Suggested
  splits, and "Splitting more values wouldn't be enough", allow for that.
- `They would fit without --keep.` is also said when the search ran out of steps.
- A `Reserved` line only counts if a run could have printed it, apart from padding and a byte-order
  mark at its start. Of several, the largest count is named. A missing `--reserve` is reported after
  any other mistake, and before a shortage.
- In the earlier maps, the producer's has to come first. Blank lines, the order of a map's lines and
  a byte-order mark at the start of the file don't matter. A comment among the maps is refused, and
  so are a piece such as `tint.xy` and an indexed array with gaps, which no run prints.
