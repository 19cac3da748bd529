# Notes

## Open questions about the spec
None.

## Rules that must always hold
1. Every consumer finds each value that it reads exactly where the producer puts it.
2. No value is lost or overwritten: all of it lies inside the grid, in parts of its own, which it
   shares only with its declared duplicates.
3. Values with different blending modes never share a slot.
4. An array that any stage indexes at run time keeps equal spacing.
5. A value is split only when I permit it.
6. When I'm told that my values can't fit, or can't take fewer slots, that's true.
7. The same declarations and options give the same places, in whatever order they're written.
8. If I get maps, every file of declarations that I named has a stage among them.
9. Files that are accepted by name, and that each end with a line ending, give the same maps when
   they're joined and piped in.
10. With `--keep`, a value that was passed and still is, and that isn't listed as moved, lies exactly
    where it did.
11. A stage whose declarations haven't changed, and that isn't listed for rebuilding, works as it was
    built with stages that are built from the new maps.
12. No value lies in a reserved slot, or past the last slot of the grid.
13. No value goes into a slot that the earlier maps say was reserved, unless I give a smaller
    `--reserve`.
14. Outside a ring, no value moves because an array grew into its place.
15. If a newly split value could have stayed whole in as few slots, without splitting any other
    further, I'm told that the steps ran out.
16. All of these rules hold with `--keep`, whatever is in its file.

## Other rules that a user would notice
- It takes as few slots as it can, even if there are more. `--slots` decides only whether the values
  fit, and never where they go.
- Unless a value is kept, each blending mode has a run of slots to itself: the smooth ones first,
  then the noperspective ones, then flat.
- Flat whole numbers and flat fractions may share a slot.
- The elements of an array that isn't indexed may lie apart. Each is placed by itself, whole, and
  that isn't a split.
- An indexed array is spaced by no less than a slot, because graphics hardware picks a slot by a
  run-time index, but not a part. So an indexed `float[8]` spans eight slots and leaves room beside it.
- An indexed array's elements lie back to back, in the same parts of each slot, with no gaps. "The
  fewest possible" and a shortage assume that, though gaps would very rarely save a slot. A `mat2x3`,
  a `mat2`, a `vec3`, two `vec2`s and indexed `float` arrays of 5, 5, 3 and 2 take nine slots, but
  would fit in eight if the last two arrays used every other slot.
- Duplicates are transitive. Those that differ in type or are blended differently are refused, even
  if they're unused.
- A duplicate that nobody reads is removed like any other output, and its `indexed` and `split` don't
  count. A merged value is indexed if any of its names is, and may be split only if all of them may.
- When something has to be split, larger values are kept whole first, and then earlier names. Each
  element of an array that isn't indexed counts as a value here, so two values may be split where
  more elements of one would do. A matrix keeps whole columns where it can, and a vector is cut into
  single numbers.
- The line about splitting less is also printed if the doubt is only over a column of a matrix that
  has to be split anyway, or over a slot that another blending mode might spare. It isn't printed if
  the steps ran out but each new split was still shown to be needed.
- An indexed array is split lengthwise, so each piece has all of the elements, one slot apart.
- Only arrays can be `indexed`. A matrix whose columns are picked at run time shouldn't be `split`.
- The splits that a shortage suggests are enough to fit, and none of them could be left out. A
  different list may be shorter. If the steps run out, the list still works, but may name more than
  it has to. Trying to leave out a value costs a step for each slot that isn't reserved, as well as
  its search.
- Columns are lined up, except that a name of more than 80 characters sticks out of its column.
- If counting alone shows a shortage, there's no search, and the message says "at least".
- In a shortage, or when the search runs out of steps, the `Reserved` line is the message's second.
- There has to be one producer and at least one consumer, each with a name of its own. A file begins
  with a stage, and doesn't continue the one before.
- The first mistake in reading is reported, in the order of the files and their lines. That a file
  declares no stage is found at its end, so a mistake on one of its lines comes first. A file that
  can't be read at all comes before any of those.
- Only one byte-order mark is skipped on a line, and only before any indent.
- An array's length is a decimal number. A leading zero is refused, since GLSL means octal by it.
- An array's length and `--slots` go up to 2,147,483,647, as a shader's indexes do. Memory grows with
  the slots, from the first that isn't reserved to the last one that's used.

### With `--keep`
- If the pieces of a split value happen to lie together, it's kept even if `split` is taken away, and
  is then printed whole.
- The maps spell a `mat2x3` like a `vec3[2]`, and an `int` like a flat `float`. A change between
  those moves nothing, unless the place breaks a rule of the new type.
- A value that isn't kept is listed as moved even if it lands in the same parts.
- If an array that was indexed now reaches the earlier place of another value that could stay, it
  has plainly grown. It then comes after all the others, whatever its name, and only stays if that
  place was given up. Such an array is settled after those that it has grown into, and otherwise the
  one that starts at the latest slot goes first.
- A kept value past the end of the grid is a shortage, and doesn't move. So is an indexed array that
  has grown past the last slot.
- A value whose earlier place is now reserved, even in part, moves as a whole. It's listed as moved,
  and its stages for rebuilding. The others keep their slot numbers, whatever `--reserve` was or is.
  Slots that are no longer reserved are empty like any other.
- A `Reserved` line only counts if a run could have printed it, apart from padding and a byte-order
  mark at its start. Of several, the largest count is named. A missing `--reserve` is reported after
  any other mistake, and before a shortage.
- Earlier maps are accepted even if they have a value that no consumer reads, as when the file was
  cut off between two consumers. A stage that's missing from them is new.
- A stage that has changed between producer and consumer is new, and isn't listed as dropped.
- Permitting a split can bring a value back to its earlier place, which may help or hurt. Suggested
  splits, and "Splitting more values wouldn't be enough", allow for that.
- `They would fit without --keep.` is also said when the search ran out of steps.
- In the earlier maps, the producer's has to come first. Blank lines, the order of a map's lines and
  a byte-order mark at the start of the file don't matter. A comment among the maps is refused, and
  so are a piece such as `tint.xy` and an indexed array with gaps, which no run prints.
