# Notes

## Open questions about the spec
- **Is it a split when an array's elements lie apart?** We say no. The spec asks for equal spacing
  only of arrays that are indexed at run time, so each element of any other array is placed by
  itself, whole.
- **May an indexed array be spaced by less than a slot?** We say no, because graphics hardware
  picks a slot by a run-time index, but not a part. Its elements lie back to back, in the same
  parts of each slot, so an indexed `float[8]` spans eight slots and leaves room beside it.
- **What if declared duplicates are blended differently?** They would reach a consumer as
  different numbers, so the input is refused.
- **May whole numbers share a slot with fractions?** We say yes, if both are flat. The spec
  separates values only by how they're blended.

## Rules that must always hold
1. Every consumer finds each value that it reads exactly where the producer puts it.
2. No value is lost or overwritten: all of it lies inside the grid, in parts of its own, which it
   shares only with its declared duplicates.
3. Values with different blending modes never share a slot.
4. An array that any stage indexes at run time keeps equal spacing.
5. A value is split only when I permit it.
6. When I'm told that my values can't fit, or can't take fewer slots, that's true.
7. The same declarations and options give the same places, in whatever order they're written.
