# Notes

## Open questions
- **Which way does "follow" run?** SPEC.md doesn't say. Here it runs along an ancestry, from the
  outside in: if `b` may follow `a`, then the copy `a` holds a smaller copy `b`. A chaos game applies
  its maps in the opposite order, so a table that was written for one has to be transposed.
- **Is a transformation always affine?** Here it is, since three corners fix exactly such a map.

## Rules that must always hold
1. A transformation that fails to shrink in every direction is refused, by name.
2. No point of my shape lies outside the circle that I'm given.
3. No piece is skipped if its bounding circle touches my window, however far I've zoomed in.
4. A piece is as small as I asked, is where its ancestry says, and never has a copy following one
   that I forbade it to follow.
5. The counts in a density grid, plus the samples that fell outside it, equal the samples recorded.
6. A fitted map takes each corner of my base triangle to the corner that I placed.
