# Notes

## Open questions
None.

## Rules that must always hold
1. A transformation that fails to shrink in every direction is refused, by name.
2. A fitted map takes each corner of my base triangle to the corner that I placed.
3. Turning a map by a whole number of quarter turns loses nothing, so four of them give the same
   map back.
4. No point of my shape lies outside the circle that I'm given. Its radius is never more than the
   enclosing circle's, and is within 2% of the smallest, in any order of the parts, unless README.md
   says that it may not be.
5. The same parts in the same order always give the same circle, whatever their weights.
6. No piece is skipped if its bounding circle touches my window, however far I've zoomed in.
7. A piece is as small as I asked, is where its ancestry says, and never has a copy following one
   that I forbade it to follow.
8. A pixel of a picture that has a point of my shape in it is never called empty, at any zoom,
   however few steps I've given. A covered pixel shows a real piece that touches it, and no earlier
   piece has a point there.
9. What I've been told about a pixel never changes, and doesn't depend on how I shared out the
   steps.
10. The counts in a density grid, plus the samples that fell outside it, equal the samples recorded.
11. If my window shows the shape, about one sample in a hundred or more lands, or I get a failure,
    whatever the order of the parts. I never get a blank grid that passes for an empty window.
    README.md says when a window shows the shape.
12. A grid's densities depend on the shape and its weights, and not on how I wrote its restrictions.

## Other rules
**Shapes**
- A shape is also refused if it has no parts, a number that isn't finite, a weight that isn't above
  zero, two parts of one name, a follower that isn't a part, a part that nothing may follow, or an
  enclosing circle too large for floats. A map whose stretch is within about 4e-15 of 1 counts as
  not shrinking, since rounding could hide that it's a rotation.
- A base triangle whose corners are on one line is refused. A placed one may be flat or mirrored.
- `shape.bounds` is the enclosing circle itself unless a smaller one is found, which may not be if
  that's within about 0.5% of the smallest. Each has a radius of at least 1e-150.
- For the default weight, a copy counts as at least a quarter as wide as it's long. A part that's a
  single point weighs next to nothing, so it's only sampled where nothing heavier could be.

**Views and pieces**
- A view is from 1 to 2^24 pixels on each side. A pixel has its left and top edges.
- An ancestry may start with any part.
- The circle that a piece is given is larger than its true one by a bound on rounding, so a piece
  that misses the window by less is included.
- A shape whose enclosing circle is no larger than `max_radius` is one piece, with an empty
  ancestry. A piece that's tens of millions of pixels across is always split.
- A `max_radius` that isn't above zero and above the rounding error fails with `too_fine`. So does a
  picture, at each call of `refine`, if there are no pieces of half a pixel, which a part that
  shrinks by under about one in a million can cause. Its decided pixels stay, and the rest stay
  undecided.
- `piece.place` gives numbers that aren't finite for a point over 1e308 radii from the shape.

**Pictures**
- A picture's first step is a look at the whole shape, and its last decides all its empty pixels.
- A picture that doesn't fit in memory stops the program. Beside its shape, it takes up to about the
  sum of these:
  - 24 bytes for each pixel, and 200 for each piece that shows.
  - 32 bytes for each change from one name to another in those pieces' ancestries. A start that
    several share counts once, and repeating a name costs nothing.
  - 320 bytes for each name of the longest ancestry that it looks at. That has at most about
    ln(d) / (1 - s) names, where the enclosing circle is d pixels across and s is the largest
    `stretch()`, and never more names than the picture has taken steps.
  - 3 KB more for each of those names whose copy is over 30 million pixels across. That's for a zoom
    of up to 1e300, and each further factor of 1e300 adds 1 KB.

**Grids**
- A grid takes 8 bytes for each pixel, and one that doesn't fit in memory stops the program.
- A random number outside 0 to 1 fails the call, and the samples before it are kept. None is asked
  for if nothing touches the window.
- A sampler judges its aim by trial samples from a fixed seed, which it doesn't record. If its steps
  run out, it fails even for a window that more steps would show to be empty. The failure is
  `too_many_steps` unless its trials find the edge at fault. That's an estimate, so a close call can
  get either failure.
- Some of a sampler's steps don't count against `max_steps`: the first 100,000 of narrowing its aim,
  a last 400,000 at the window's very edge, and up to 1,600,000 to tell if the edge is at fault.
  Telling whether the window shows the shape may take up to three more searches, each of
  `max_steps`, or of 400,000 if that's larger.
- If those searches don't settle it, as for a side that's exactly a thousandth of the way in, the
  window counts as showing the shape only if under one sample in a hundred lands.
- A sample that's on an edge may be rounded to either side. Densities count as right with up to
  about one sample that's rounded into the window from outside, for twenty true ones. A part that
  ends, or lies flat, within rounding of an edge counts as doing so on it. Rounding is usually under
  a millionth of a pixel.
