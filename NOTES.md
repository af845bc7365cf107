# Notes

## Open questions
None.

## Rules that must always hold
1. A transformation that fails to shrink in every direction is refused, by name.
2. No point of my shape lies outside the circle that I'm given.
3. No piece is skipped if its bounding circle touches my window, however far I've zoomed in.
4. A piece is as small as I asked, is where its ancestry says, and never has a copy following one
   that I forbade it to follow.
5. The counts in a density grid, plus the samples that fell outside it, equal the samples recorded.
6. A fitted map takes each corner of my base triangle to the corner that I placed.
7. If my window shows the shape, about one sample in a hundred or more lands, or I get a failure,
   whatever the order of the parts. I never get a blank grid that passes for an empty window.
   README.md says when a window shows the shape.
8. Turning a map by a whole number of quarter turns loses nothing, so four of them give the same
   map back.
9. A pixel of a picture that has a point of my shape in it is never called empty, at any zoom,
   however few steps I've given.
10. A covered pixel shows a real piece that touches it, and no earlier piece has a point there.
11. What I've been told about a pixel never changes, and doesn't depend on how I shared out the
    steps.
12. The radius of the circle that I'm given is never more than the enclosing circle's, and is within
    2% of the smallest, in any order of the parts, unless README.md says that it may not be.
13. The same parts in the same order always give the same circle, whatever their weights.
14. A grid's densities depend on the shape and its weights, and not on how I wrote its restrictions.

## Other rules
- A transformation is always affine.
- A map whose stretch is within about 4e-15 of 1 is refused too, since rounding could hide that it's
  a rotation.
- A shape is also refused if it has no parts, two parts of one name, a number that isn't finite, a
  weight that isn't above zero, a follower that isn't a part, or a circle too large for floats.
- A part that nothing may follow would have no points, so it's refused by name.
- An ancestry may start with any part.
- `shape.bounds` and the enclosing circle, which README.md describes, each have a radius of at least
  1e-150. It's the enclosing circle that has to fit in floats for a shape to be accepted.
- `shape.bounds` is the enclosing circle unless a smaller one is found, so one that's within about
  0.5% of the smallest stays as it is.
- `piece.place` gives numbers that aren't finite for a point over 1e308 radii from the shape.
- A piece's bounding circle is the circle around its image of the enclosing circle. The one that's
  returned is larger by a bound on rounding, so a piece that misses the window by less is included.
- A shape whose enclosing circle is no larger than `max_radius` is one piece, with an empty
  ancestry. A piece that's tens of millions of pixels across is always split.
- A `max_radius` that isn't above zero and above the rounding error fails with `too_fine`.
- For the default weight, a copy counts as at least a quarter as wide as it's long. A part that's a
  single point weighs next to nothing, so it's only sampled where nothing heavier could be.
- A sampler judges its aim by trial samples from a fixed seed, which it doesn't record. Its first
  100,000 steps of narrowing that aim don't count against `max_steps`, and nor do a last 400,000 at
  the window's very edge. If the steps run out, it fails even for a window that more steps would
  show to be empty. It fails with `too_many_steps` unless its trials find the edge at fault, which
  may take up to 1,600,000 more steps. That's an estimate, so a close call can get either failure.
- Telling whether a window shows the shape may take up to three more searches, each of `max_steps`,
  or of 400,000 if that's larger. If that doesn't settle it, as for a side that's exactly a
  thousandth of the way in, the window counts as showing the shape only if under one sample in a
  hundred lands.
- A window can get enough true samples, and also some that are rounded onto its edge from outside.
  Its densities count as right, and it keeps its grid, up to about one of those for twenty true ones.
- A part that ends within rounding of an edge counts as ending on it, and one that lies flat within
  rounding of an edge counts as lying on it. Rounding is usually under a millionth of a pixel.
- A pixel has its left and top edges. A sample that's on an edge may be rounded to either side.
- A random number outside 0 to 1 fails the call, and the samples before it are kept. None is asked
  for if nothing touches the window.
- A base triangle whose corners are on one line is refused. A placed one may be flat or mirrored.
- A view is from 1 to 2^24 pixels on each side. A grid takes 8 bytes for each, and one that doesn't
  fit in memory stops the program.
- A picture's step is a look at one copy, and the first is at the whole shape. Its empty pixels are
  all decided by its last step.
- A part that shrinks by under about one in a million can leave no pieces of half a pixel. Then
  `refine` fails with `too_fine` each time that it's called, the pixels that were decided stay, and
  the rest stay undecided.
- A picture that doesn't fit in memory stops the program. Beside its shape, it takes up to about the
  sum of these:
  - 24 bytes for each pixel, and 200 for each piece that shows.
  - 32 bytes for each change from one name to another in those pieces' ancestries. A start that
    several share counts once, and repeating a name costs nothing.
  - 320 bytes for each name of the longest ancestry that it looks at. That has at most about
    ln(d) / (1 - s) names, where the enclosing circle is d pixels across and s is the largest
    `stretch()`, and never more names than the picture has taken steps.
  - 3 KB more for each of those names whose copy is over 30 million pixels across. That's for a zoom
    of up to 1e300, and each further factor of 1e300 adds 1 KB.
