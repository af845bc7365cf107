# fractal
A Stet package for shapes that are made of smaller copies of themselves. You give it shrinking maps, or triangles that show where each copy goes, and may say which copy can follow which. It finds a circle around the shape, and gives you what a window shows, as labeled pieces or as a grid of densities. Zoom isn't limited by floats, so 1e900 is fine. It uses no ports.

Add it with `stet add DIR scope/fractal`, where DIR is this folder. `stet run demo/main.stet` draws a fern and a snowflake in the terminal.

```stet
import random
import scope/fractal { Affine, Part, Point, Sampler, Shape, Triangle }

fn main() {
  base = Triangle(Point(0, 0), Point(1, 0), Point(0, 1))
  placed = Triangle(Point(0, 0.5), Point(0.5, 0.5), Point(0, 1))
  shape = Shape([
    Part { name: "left", map: Affine { xx: 0.5, yy: 0.5 } },
    Part { name: "right", map: Affine.scaling(0.5, toward: Point(1, 0)) },
    Part { name: "top", map: base.map_to(placed), followed_by: ["left", "right"] },
  ])

  view = shape.view(640, 480)
  for piece in shape.pieces(view, max_radius: 100.0) {
    Console.print("{piece.ancestry().join("/")} is around {piece.circle.center}")
  }

  close = shape.view_of(["top", "left"], 640, 480).zoomed(2.0)
  var rng = random.new(1), sampler = Sampler(shape, close)
  sampler.sample(1_000_000, () => rng.float())
  Console.print("{sampler.grid.counts.sum()} inside, {sampler.grid.outside} outside")
}
```

| Call | What it does |
|-|-|
| `Affine { xx, xy, yx, yy, dx, dy }` | A map. `Affine.scaling`, `turned`, `moved` and `after` also build one. |
| `base.map_to(placed)` | Fits the map that takes one triangle to another. |
| `Part { name, map, followed_by, weight }` | One copy. It holds the parts in `followed_by`, or by default all of them. `weight` sets how dense it's sampled, and is by default the share of area that the map keeps. |
| `Shape(parts)` | Checks the parts, and fails with the name of one that doesn't shrink. `shape.bounds` is the enclosing circle. |
| `shape.view(w, h)`, `shape.view_of(ancestry, w, h)`, `View(center, span, w, h)` | A window of w by h pixels on the whole shape, on one piece, or on any place. |
| `view.zoomed(factor, anchor)`, `view.panned(offset)` | Another window, with no rounding. `pixel_of` and `point_at` convert positions. |
| `shape.pieces(view, max_radius)` | Every piece whose circle touches the window, split down to `max_radius` pixels. `each_piece` passes them to a closure instead. |
| `piece.circle`, `piece.ancestry()`, `piece.place(point)` | A piece's bounds, its names from the outside in, and where it has a point of the shape. |
| `Sampler(shape, view)`, `sampler.sample(count, random)` | Adds samples to `sampler.grid`, from your numbers between 0 and 1. Call it again for a finer picture. |

Pieces and grids are in pixels, with y pointing down, and the plane's y points up.

"Follow" runs along an ancestry, from the outside in: if `b` may follow `a`, then the copy `a` holds a smaller copy `b`. A chaos game applies its maps in the opposite order, so a table that was written for one has to be transposed.

`turned` is exact for any whole multiple of 90 degrees. Other angles are rounded, so copies that should meet can part or overlap past a zoom of about 1e16.

Samples are aimed at the window, so usually most land in it, at any zoom. If not even one in a hundred would, `Sampler` spends more of its `max_steps` on aiming, which can take seconds, and fails with `too_many_steps` if they run out. `grid.outside` therefore counts misses, and doesn't measure the rest of the shape. `sampler.log_share()` says how much of the shape is being sampled.

A window shows the shape if some point of the shape is inside it by more than a thousandth of its shorter side. Then either about one sample in a hundred or more lands, with the right densities, or `Sampler` fails. Samples that are only rounded onto the edge from outside don't count. If a far heavier part is right on the edge, as at a seam of a weighted square, the failure is `crowded_edge`. Don't give it more steps, but try moving the window a little away from that part. A window that's only beside the shape, or that the shape only grazes, doesn't fail that way.

No samples are thrown away, and they start from a fixed point. So if the heavy parts barely shrink, the first ones leave a trail: about 2,000 of them for parts that scale by 0.999, and about 22,000 for 0.9999.

Copies that overlap or are squashed flat, as on a fern's stem, can put billions of pieces in a zoomed window. A search then fails with `too_many_steps`, and never returns just some of them. Its `max_steps` is ten million unless you pass another. In a deep zoom, those can take half a minute or more, so an interactive program should pass fewer.

On one core, a piece takes about 0.1 µs and a sample 30 ns, or several times that in a grid of gigabytes. Reaching a zoom of 1e300 takes about 0.1 s. A view never rounds, so its cost grows with the square of its history: 40,000 calls of `zoomed` take 11 s in all, and `view_of` takes 3 s for 16,000 names.

## What's proved
Each proof is about calls that return, and takes floats as they really round. None says that a call can't panic. None says that a search succeeds, either: when it fails with `too_many_steps`, `too_fine` or `crowded_edge` is only tested.

**Shrinking**
- A shape has no map whose `stretch()` is 1 or more. If the maps are finite, it's refused as not shrinking exactly when one has such a stretch, and the name is that of such a part.
- No part of a shape lengthens any line by as much as one part in 1e14. That's because `stretch()` understates by less than that, give or take 1e-18 on the squared length of a unit line. This is for a matrix whose numbers are within ±2, as an accepted one's are.
- A scaled rotation or reflection whose stretch is below 1 shrinks, with no allowance at all. For other maps, that last part in 1e14 is only tested.

**Turning**
- Turning a finite map by 90 degrees only swaps its numbers and changes their signs. Four turns by the same multiple of 90 degrees give the same map back. What a single turn by another multiple gives is only tested.

**Pieces**
- No piece that `pieces` returns has a radius above `max_radius`.
- Every piece's ancestry obeys the restrictions, and `view_of` accepts exactly the ancestries that do.
- The search skips no piece, at any zoom. Take any allowed copy that's small enough, and work out the circles along its ancestry. If each passes the test against the window, then that copy or one that holds it is returned.
- Each piece has the circle that's worked out along its ancestry, and that passed the test. Pieces are ordered by ancestry, with parts in the order that you gave them, and none is repeated or is inside another.
- The test of one circle against the window never turns away a circle that has a point of the window in it, for numbers up to 1e12.

The search is proved against `sighting`, in sighting.stet, which follows a single ancestry. The two share the arithmetic that places one copy, and the window's test for the whole shape and each copy down to the first that floats can place. So it's only tested that those circles hold the true ones, that those outer copies are tested rightly, and that a copy which touches the window is never lost because a circle around it missed.

**Grids**
- The counts in a grid, plus the samples outside it, equal the samples recorded, and none is negative. A call of `sample` that succeeds records just as many as were asked for, whatever the numbers are.
- Every allowed copy whose circle is wholly inside the window is in one that samples are aimed at, even if there are too many to aim at each. That has the same limits as the proof of the search. How many samples each gets is only tested.

## What's only tested
These are compared with a model in exact arithmetic:
- A map at the very edge of shrinking is accepted only if it shrinks in every direction.
- Each map takes the enclosing circle into itself, so it holds the shape.
- The bound on rounding covers the real error, even when it builds up over hundreds of steps.
- Each piece's circle holds the true one, no piece whose true circle touches the window is missing, and none is split more than it has to be. That includes deep zooms where restricted copies meet, and shapes from about 1e-120 to 1e307 across.
- A fitted map takes each corner to where it was placed, apart from the rounding of its six numbers.

These are tested against known answers: that valid shapes are accepted, the other refusals, moving and framing views, `piece.place`, the pixel that a sample lands in, densities, that enough samples land in a window that shows the shape or else it's refused, and that one beside the shape isn't. `each_piece` takes the same steps as `pieces`, and is tested to give the same pieces.

Some things are only checked at run time, by a panic: that `count_at` is given a pixel of the grid, and that indexes and sums are in range.
