# fractal
This Stet package draws fractals that are made of smaller copies of themselves, such as ferns and snowflakes. You say where each copy goes, and it tells you what's in any view of the shape. You can zoom far past what floats can tell apart, so a zoom of 1e900 is fine. It uses no ports.

## Drawing a shape
- A **map** is an affine transformation, which may scale, turn, shear and move.
- A **shape** is a list of **parts**. Each part has a name, and a map that shrinks the whole shape to one **copy** of it. That copy holds smaller copies in turn, without end.
- An **ancestry** names one copy, from the outside in. `L/T` is the copy `T` inside the copy `L`.
- A **piece** is a copy that's as small as you asked for, with its ancestry and a circle around it.
- A **window** is the rectangle of pixels that you look through. A `View` says where it is.

You can get what a window shows in three ways: as a **picture**, which has a piece at each pixel that the shape covers, as a list of pieces, or as a **grid**, which counts the random points of the shape that land in each pixel. This program does all three. To run it, first add the package with `stet add DIR scope/fractal`, where DIR is this folder.

```stet
import scope/fractal { Affine, Part, Picture, Point, Sampler, Shape, View }
import random

fn main() {
  // A triangle that's made of three copies of itself, at half the size.
  shape = Shape([
    Part { name: "L", map: Affine.scaling(0.5, toward: Point(0, 0)) },
    Part { name: "R", map: Affine.scaling(0.5, toward: Point(4, 0)) },
    Part { name: "T", map: Affine.scaling(0.5, toward: Point(2, 1)) },
  ])

  // A window of 66 by 18 pixels, which is centered on (2, 0.5) and is 4.1 wide.
  view = View(Point(2, 0.5), 4.1, 66, 18)

  // Draw it, with the outermost name of the piece at each pixel.
  var picture = Picture(shape, view)
  while not picture.is_finished() { picture.refine(100_000) }
  for y in 0..picture.height {
    var line = ""
    for x in 0..picture.width {
      line.add(if picture.piece_at(x, y) is some(piece) { piece.name_at(0) else "#" } else { "." })
    }

    Console.print(line)
  }

  // List its pieces, split until each has a radius of at most 10 pixels.
  pieces = shape.pieces(view, max_radius: 10.0)
  Console.print(pieces.map(piece => piece.ancestry().join("/")).join(" "))

  // Zoom in on a corner by 1e300, and count where random points of the shape land.
  var rng = random.new(1), sampler = Sampler(shape, View(Point(0, 0), 1e-300, 16, 16))
  sampler.sample(10_000, () => rng.float())
  Console.print("{sampler.grid.counts.sum()} inside, {sampler.grid.outside} outside")
}
```

It prints:

```text
................................TT................................
..............................TTTTTT..............................
............................TTTTTTTTTT............................
..........................TTTTTT..TTTTTT..........................
........................TTTTTTTTTTTTTTTTTT........................
......................TTTTTT..........TTTTTT......................
....................TTTTTTTTTT......TTTTTTTTTT....................
..................TTTTTT..TTTTTT..TTTTTT..TTTTTT..................
................LLTTTTTTTTTTTTTTTTTTTTTTTTTTTTTTRR................
..............LLLLLTTTTTTTTTTTTTTTTTTTTTTTTTTTTRRRRR..............
............LLLLLLLLL........................RRRRRRRRR............
..........LLLLLLLLLLLLL....................RRRRRRRRRRRRR..........
........LLLLLLLLLLLLLLLLL................RRRRRRRRRRRRRRRRR........
......LLLLLLLLLLLLLLLLLLLLL............RRRRRRRRRRRRRRRRRRRRR......
....LLLLLLLLL.......LLLLLLLLL........RRRRRRRRR.......RRRRRRRRR....
..LLLLLLLLLLLLL...LLLLLLLLLLLLL....RRRRRRRRRRRRR...RRRRRRRRRRRRR..
LLLLLLLLLLLLLLLLLLLLLLLLLLLLLLLLLRRRRRRRRRRRRRRRRRRRRRRRRRRRRRRRRR
LLLLLLLLLLLLLLLLLLLLLLLLLLLLLLLLLLRRRRRRRRRRRRRRRRRRRRRRRRRRRRRRRR
L/L L/R L/T R/L R/R R/T T/L T/R T/T
8617 inside, 1383 outside
```

In this folder, `stet run demo/gasket.stet` runs that program, and `stet run demo/main.stet` draws a fern and a snowflake.

## The calls
| Call | What it does |
|-|-|
| `Affine { xx, xy, yx, yy, dx, dy }` | A map. `Affine.scaling`, `turned`, `moved` and `after` also build one. `stretch()` is the most that it lengthens any line. |
| `base.map_to(placed)` | Fits the map that takes one `Triangle(a, b, c)` to another, so you can place copies by hand. |
| `Part { name, map, followed_by, weight }` | One part. It holds the parts in `followed_by`, or by default all of them. `weight` sets how densely it's sampled, and is by default the share of area that the map keeps. |
| `Shape(parts)` | Checks the parts, and fails with the name of one that doesn't shrink in every direction. `shape.bounds` is a snug circle around the shape. |
| `shape.view(w, h)`, `shape.view_of(ancestry, w, h)`, `View(center, span, w, h)` | A window of w by h pixels that just fits that circle, or one piece's copy of it, or is `span` wide on any place. |
| `view.zoomed(factor, anchor)`, `view.panned(offset)` | Another window, with no rounding. `pixel_of` and `point_at` convert positions. |
| `shape.pieces(view, max_radius)` | Every piece whose circle touches the window, split down to `max_radius` pixels. They're ordered by ancestry, with parts in the order that you gave them. `each_piece` passes them to a closure instead. |
| `piece.circle`, `piece.ancestry()`, `piece.name_at(depth)`, `piece.place(point)` | A piece's circle, its names, one of those names counting from 0, and where it has a point of the shape. |
| `Picture(shape, view)`, `picture.refine(steps)`, `picture.is_finished()` | A picture whose pixels are decided a little at a time. `picture.steps` is how many steps it has taken. |
| `picture.pixel_at(x, y)`, `picture.piece_at(x, y)` | `:undecided`, `:empty` or `:covered(piece)`, or just the piece. `undecided_count()`, `empty_count()` and `covered_count()` count them. |
| `picture.shared_ancestry()` | The longest ancestry that the pieces of all the covered pixels begin with, so far. |
| `Sampler(shape, view)`, `sampler.sample(count, random)` | Adds random points, or samples, to `sampler.grid`, from your numbers between 0 and 1. Call it again for a finer grid. |

Pieces, pictures and grids are in pixels, with y pointing down, and the plane's y points up.

**Steps.** A step is a look at one copy. `pieces`, `each_piece` and `Sampler` take a `max_steps`, which is ten million unless you pass another, and fail with `too_many_steps` if it runs out. `pieces` never returns just some of the pieces.

**Restrictions.** "Follow" runs along an ancestry: if `b` may follow `a`, then the copy `a` holds a smaller copy `b`. A chaos game applies its maps in the opposite order, so a table that was written for one has to be transposed.

**The two circles.** `shape.bounds` holds every point of the shape, and its radius is at most 2% more than that of the smallest circle that does. A forbidden copy takes up no room in it, and weights make no difference. A piece's circle is a copy of another one, the *enclosing circle*, which every map takes into itself. That one ignores restrictions, is never smaller than `shape.bounds`, and can be far larger.

**Pictures.** A pixel that has a point of the shape is never empty. A covered pixel's piece is one that `pieces` has for a `max_radius` of 0.5, its circle touches the pixel, and no earlier piece has a point there. A pixel that only a circle touches may be covered or empty. A pixel that's decided never changes, and the finished picture is the same however you share out the steps. Weights make no difference.

To color a deep zoom, ask for `shared_ancestry().size` once, and use each piece's `name_at` that depth. To dive into a piece, pass its ancestry to `view_of`.

**Grids.** Samples are aimed at the window, so usually most land in it, at any zoom. `grid.outside` therefore counts misses, and doesn't measure the rest of the shape. `sampler.log_share()` says how much of the shape is being sampled.

A window *shows the shape* if some point of the shape is inside it by more than a thousandth of its shorter side. Then either about one sample in a hundred or more lands, with the right densities, or `Sampler` fails. Samples that are only rounded onto the edge from outside don't count.

## What's proved
Each proof is about calls that return, and takes floats as they really round. None says that a call can't panic, or that a search succeeds.

**Shapes**
- A shape has no map whose `stretch()` is 1 or more. If the maps are finite, it's refused as not shrinking exactly when one has such a stretch, and the name is that of such a part.
- No part of a shape lengthens any line by as much as one part in 1e14. A scaled rotation or reflection whose stretch is below 1 shrinks, with no allowance at all.
- The radius of `shape.bounds` is never more than the enclosing circle's, and its numbers are finite. The search for it doesn't give up on a shape that the program finds to fit the table below.
- Turning a finite map by 90 degrees only swaps its numbers and changes their signs. Four turns by the same multiple of 90 degrees give the same map back.

**Pieces**
- Each piece that `pieces` returns has a radius of at most `max_radius`, has the circle that's worked out from its ancestry, and was found to touch the window.
- `pieces` skips no copy that's allowed, is small enough and is found to touch the window, at any zoom. It returns that copy, or one that holds it.
- Pieces are ordered by ancestry, with parts in the order that you gave them. None is repeated or is inside another.
- Every piece's ancestry obeys the restrictions, and `view_of` accepts exactly the ancestries that do. `name_at` gives the name that's at that depth, or none if there isn't one.

**Pictures**
- A covered pixel's piece is an allowed copy, with the circle that's worked out from its ancestry. Its radius is at most half a pixel, and it was found to touch that pixel.
- If an allowed copy that's as small as that is found to reach a pixel, that pixel is never empty and never shows a later piece, at any zoom and after any number of steps.
- A pixel that's decided never changes, and none is empty until the picture is finished.
- `refine` counts no more steps than it's given, and no fewer unless it finishes or fails.

**Grids**
- The counts in a grid, plus the samples outside it, equal the samples recorded, and none is negative. A call of `sample` that succeeds records just as many as were asked for, whatever the numbers are.
- Samples are aimed at every allowed copy that's found to be wholly inside the window, or at one that holds it.

**"Found" is as far as the proofs go.** The program works out circles and closer bounds for each copy, and the proofs take those as given. It's only tested that they hold the true copies. So two of the main rules rest on tests as well as proofs: that no piece which truly touches the window is missing, and that a pixel with a point of the shape is never empty.

The check of one circle against the window is proved never to turn away a circle that has a point of the window in it, for numbers up to 1e12. That leaves out the circle of the whole shape, and those of the outer copies in a deep zoom.

## What's only tested
Everything else is only tested. These are compared with a model in exact arithmetic:
- A map at the very edge of shrinking is accepted only if it shrinks in every direction.
- No point of a shape is outside either of its circles, even if it's tiny, huge or far from the origin.
- Each piece's circle holds the true one, no piece whose true circle touches the window is missing, and none is split more than it has to be. That includes deep zooms, and rounding that builds up.
- A picture has no empty pixel where a piece has a point, and shows that piece or an earlier one there.
- A fitted map takes each corner to where it was placed, apart from the rounding of its six numbers.

These are compared with known answers, a plain search or another call:
- `shape.bounds` is within 2% of the smallest, whatever the weights, for shapes up to the limits of the table below.
- Valid shapes are accepted, the other mistakes are refused, and each failure of a search comes when it should.
- Views, `piece.place` and turns by other angles are right, and `each_piece` gives the same pieces as `pieces`.
- Pictures finish, sharing out their steps makes no difference, and their counts and shared ancestry agree with their pixels.
- Samples land in the right pixels, with the right densities, and evenly. Enough land in a window that shows the shape or else it's refused, and one beside the shape isn't.

Scripts in test/ check time, memory and the largest windows. It's only checked at run time, by a panic, that `count_at`, `pixel_at` and `piece_at` are given a pixel of the window, and that indexes and sums are in range.

## Limits and warnings
On one core, a piece takes about 0.1 µs, a sample 30 ns, and a picture of a whole fern at 800 by 600 takes 0.2 s. Reaching a zoom of 1e300 takes about 0.1 s. The rest of this section is about what costs more, or fails. NOTES.md has the finer rules.

### Deep zooms
- `turned` is exact for any whole multiple of 90 degrees. Other angles are rounded, so copies that should meet can part or overlap past a zoom of about 1e16.
- A step at a copy that's tens of millions of pixels across is 10 to 30 times slower. So the default `max_steps` can take half a minute or more, and an interactive program should pass fewer.
- A view never rounds, so its cost grows with the square of its history. That comes to seconds for 40,000 calls of `zoomed`, or for `view_of` 16,000 names.
- `shared_ancestry` lists every name, so don't ask for it at each pixel. `name_at` is quick at any zoom for a picture's pieces. For a piece from `pieces`, it takes longer the more often the name changes after the one that you ask for.

### Overlapping and squashed copies
Copies that overlap or are squashed flat, as on a fern's stem, can put billions of pieces in a zoomed window, and then `pieces` fails with `too_many_steps`. A picture can usually show such a window, since it skips hidden copies. But it's slow where many of those are very near an undecided pixel, and until it's finished its empty pixels are undecided. These take from seconds to longer than you'd wait:

| What's slow | Example |
|-|-|
| Very heavy overlap, even with no zoom | A triangle of three parts that scale by 0.9, or a line of two that scale by 0.99 |
| Many copies beside an empty pixel, in a hole, a notch or a gap that a restriction leaves | The shape that's drawn above with each part listed twice, and far more so in a zoom |
| Many copies along a straight edge, past a zoom of about 1e13, unless they're in a flat part | A line of two parts that scale by 0.75 |
| Heavy overlap along an edge that's slanted in the whole shape | Inside a triangle of three parts that scale by 0.75, at a span of 1e-16 |
| Overlapping copies that a very deep zoom has drawn out into needles | Inside a maple leaf, at a span of 1e-100 or less |

A step at a tall copy may also look at each of its rows.

### A picture's memory
Very long ancestries cost memory, even in a small picture. They come from a part that barely shrinks. A spiral whose main part scales by 0.9999999 takes 1.4 GB after ten million steps, and one at 0.997 takes 400 MB at a zoom of 1e300. A step adds at most one name, so you can limit that by the steps that you give. NOTES.md has a rule for the size.

### Grids
- **Aiming can take seconds and about a gigabyte,** and a smaller `max_steps` takes less. It can fail with `too_many_steps` for a window that a picture shows easily. That happens where copies overlap heavily, as in a square of four parts that scale by 0.75 at a span of 0.001. It also happens on a deep piece of a squashed shape, such as a fern's leaflet 100 names down, where failing takes half a minute.
- **A far heavier part right on the window's edge** takes the samples, as at a seam of a weighted square. The failure is then `crowded_edge`. Don't give it more steps, but try moving the window a little away from that part. A window that's only beside the shape, or that the shape only grazes, doesn't fail that way.
- **The first few dozen samples leave a trail,** since they start from a fixed point and none is thrown away.
- **A sample may take many of your numbers,** and a microsecond or more, if there are thousands of `followed_by` lists or several heavy parts that barely shrink. The grid is still about as even as an ordinary shape's. Samples are also several times slower in a grid of gigabytes.
- **Samples wander slowly** if several heavy parts all scale by more than about 0.9999, or a single one by more than about 0.99999999. Then the trail can be millions long, and `Sampler` usually fails with `too_many_steps` unless the whole shape is in the window.

### Loose circles
`shape.bounds` usually takes about a millisecond to find. It may be as loose as the enclosing circle, but only for these shapes:

- **One that's too small for floats to measure.** Its radius is under 1e-150, as a single point's is, or under 1e-13 of its distance from the origin. The same goes for one that reaches past the largest float.
- **One with a part that shrinks by under one in a trillion,** if an ancestry can have that part again and again.
- **One whose circle takes too long to find.** The search gives up after 1 to 3 s. It counts work and not time, so the same parts in the same order always give the same circle. Another order can give a slightly different one.

The search never gives up on a shape that fits a row of this table, in any order, though one at its limits can take about 5 s. Count a link for each part, and for each name in each different `followed_by` list.

| No part's `stretch()` is above | And the links are at most |
|-:|-:|
| 0.99 | 100 |
| 0.9 | 5,000 |
| 0.5 | 50,000 |

Many other shapes are snug too, such as a spiral with one part that scales by 0.999999. Those where it gives up typically have several parts that scale by 0.999 or more, and either turn by a few degrees or may not follow themselves. It also gives up on 1,000 parts that each forbid a different one.

A loose *enclosing* circle makes every piece's circle loose, so a view needs more pieces than the shape's size suggests. Take a square with one copy beside it, whose part may not follow any part. If that scales by 0.9, pieces of half a pixel at 800 by 600 need more than the default `max_steps`. At 0.999 a picture takes seconds. At 0.999999999 it isn't finished in half a minute, and `Sampler` fails.
