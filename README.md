# fractal
A Stet package for shapes that are made of smaller copies of themselves. You give it shrinking maps, or triangles that show where each copy goes, and may say which copy can follow which. It finds a snug circle around the shape, and gives you what a window shows, as labeled pieces, as a picture that has a piece at each pixel, or as a grid of densities. Zoom isn't limited by floats, so 1e900 is fine. It uses no ports.

Add it with `stet add DIR scope/fractal`, where DIR is this folder. `stet run demo/main.stet` draws a fern and a snowflake in the terminal.

```stet
import random
import scope/fractal { Affine, Part, Point, Sampler, Shape, Triangle }

fn main() {
  base = Triangle(Point(0, 0), Point(1, 0), Point(0, 1))
  placed = Triangle(Point(0, 0.5), Point(0.5, 0.5), Point(0, 1))
  shape = Shape([
    Part { name: "left", map: Affine { xx: 0.5, yy: 0.5 } },
    Part { name: "right", map: Affine.scaling(0.5, toward: Point(1, 0)) },
    Part { name: "top", map: base.map_to(placed), followed_by: ["left", "right"] },
  ])

  view = shape.view(640, 480)
  for piece in shape.pieces(view, max_radius: 100.0) {
    Console.print("{piece.ancestry().join("/")} is around {piece.circle.center}")
  }

  close = shape.view_of(["top", "left"], 640, 480).zoomed(2.0)
  var rng = random.new(1), sampler = Sampler(shape, close)
  sampler.sample(1_000_000, () => rng.float())
  Console.print("{sampler.grid.counts.sum()} inside, {sampler.grid.outside} outside")
}
```

| Call | What it does |
|-|-|
| `Affine { xx, xy, yx, yy, dx, dy }` | A map. `Affine.scaling`, `turned`, `moved` and `after` also build one. |
| `base.map_to(placed)` | Fits the map that takes one triangle to another. |
| `Part { name, map, followed_by, weight }` | One copy. It holds the parts in `followed_by`, or by default all of them. `weight` sets how dense it's sampled, and is by default the share of area that the map keeps. |
| `Shape(parts)` | Checks the parts, and fails with the name of one that doesn't shrink. `shape.bounds` is a snug circle around the shape. |
| `shape.view(w, h)`, `shape.view_of(ancestry, w, h)`, `View(center, span, w, h)` | A window of w by h pixels that just fits that circle, or one piece's copy of it, or is on any place. |
| `view.zoomed(factor, anchor)`, `view.panned(offset)` | Another window, with no rounding. `pixel_of` and `point_at` convert positions. |
| `shape.pieces(view, max_radius)` | Every piece whose circle touches the window, split down to `max_radius` pixels. `each_piece` passes them to a closure instead. |
| `piece.circle`, `piece.ancestry()`, `piece.place(point)` | A piece's bounds, its names from the outside in, and where it has a point of the shape. |
| `piece.name_at(depth)` | One of those names, counting from 0, or none if it has none there. |
| `Picture(shape, view)`, `picture.refine(steps)`, `picture.is_finished()` | A picture whose pixels are decided a few steps at a time. `picture.steps` is how many it has taken. |
| `picture.pixel_at(x, y)`, `picture.piece_at(x, y)` | `:undecided`, `:empty` or `:covered(piece)`, or just the piece. `undecided_count()`, `empty_count()` and `covered_count()` count them. |
| `picture.shared_ancestry()` | The longest ancestry that the pieces of all the covered pixels begin with, so far. |
| `Sampler(shape, view)`, `sampler.sample(count, random)` | Adds samples to `sampler.grid`, from your numbers between 0 and 1. Call it again for a finer picture. |

Pieces, pictures and grids are in pixels, with y pointing down, and the plane's y points up.

"Follow" runs along an ancestry, from the outside in: if `b` may follow `a`, then the copy `a` holds a smaller copy `b`. A chaos game applies its maps in the opposite order, so a table that was written for one has to be transposed.

`turned` is exact for any whole multiple of 90 degrees. Other angles are rounded, so copies that should meet can part or overlap past a zoom of about 1e16.

Samples are aimed at the window, so usually most land in it, at any zoom. If not even one in a hundred would, `Sampler` spends more of its `max_steps` on aiming, which can take seconds, and fails with `too_many_steps` if they run out. `grid.outside` therefore counts misses, and doesn't measure the rest of the shape. `sampler.log_share()` says how much of the shape is being sampled.

A window shows the shape if some point of the shape is inside it by more than a thousandth of its shorter side. Then either about one sample in a hundred or more lands, with the right densities, or `Sampler` fails. Samples that are only rounded onto the edge from outside don't count. If a far heavier part is right on the edge, as at a seam of a weighted square, the failure is `crowded_edge`. Don't give it more steps, but try moving the window a little away from that part. A window that's only beside the shape, or that the shape only grazes, doesn't fail that way.

Aiming can take about a gigabyte, and can fail for a window that a picture shows easily:
- **Where copies overlap heavily.** For a square of four parts that scale by 0.75, in `View(Point(0.4, 0.3), 0.001, 400, 300)`, `Sampler` takes 3 s and 940 MB, and fails with `too_many_steps`. A smaller `max_steps` takes less.
- **On a deep piece of a squashed shape.** For the fern's `view_of` its right leaflet 100 times over, at 200 by 150, it fails that way after half a minute. The picture takes 8 ms.

Each sample is made from an earlier point, by choosing parts until they've shrunk it by a tenth or more. So a grid is about as even with a slow spiral, or with thousands of `followed_by` lists, as with an ordinary shape, though a sample may take many of your numbers. None is thrown away, and they start from a fixed point, so the first few dozen leave a trail.

That choosing is cut short if several heavy parts all scale by more than about 0.9999, or a single one by more than about 0.99999999. Then the samples wander slowly, the trail can be millions long, and `Sampler` usually fails with `too_many_steps` unless the whole shape is in the window.

Copies that overlap or are squashed flat, as on a fern's stem, can put billions of pieces in a zoomed window. A search then fails with `too_many_steps`, and never returns just some of them. A picture can usually show such a window. A search's `max_steps` is ten million unless you pass another. In a deep zoom, those can take half a minute or more, so an interactive program should pass fewer.

On one core, a piece takes about 0.1 µs and a sample 30 ns, or several times that in a grid of gigabytes. A sample takes about 1 µs with thousands of `followed_by` lists or with several heavy parts that scale by 0.999, and 5 µs or more if they scale by 0.9999. Reaching a zoom of 1e300 takes about 0.1 s. A view never rounds, so its cost grows with the square of its history: 40,000 calls of `zoomed` take 11 s in all, and `view_of` takes 3 s for 16,000 names.

## The circle around a shape
`shape.bounds` holds every point of the shape, and its radius is at most 2% more than that of the smallest circle that does. A copy that you've forbidden takes up no room, and weights make no difference. The dragon or the maple leaf takes about a millisecond.

Each shape also has an *enclosing circle*, which every map takes into itself. That one ignores restrictions, and can be far larger. `shape.bounds` is never larger than it, and may be as loose as it only for these shapes:

- **One that's too small for floats to measure.** Its radius is under 1e-150, as a single point's is, or under 1e-13 of its distance from the origin. The same goes for one that reaches past the largest float.
- **One with a part that shrinks by under one in a trillion,** if an ancestry can have that part again and again, since rounding could then build up to over 1%.
- **One whose circle takes too long to find.** The search then gives up, usually after about a second, though it can take 3 s. It counts work and not time, so the same parts in the same order always give the same circle. Another order can give a slightly different one.

The search never gives up on a shape that fits a row of this table, in any order, though making one at its limits can take up to about 5 s. Count a link for each part, and for each name in each different `followed_by` list.

| No part's `stretch()` is above | And the links are at most |
|-:|-:|
| 0.99 | 100 |
| 0.9 | 5,000 |
| 0.5 | 50,000 |

Many other shapes are snug too, such as a spiral with one part that scales by 0.999999. Those where it gives up typically have several parts that scale by 0.999 or more, and either turn by a few degrees or may not follow themselves. It also gives up on 1,000 parts that each forbid a different one.

A piece's circle is a copy of the enclosing circle. So where that's loose, a view of the whole shape or of one piece needs more pieces than the shape's size suggests. Take a square and one copy beside it, whose part `e` may not follow any part, at 800 by 600:

| `e` scales by | The enclosing circle is larger by | A picture takes | Also |
|-|-:|-:|-|
| 0.9 | 6.5 times | 3.6 million steps, 0.5 s | `pieces` of half a pixel need more than the default `max_steps`. |
| 0.999 | 630 times | 29 million steps, 4 s | |
| 0.999999999 | 630 million times | not finished in 30 s | `Sampler` fails with `too_many_steps`. |

## Pictures
This colors each pixel by its first name after the shared ones, and then dives into the piece at a pixel.

```stet
import scope/fractal { Affine, Part, Picture, Point, Shape, View }

fn draw(shape: Shape, view: View) -> Picture {
  var picture = Picture(shape, view)
  while not picture.is_finished() {
    picture.refine(100_000)  // An interactive program would show it, or give up, between calls.
  }

  depth = picture.shared_ancestry().size
  for y in 0..picture.height {
    var line = ""
    for x in 0..picture.width {
      line.add(match picture.pixel_at(x, y) {
        :covered(piece) => piece.name_at(depth) else "#"
        :empty => "."
        :undecided => "?"
      })
    }

    Console.print(line)
  }

  picture
}

fn main() {
  shape = Shape([
    Part { name: "L", map: Affine.scaling(0.5) },
    Part { name: "R", map: Affine.scaling(0.5, toward: Point(1, 0)) },
    Part { name: "T", map: Affine.scaling(0.5, toward: Point(0, 1)) },
  ])

  picture = draw(shape, View(Point(0, 0), 1e-300, 32, 32))
  if picture.piece_at(20, 15) is some(piece) {
    _ = draw(shape, shape.view_of(piece.ancestry(), 32, 32))
  }
}
```

A pixel that has a point of the shape is never empty. A covered pixel's piece is one that `pieces` has for a `max_radius` of 0.5, its circle touches the pixel, and no earlier piece has a point there. A pixel that only a circle touches may be covered or empty. A pixel that's decided never changes, and the finished picture is the same however you share out the steps. Weights make no difference.

Ask for `shared_ancestry` once, as above, since it lists every name. After that, `name_at` is as quick for a picture's pieces at a zoom of 1e300 as with none, even where they share no names. For a piece from `pieces`, it takes longer the more often the name changes after the one that you ask for.

A copy is skipped, with all that it holds, once a close bound around it has no pixel that's still undecided. So hidden copies usually cost next to nothing. On one core, a step takes about 0.3 µs. One at a copy that's tens of millions of pixels across takes 3 to 10 µs at a zoom of up to 1e300, and one at a tall copy may look at each of its rows.

| Picture | Steps | Time |
|-|-:|-:|
| The fern's stem at a span of 1e-50, 65 by 65 | 1,900 | 7 ms |
| The whole fern, 800 by 600 | 550,000 | 0.2 s |
| The whole maple leaf, 800 by 600 | 1.9 million | 0.5 s |
| Inside the maple leaf at a span of 1e-16, 400 by 300 | 2.1 million | 0.8 s |
| Inside a square of four parts that scale by 0.75, at a span of 1e-16, 400 by 300 | 4 million | 1.2 s |

**Very long ancestries cost memory,** even in a small picture: about 320 bytes for each name of the longest, and up to 3 KB in a deep zoom. A step adds at most one name, so you can limit that by the steps that you give. NOTES.md has the whole rule. Take a spiral whose one part scales by s and turns, and whose other scales by 0.02.

| s | View | Memory |
|-|-|-:|
| 0.9999 | The whole shape, 200 by 150 | 20 MB |
| 0.999999 | The same, after ten million steps | 1.6 GB |
| 0.9999999 | The same, after ten million steps, which take 2 s | 3 GB |
| 0.997 | Its eye at a span of 1e-300, 32 by 32 | 400 MB |

Some overlaps still cost too much, because many hidden copies are so near an undecided pixel that their bounds reach it. Heavy overlap can stall even an unzoomed picture. Until such a picture is finished, its empty pixels are undecided.

| What's slow | Example | Steps | Time |
|-|-|-:|-:|
| Many copies beside an empty pixel, in a hole or a notch of the shape or one that a restriction leaves | A gasket with each part listed twice, whole, 800 by 600 | 7.9 million | 1.7 s |
| | Its corner at a span of 1e-10, 64 by 64 | over 200 million | not finished in 60 s |
| Many copies along a straight edge, past a zoom of about 1e13, unless they're in a flat part | A line of two parts that scale by 0.75, at a span of 1e-14, 800 by 9 | 460,000 | 3 s |
| | The same at 1e-15 | over 10 million | not finished in 60 s |
| Very heavy overlap, at any zoom | A triangle of three parts that scale by 0.9, whole, 200 by 150 | over 500 million | not finished in 85 s |
| | A line of two parts that scale by 0.99, whole, 200 by 150 | over 500 million | not finished in 85 s |
| Heavy overlap along an edge that's slanted in the whole shape | Inside a triangle of three parts that scale by 0.75, at a span of 1e-16, 400 by 300 | 78 million | 22 s |
| Overlapping copies that a very deep zoom has drawn out into needles | Inside the maple leaf at a span of 1e-100, 400 by 300 | 3.8 million | 3.4 s |
| | The same at 1e-300 | 8.7 million | 58 s |

## What's proved
Each proof is about calls that return, and takes floats as they really round. None says that a call can't panic. None says that a search succeeds, either: when it fails with `too_many_steps`, `too_fine` or `crowded_edge` is only tested.

**Shrinking**
- A shape has no map whose `stretch()` is 1 or more. If the maps are finite, it's refused as not shrinking exactly when one has such a stretch, and the name is that of such a part.
- No part of a shape lengthens any line by as much as one part in 1e14.
- A scaled rotation or reflection whose stretch is below 1 shrinks, with no allowance at all. For other maps, that last part in 1e14 is only tested.

**The circle**
- The radius of `shape.bounds` is never more than the enclosing circle's, and its numbers are finite. That it holds the shape, and is snug, is only tested.
- The search for it doesn't give up on a shape that the program finds to fit the table above. Finding that, and how long the search takes, is only tested.

**Turning**
- Turning a finite map by 90 degrees only swaps its numbers and changes their signs. Four turns by the same multiple of 90 degrees give the same map back. What a single turn by another multiple gives is only tested.

**Pieces**
- No piece that `pieces` returns has a radius above `max_radius`.
- Every piece's ancestry obeys the restrictions, and `view_of` accepts exactly the ancestries that do.
- `pieces` skips no copy that's allowed, is small enough and is found to touch the window, at any zoom. It returns that copy, or one that holds it.
- Each piece has the circle that's worked out from its ancestry, and was found to touch the window.
- Pieces are ordered by ancestry, with parts in the order that you gave them. None is repeated or is inside another.
- `name_at` gives the name that's at that depth in a piece's ancestry, or none if there isn't one.

**Pictures**
- A covered pixel's piece is an allowed copy, with the circle that's worked out from its ancestry. Its radius is at most half a pixel, and it was found to touch that pixel.
- If an allowed copy that's as small as that is found to reach a pixel, that pixel is never empty and never shows a later piece, at any zoom and after any number of steps.
- A pixel that's decided never changes, and none is empty until the picture is finished.
- `refine` counts no more steps than it's given, and no fewer unless it finishes or fails.

**Grids**
- The counts in a grid, plus the samples outside it, equal the samples recorded, and none is negative. A call of `sample` that succeeds records just as many as were asked for, whatever the numbers are.
- Samples are aimed at every allowed copy that's found to be wholly inside the window, or at one that holds it. How many each gets, and where they land, is only tested.

**What "found" leaves out.** The program works out a circle for a copy and for each copy that holds it, and checks them all against the window. A picture also works out closer bounds, and checks those and the small circles against the pixel. The proofs take those answers as given. So it's only tested that the circles and bounds hold the true copies, and that a copy is found where it truly is. That means two of the main rules rest on tests as well as proofs: that no piece which truly touches the window is missing, and that a pixel with a point of the shape is never empty.

The check of one circle against the window does have a proof: it never turns away a circle that has a point of the window in it, for numbers up to 1e12. That proof leaves out the circle of the whole shape, and those of the outer copies in a deep zoom.

## What's only tested
These are compared with a model in exact arithmetic:
- A map at the very edge of shrinking is accepted only if it shrinks in every direction.
- Each map takes the enclosing circle into itself, so it holds the shape.
- No point of a shape is outside `shape.bounds`, even if the shape is tiny, huge or far from the origin.
- The bound on rounding covers the real error, even when it builds up over hundreds of steps.
- Each piece's circle holds the true one, no piece whose true circle touches the window is missing, and none is split more than it has to be. That includes deep zooms where restricted copies meet, and shapes from about 1e-120 to 1e307 across.
- A picture has no empty pixel where a piece has a point, and shows that piece or an earlier one there. Each piece that it shows is one that `pieces` returns, and touches its pixel.
- A fitted map takes each corner to where it was placed, apart from the rounding of its six numbers.

That `shape.bounds` is within 2% of the smallest is tested against a plain search in floats, and against known answers. It's also only tested that weights make no difference to it. Scripts in test/ time a shape for each row of the table, and check rings of parts at its limits in three orders.

These are tested against known answers: that valid shapes are accepted, the other refusals, moving and framing views, `piece.place`, the pixel that a sample lands in, densities, that enough samples land in a window that shows the shape or else it's refused, and that one beside the shape isn't. So is that a grid is even, for many ways of writing the same restrictions, and that samples land steadily in the eye of a spiral. `each_piece` takes the same steps as `pieces`, and is tested to give the same pieces.

For pictures, it's only tested that they finish, how many steps that takes, that sharing out the steps makes no difference, and that the counts and the shared ancestry agree with the pixels. Scripts in test/ time the coloring and the steps of a deep zoom, check spirals' memory against the rule in NOTES.md, and draw in the widest and the tallest window.

Some things are only checked at run time, by a panic: that `count_at`, `pixel_at` and `piece_at` are given a pixel of the window, and that indexes and sums are in range.
