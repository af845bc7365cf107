# Reviews

## 2027-01-07, at 2ca3864
Two bugs were found. Both were seen from a small caller of the package as it's committed.

### Bug 1: the circle is loose for shapes that README.md says are always snug
**Input.** There are n parts, with no restrictions. Part i, for i from 0 to n - 1 in that order, is `Affine { xx, yy, dx: k * t.cos(), dy: t.sin() }`, where `t = tau * F64(i) / F64(n)`.

| n | xx | yy | k | Row of README.md's table | Smallest radius | `bounds.radius` | Over by |
|-:|-:|-:|-:|-|-:|-:|-:|
| 100 | -0.989 | -0.988 | 0.9 | 0.99 and 100 links | 83.33 | 90.91 | 9% |
| 5,000 | 0.89 | 0.86 | 0.5 | 0.9 and 5,000 links | 7.143 | 9.091 | 27% |
| 25,000 | 0.49 | 0.25 | 0.5 | 0.5 and 50,000 links | 1.334 | 1.961 | 47% |

**The right answer** is a radius within 2% of the smallest. README.md says "The search only gives up on a shape that fits no row of this table", and each of these fits one. So rule 12 of NOTES.md, which is the ticket's first "must hold", applies. The smallest radii are worked out apart from the program, as the most that the sum over j ≥ 0 of `hypot(k * xx^j * cos(a), yy^j * sin(a))` comes to at any angle a.

**What it did.** After 1 to 1.5 s, `Shape(parts)` gave the enclosing circle, with no warning. The same parts in a shuffled order got 83.62, 7.206 and 1.345, in 0.1 to 0.9 s.

### Bug 2: a small picture of a slow spiral takes gigabytes
**Input.** Part a is `Affine.scaling(s).turned(17)`, and part b is `Affine.scaling(0.02).moved(Point(1, 0))`. Make `Picture(shape, shape.view(w, h))`, and call `refine`.

| s | Window | Steps | Covered pixels | NOTES.md allows about | Peak memory |
|-:|-|-|-:|-:|-:|
| 0.999 | 800 by 600 | 6.2 million, finished | 77,088 | 27 MB | 116 MB |
| 0.9999 | 200 by 150 | 83 million, finished | 17,605 | 4 MB | 1.3 GB |
| 0.999999 | 200 by 150 | the first 10 million | 2,147 | 1 MB | 1.5 GB |
| 0.9999999 | 200 by 150 | the first 10 million | 0 | 1 MB | 3.0 GB |

**The right answer** is what NOTES.md says: "A picture takes 24 bytes for each pixel, and about 200 for each piece that shows." No more pieces can show than there are covered pixels. README.md gives a spiral at 0.999999 as an example of a snug shape, and doesn't list spirals among the costly pictures.

**What it did.** It took from 4 to over 1,000 times that much, and the last two rows got there in about 2 s. A user who sizes a picture by that rule can run out of memory, which stops the program.

### For the owner to decide
README.md or NOTES.md names the first three gaps, and they could still hurt a user.
1. **Should the whole-shape view always be cheap?** Take the ticket's case 4 at 800 by 600. If e scales by 0.99, `pieces` with a `max_radius` of 5 fails with `too_many_steps`. At 0.999, so does a `max_radius` of 50. At 0.99999 the picture isn't finished after 100 million steps (16 s), and at 0.999999999 `Sampler` fails. The shape is two plain squares each time.
2. **Is it all right that overlap can stall an unzoomed picture?** The parts (0.85, 0, 0, 0.85, -0.04, -0.056), (0.85, 0, 0, 0.85, 0.004, 0.044) and (-0.21, -0.42, 0.34, -0.32, 0.73, 0.14) take 217 million steps (38 s) at only 200 by 150. That was one in 600 random shapes. Until a picture finishes, none of its pixels is empty.
3. **Is it all right that a deep piece of a squashed shape can't be sampled?** For the Barnsley fern's `view_of` its right leaflet 100 times, at 200 by 150, `Sampler` fails with `too_many_steps`, though the picture takes 8 ms. So did 27 of some 400 random pieces, all at 40 or 200 names deep.
4. **Does "the same parts always give the same circle" cover another order?** Today it doesn't. The dragon's radius is 0.79460, or 0.79410 with its two parts swapped.
5. **Is 3 s "about a second"?** Giving up on a snug circle took 2.6 and 3.3 s for two random shapes of four parts, each with a part that shrinks by under one in a trillion.

### What else was tried, with nothing found
- The circles of 6,000 random shapes, against a separate search for their points. They were restricted, flat, mirrored, on or near a line, from 1e-148 to 1e306 across, and up to 1e12 radii from the origin. Each held its shape, and was within 2% unless it was too small to measure.
- 3,000 shapes whose parts may shrink by as little as 5e-15. None panicked, and no exactly computed point was outside its circle.
- Pictures and pieces of some 2,000 shapes, framed up to 60 names deep, against 879,000 points of known ancestry. No such pixel was empty or showed a later piece, and each point was in just one piece.
- Densities of some 400 weighted shapes, most of them restricted, against independent draws.
- Single points, a window of one pixel, zooms of 5e-324 and 1e308 twice over, a `max_radius` that's zero, infinite or not a number, the largest `max_steps`, and 100,000 fitted triangles.

## 2027-01-07, at 151d61b
This review looked mostly at the sampler, at tiles and at deep zooms. Three more bugs were found, each from a program that imports the package as it's committed. The code hasn't changed since the review above, so its two bugs stand too.

### Bug 3: a window full of a slow spiral gets a nearly blank grid, and no failure
**Input.** Part a is `Affine.scaling(0.9999).turned(17)`, and part b is `Affine.scaling(0.01).moved(Point(1, 0))`, with the default weights. The view is `View(Point(0, 0), 1e-5, 64, 64)`. Take ten million samples, with numbers from `random.new(seed)`.

**The right answer** is that about 100,000 or more land, spread over the window, or else that `Sampler` fails. That's rule 7 of NOTES.md, as README.md spells it out. The window shows the shape, since its picture has all 4,096 pixels covered. With b listed before a, the same window gets 9.9 million samples and has some in every pixel, for each seed from 1 to 20.

**What it did.** `Sampler` succeeded. With seed 3, only 2,582 samples landed, all in one pixel, so the window passes for a single point. Each seed from 1 to 20 landed under one in a hundred, and nine of them put all those in one pixel. Spans of 1e-6 and 1e-50 do the same, and so does a span of 0.001 if a scales by 0.99995. README.md warns that the first samples leave a trail, but here the rest of the picture is missing.

### Bug 4: with many different `followed_by` lists, a piece's grid is a few bright specks
**Input.** There are n parts, where n is a power of 4. Part i is named i, and scales by 0.4 toward (i % 2, i / 2 % 2). It may be followed by the parts (4i + j) % n, for j from 0 to 3. That's how a rule about the last few corners is written, though this one forbids none of them. So every n gives the same shape, with the same densities.

Take `view_of` at 400 by 400, for the ancestry that starts at part 1 and goes on by j = 2, 3, 1, 3, 2, 1, 2. For n = 1,024 that's 1, 6, 27, 109, 439, 734, 889, 486. It's the same window for every n, and the shape is in 15,876 of its pixels.

| n | Pixels hit by 100,000 samples | The largest count | Pixels hit by a million | Share of that million that's misplaced |
|-:|-:|-:|-:|-:|
| 4 | 15,184 | 34 | 15,866 | 5% |
| 256 | 4,938 | 93 | 14,560 | 20% |
| 1,024 | 1,483 | 219 | 9,208 | 39% |
| 4,096 | 387 | 548 | 3,351 | 74% |

The last column is the share that would have to move to match a grid of 100 million samples for n = 4. The table is for seed 1, and seeds 2 and 3 give nearly the same.

**The right answer** is about the first row for every n, since README.md promises "the right densities", and these are the same densities.

**What it did.** All the samples landed, with no failure, but in clumps. At n = 1,024, a million samples leave 42% of the shape's pixels at zero, where the average is 63. More samples do help, but that grid is still worse than one of 100,000 samples for n = 4. The only warning in README.md is for parts that barely shrink, and these scale by 0.4.

### Bug 5: a dot in a spiral's eye makes a deep picture take minutes
**Input.** Part a is `Affine.scaling(s).turned(17)`, part b is `Affine.scaling(0.02).moved(Point(1, 0))`, and part dot is `Affine {}`. Finish a picture of `View(Point(0, 0), 1e-300, 32, 32)`.

| s | Steps | Time | Time without the dot |
|-:|-:|-:|-:|
| 0.99 | 207,000 | 9 s | |
| 0.997 | 694,000 | 98 s | 5 s |
| 0.998 | 1,041,000 | 231 s | 6 s |

**The right answer** takes about 10 s for the last row. README.md says that a step takes at most 3 to 10 µs "at a zoom of up to 1e300", and the dot adds no covered pixel. `pieces` lists all 348,931 half-pixel pieces of that window in 2.7 s.

**What it did.** A step took 220 µs on average, and the time grew with about the square of the depth. At that rate, one `refine(100_000)` as in README.md's example holds up an interactive program for over 20 s.

### For the owner to decide
README.md names both kinds of gap, but its examples are deep zooms, and these aren't.

6. **Is it all right that a plain line or triangle can't be drawn even whole?** Both are at 200 by 150, and neither was finished after 500 million steps (85 s). Three parts that scale by 0.9 toward (0, 0), (1, 0) and (0.5, 0.866) had 169 of some 7,600 pixels covered. Two that scale by 0.99 toward (0, 0) and (1, 0) had 110 covered, though README.md only lists such a line "past a zoom of about 1e13". At 0.97 it takes 8 ms. This is a worse case of question 2.
7. **Is it all right that overlap stops the sampler at a zoom of only 1,000?** Take the square of four parts that scale by 0.75, in `View(Point(0.4, 0.3), 0.001, 400, 300)`. `Sampler` fails with `too_many_steps`, after 3 s and 900 MB. Neither README.md nor NOTES.md says that making a sampler can take that much memory.

### What else was tried, with nothing found
- Twelve well-known shapes in 8 by 8 tiles, against one view of the whole. No tile was refused or had a sample in an empty pixel, and each tile's share by `log_share` agreed. Five pixels of the pictures differed, out of 786,000, and those weren't traced.
- 6,000 random shapes in windows up to 2,048 by 6 and a zoom of 2^24, half of them with an edge or the middle on a seam. They had flat and single-point parts, restrictions, and weights from 1e-100 to 1e100. About 3% were refused, and none panicked. No other grid was blank where its picture showed the shape, or disagreed with a window twice as wide.
- 20,000 fitted triangles and 40,000 calls of `pixel_of` and `point_at`, with numbers of every size, against exact fractions. Each was the nearest float, or was rightly refused.
- 64 tiles drawn at once in tasks, a picture copied midway and finished apart, names that are empty or have a slash or a newline, and README.md's two examples, imported by `stet add`.
