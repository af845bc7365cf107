# Reviews

## 2027-01-07, at 2ca3864
Two bugs were found. Both were seen from a small caller of the package as it's committed.

### Bug 1: the circle is loose for shapes that README.md says are always snug
**Input.** There are n parts, with no restrictions. Part i, for i from 0 to n - 1 in that order, is `Affine { xx, yy, dx: k * t.cos(), dy: t.sin() }`, where `t = tau * F64(i) / F64(n)`.

| n | xx | yy | k | Row of README.md's table | Smallest radius | `bounds.radius` | Over by |
|-:|-:|-:|-:|-|-:|-:|-:|
| 100 | -0.989 | -0.988 | 0.9 | 0.99 and 100 links | 83.33 | 90.91 | 9% |
| 5,000 | 0.89 | 0.86 | 0.5 | 0.9 and 5,000 links | 7.143 | 9.091 | 27% |
| 25,000 | 0.49 | 0.25 | 0.5 | 0.5 and 50,000 links | 1.334 | 1.961 | 47% |

**The right answer** is a radius within 2% of the smallest. README.md says "The search only gives up on a shape that fits no row of this table", and each of these fits one. So rule 12 of NOTES.md, which is the ticket's first "must hold", applies. The smallest radii are worked out apart from the program, as the most that the sum over j ≥ 0 of `hypot(k * xx^j * cos(a), yy^j * sin(a))` comes to at any angle a.

**What it did.** After 1 to 1.5 s, `Shape(parts)` gave the enclosing circle, with no warning. The same parts in a shuffled order got 83.62, 7.206 and 1.345, in 0.1 to 0.9 s.

### Bug 2: a small picture of a slow spiral takes gigabytes
**Input.** Part a is `Affine.scaling(s).turned(17)`, and part b is `Affine.scaling(0.02).moved(Point(1, 0))`. Make `Picture(shape, shape.view(w, h))`, and call `refine`.

| s | Window | Steps | Covered pixels | NOTES.md allows about | Peak memory |
|-:|-|-|-:|-:|-:|
| 0.999 | 800 by 600 | 6.2 million, finished | 77,088 | 27 MB | 116 MB |
| 0.9999 | 200 by 150 | 83 million, finished | 17,605 | 4 MB | 1.3 GB |
| 0.999999 | 200 by 150 | the first 10 million | 2,147 | 1 MB | 1.5 GB |
| 0.9999999 | 200 by 150 | the first 10 million | 0 | 1 MB | 3.0 GB |

**The right answer** is what NOTES.md says: "A picture takes 24 bytes for each pixel, and about 200 for each piece that shows." No more pieces can show than there are covered pixels. README.md gives a spiral at 0.999999 as an example of a snug shape, and doesn't list spirals among the costly pictures.

**What it did.** It took from 4 to over 1,000 times that much, and the last two rows got there in about 2 s. A user who sizes a picture by that rule can run out of memory, which stops the program.

### For the owner to decide
README.md or NOTES.md names the first three gaps, and they could still hurt a user.
1. **Should the whole-shape view always be cheap?** Take the ticket's case 4 at 800 by 600. If e scales by 0.99, `pieces` with a `max_radius` of 5 fails with `too_many_steps`. At 0.999, so does a `max_radius` of 50. At 0.99999 the picture isn't finished after 100 million steps (16 s), and at 0.999999999 `Sampler` fails. The shape is two plain squares each time.
2. **Is it all right that overlap can stall an unzoomed picture?** The parts (0.85, 0, 0, 0.85, -0.04, -0.056), (0.85, 0, 0, 0.85, 0.004, 0.044) and (-0.21, -0.42, 0.34, -0.32, 0.73, 0.14) take 217 million steps (38 s) at only 200 by 150. That was one in 600 random shapes. Until a picture finishes, none of its pixels is empty.
3. **Is it all right that a deep piece of a squashed shape can't be sampled?** For the Barnsley fern's `view_of` its right leaflet 100 times, at 200 by 150, `Sampler` fails with `too_many_steps`, though the picture takes 8 ms. So did 27 of some 400 random pieces, all at 40 or 200 names deep.
4. **Does "the same parts always give the same circle" cover another order?** Today it doesn't. The dragon's radius is 0.79460, or 0.79410 with its two parts swapped.
5. **Is 3 s "about a second"?** Giving up on a snug circle took 2.6 and 3.3 s for two random shapes of four parts, each with a part that shrinks by under one in a trillion.

### What else was tried, with nothing found
- The circles of 6,000 random shapes, against a separate search for their points. They were restricted, flat, mirrored, on or near a line, from 1e-148 to 1e306 across, and up to 1e12 radii from the origin. Each held its shape, and was within 2% unless it was too small to measure.
- 3,000 shapes whose parts may shrink by as little as 5e-15. None panicked, and no exactly computed point was outside its circle.
- Pictures and pieces of some 2,000 shapes, framed up to 60 names deep, against 879,000 points of known ancestry. No such pixel was empty or showed a later piece, and each point was in just one piece.
- Densities of some 400 weighted shapes, most of them restricted, against independent draws.
- Single points, a window of one pixel, zooms of 5e-324 and 1e308 twice over, a `max_radius` that's zero, infinite or not a number, the largest `max_steps`, and 100,000 fitted triangles.
