// Tells what's inside a window from what's only on its edge.

part of aiming

// What's outside the window by less than this many pixels is at its very edge, where `max_steps`
// isn't spent. With no margin at all, a shape that lies along an edge would be split forever.
fn edge_margin(view: View) -> F64 { F64(min(view.width, view.height)) / 4096.0 }

// A length is clear of rounding if it's this many times the error.
const clear_factor = 1024.0

// Returns how many pixels rounding may move a point of any of the regions.
fn blur(regions: [Region]) -> F64 {
  proved require every region in regions { not region.is_huge() }
  claim result >= 0.0

  var largest = 0.0
  for region in regions {
    if region.placement().error > largest { largest = region.placement().error }
  }

  largest
}

// Where there are too many copies to split them all, a search follows this many at a time.
const followed_copies = 1000

// Whether some point of the shape is inside the window by more than a thousandth of its shorter
// side. It's unsettled if there were too few steps to tell.
type Presence = shown | absent | unsettled

// `regions` has to hold all that the window shows.
fn presence(shape: Shape, view: View, regions: [Region], steps: Size) -> Presence {
  proved require every region in regions { region.is_placed(shape, view) }

  answer = look_for_point(shape, view, regions, steps)
  if answer is not :unsettled { return answer }

  // Too many copies line a long window to split them all, but a few may do to find a point. Those
  // are drawn from the roots, since nearly all of `regions` are on the heavy side of a seam.
  var search = Search(shape, view, steps)
  roots = search.roots() catch _ { return :unsettled }
  match look_for_point(shape, view, roots, steps, breadth: followed_copies) {
    :shown => :shown
    :absent | :unsettled => :unsettled
  }
}

// Looks for such a point in smaller and smaller copies. Given a `breadth`, it splits only about
// that many in each round, and so it may call the shape absent when it isn't.
fn look_for_point(
  shape: Shape,
  view: View,
  regions: [Region],
  steps: Size,
  breadth: Size? = none,
) -> Presence {
  proved require every region in regions { region.is_placed(shape, view) }

  inset = F64(min(view.width, view.height)) / 1000.0
  on_shape = shape.unit_recipe().first_points()
  var search = Search(shape, view, steps), rng = seeded.new(0)
  var pending = regions.filter(region => may_reach(region.placement(), view, inset))

  // Each round looks at a point of every region, and then splits them.
  while not pending.is_empty() {
    invariant every region in pending { region.is_placed(shape, view) }

    points = pending.map(region => region.placement().map.apply(on_shape[region.lineage.menu]))
    if points.any(point => depth_in(view, point) > inset) { return :shown }

    var copies = List<Region>()
    for region in pending {
      invariant every inner in copies { inner.is_placed(shape, view) }

      if breadth is some(few) and rng.below(pending.size) >= few { continue }
      search.split(region, edit copies) catch _ { return :unsettled }
    }

    pending = copies.filter(inner => may_reach(inner.placement(), view, inset))
  }

  :absent
}

// Returns a sample of the regions that more steps would lead to. It's only good for a trial, since
// it leaves most of them out.
fn previewed(shape: Shape, view: View, regions: [Region]) -> List<Region> {
  proved require every region in regions { region.is_placed(shape, view) }

  margin = edge_margin(view)
  var search = Search(shape, view, edge_round_steps), rng = seeded.new(0)
  var sample: List<Region> = regions
  while not sample.all(region => is_tight(region.circle(), view, margin)) {
    invariant every region in sample { region.is_placed(shape, view) }

    lottery = Lottery(sample.map(region => region.lineage.log_share))
    var copies = List<Region>()
    for _ in 0..followed_copies {
      invariant every inner in copies { inner.is_placed(shape, view) }

      // They're drawn by their weights, so each one stands for an equal share.
      var drawn = sample[lottery.draw(rng.float())]
      drawn.lineage.log_share = 0.0
      if is_tight(drawn.circle(), view, margin) {
        copies.push(drawn)
      } else {
        search.split(drawn, edit copies) catch _ { return sample }
      }
    }

    sample = copies
  }

  sample
}

// A copy inside a region, with the parts that lead to it from there, and its map to pixels.
type Descent { parts: List<Int>, map: Affine, menu: Int }

// Takes a point from the copy's coordinates to its region's. The maps are applied one at a time, so
// that the point is rounded as a real sample is.
fn Descent.to_region(self, shape: Shape, inner: Point) -> Point {
  var point = inner
  for part in reverse @parts { point = shape.unit_maps[part].apply(point) }
  point
}

// A part that barely shrinks could otherwise make each descent go through millions of parts.
const deepest_descent = 200

// Goes into smaller and smaller copies, chosen by their weights, until one is off the window's
// edges or is nearly as thin as `error`. So a seam on an edge is left to one side of the copy.
fn descend(shape: Shape, view: View, region: Region, error: F64, edit rng: seeded.Rng) -> Descent {
  proved require not region.is_huge()

  var inner = Descent { parts: [], map: region.placement().map, menu: region.lineage.menu }
  while inner.parts.size < deepest_descent
      and axes(inner.map, view).any(axis => axis.crosses_edge(error)) {
    menu = shape.menus[inner.menu]
    part = menu.parts[menu.lottery.draw(rng.float())]
    inner.parts.push(part)
    inner.map = inner.map.after(shape.unit_maps[part])
    inner.menu = shape.menu_after[part]
  }

  inner
}

// Whether a sample is within `error` of an edge, and the small copy that it's in lies beyond that
// edge. `to_middle` leads from the sample to the copy's middle, before `map` takes them to pixels.
// Rounding may hide which side a copy is on, but not which way it extends. One that's flat along
// the edge extends neither way, so its samples are truly on the edge.
fn is_from_outside(view: View, map: Affine, sample: Point, to_middle: Point, error: F64) -> Bool {
  [across, down] = axes(map, view)
  across.leads_out(sample.x, to_middle, error) or down.leads_out(sample.y, to_middle, error)
}

// Returns how far a pixel position is from the window's nearest edge. It's negative outside.
fn depth_in(view: View, point: Point) -> F64 {
  min(min(point.x, F64(view.width) - point.x), min(point.y, F64(view.height) - point.y))
}

// Whether a copy may have a point that's over `inset` pixels inside the window.
fn may_reach(placed: Placement, view: View, inset: F64) -> Bool {
  axes(placed.map, view).all(axis => {
    reach = axis.row.length() + placed.error
    inset - reach < axis.center < axis.end - inset + reach
  })
}

// A copy, seen along one of the window's axes, on which the window goes from 0 to `end`. The copy
// reaches at most the length of `row` from `center`. If it's squashed, that's less than its radius.
type Axis { row: Point, center: F64, end: F64 }

fn axes(map: Affine, view: View) -> [Axis; 2] {
  [
    Axis { row: Point(map.xx, map.xy), center: map.dx, end: F64(view.width) },
    Axis { row: Point(map.yx, map.yy), center: map.dy, end: F64(view.height) },
  ]
}

fn Axis.crosses_edge(self, error: F64) -> Bool {
  reach = @row.length()
  reach > clear_factor * error and min(@center.abs(), (@center - @end).abs()) <= reach + error
}

fn Axis.leads_out(self, position: F64, direction: Point, error: F64) -> Bool {
  change = @row.x * direction.x + @row.y * direction.y
  change.abs() > @row.length() / clear_factor
    and if change < 0.0 { position <= error } else { position >= @end - error }
}
