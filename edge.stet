// Tells what's inside a window from what's only on its edge.

part of sampler

// A length is clear of rounding if it's this many times the error.
const clear_factor = 1024.0

// Returns how many pixels rounding may move a point of any of the regions.
fn blur(regions: [Region]) -> F64 {
  var largest = 0.0
  for region in regions {
    if region.placement.error > largest { largest = region.placement.error }
  }

  largest
}

// Whether some point of the shape is inside the window by more than a thousandth of its shorter
// side, or none if `steps` is too few to tell. `regions` has to hold all that the window shows.
fn shows_shape(shape: Shape, view: View, regions: [Region], steps: Size) -> Bool? {
  proved require every region in regions { region.is_true(shape, view) }

  inset = F64(min(view.width, view.height)) / 1000.0
  on_shape = Orbit(shape).points
  var search = Search(shape, view, steps)
  var pending = regions.filter(region => may_reach(region.placement, view, inset))

  // Each round looks at a point of every region, and then splits them all.
  while not pending.is_empty() {
    invariant every region in pending { region.is_true(shape, view) }

    points = pending.map(region => region.placement.map.apply(on_shape[region.lineage.menu]))
    if points.any(point => depth_in(view, point) > inset) { return true }

    var copies = List<Region>()
    for region in pending {
      invariant every inner in copies { inner.is_true(shape, view) }

      search.split(region, edit copies) catch _ { return none }
    }

    pending = copies.filter(inner => may_reach(inner.placement, view, inset))
  }

  false
}

// Returns how far a pixel position is from the window's nearest edge. It's negative outside.
fn depth_in(view: View, point: Point) -> F64 {
  min(min(point.x, F64(view.width) - point.x), min(point.y, F64(view.height) - point.y))
}

// Whether a copy may have a point that's over `inset` pixels inside the window.
fn may_reach(placed: Placement, view: View, inset: F64) -> Bool {
  axes(placed.map, view).all(axis => {
    reach = axis.row.length() + placed.error
    inset - reach < axis.center < axis.end - inset + reach
  })
}

// A copy, seen along one of the window's axes, on which the window goes from 0 to `end`. The copy
// reaches at most the length of `row` from `center`. If it's squashed, that's less than its radius.
type Axis { row: Point, center: F64, end: F64 }

fn axes(map: Affine, view: View) -> [Axis; 2] {
  [
    Axis { row: Point(map.xx, map.xy), center: map.dx, end: F64(view.width) },
    Axis { row: Point(map.yx, map.yy), center: map.dy, end: F64(view.height) },
  ]
}
