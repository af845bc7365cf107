// Tries an aim before it's kept. These samples are never recorded, so they don't need the caller's
// numbers.

part of sampler

type Trial {
  samples: Int,
  landed: Int = 0,
  // Those that landed so near an edge that they may belong outside it.
  on_edge: Int = 0,
  // Those that missed by no more than `edge_margin`.
  near_misses: Int = 0,
}

fn Trial.new(shape: Shape, view: View, regions: [Region], samples: Int) -> Trial {
  proved require every region in regions { not region.is_huge() }

  if regions.is_empty() { return Trial { samples } }

  var trial = Trial { samples: 0 }, rng = seeded.new(0), aim = warmed_up(shape, regions, edit rng)
  error = blur(regions)

  // If walks are long, it makes do with fewer samples. But those can land a dozen in a row, so an
  // aim that seems good is always tried until that can't be luck.
  most_moves = aim.orbit.moves + 16 * samples
  while (trial.samples < samples and aim.orbit.moves < most_moves)
      or (trial.has_enough() and trial.landed < wanted_hits) {
    trial.samples += 1
    region = regions[aim.lottery.draw(rng.float())]
    point = region.placement().map.apply(aim.orbit.advance(region.lineage.menu, () => rng.float()))
    if not is_fair(aim.orbit, region, view) { continue }

    if lands(point, view) {
      trial.landed += 1
      if depth_in(view, point) <= error { trial.on_edge += 1 }
    } else if depth_in(view, point) >= -edge_margin(view) {
      trial.near_misses += 1
    }
  }

  trial
}

fn Trial.has_enough(self) -> Bool { @landed >= @samples / 100 }

fn Trial.is_in_doubt(self) -> Bool { @on_edge > @landed / 100 }

// Whether too few would land clear of the edge, even if the only misses left were the near ones.
fn Trial.is_crowded(self) -> Bool { @near_misses + @on_edge > 100 * (@landed - @on_edge + 1) }

// The orbit starts at a fixed point, which is just where people zoom, so it first gets to wander.
fn warmed_up(shape: Shape, regions: [Region], edit rng: seeded.Rng) -> Aim {
  proved require every region in regions { not region.is_huge() }

  var aim = Aim(shape, regions)
  for _ in 0..first_round_steps / 20 { _ = aim.next(() => rng.float()) }
  aim
}

// Whether the latest sample says anything about the rest. A stalled orbit could stay in the window
// for a whole trial and then leave for good, unless the region has nowhere else for it to go.
fn is_fair(orbit: Orbit, region: Region, view: View) -> Bool {
  proved require not region.is_huge()

  not orbit.is_stalled or is_tight(region.circle(), view, edge_margin(view))
}

// A trial only succeeds when this many samples have landed. A closer one may take a little over a
// hundred times as many, so that chance doesn't turn away an aim that lands one in a hundred.
const wanted_hits = 1000
const most_samples = 112 * wanted_hits

// A slower and closer trial, which leaves out the samples that are only rounded in from outside.
// Those draw a false line along the edge, so it also allows no more than one to twenty true ones.
fn enough_truly_land(shape: Shape, view: View, regions: [Region]) -> Bool {
  proved require every region in regions { not region.is_huge() }

  var rng = seeded.new(0), aim = warmed_up(shape, regions, edit rng)
  var landed = 0, rounded_in = 0
  error = blur(regions)
  middle_of = shape.unit_recipe().middles()
  for _ in 0..most_samples {
    region = regions[aim.lottery.draw(rng.float())]
    inner = descend(shape, view, region, error, edit rng)
    start = aim.orbit.advance(inner.menu, () => rng.float())

    // The maps are applied one at a time, so that the point is rounded as a real sample is.
    var point = start
    for part in reverse inner.parts { point = shape.unit_maps[part].apply(point) }
    point = region.placement().map.apply(point)
    if not (lands(point, view) and is_fair(aim.orbit, region, view)) { continue }

    if is_from_outside(view, inner.map, point, middle_of[inner.menu] - start, error) {
      rounded_in += 1
    } else {
      landed += 1
    }

    if rounded_in > wanted_hits / 20 { return false }
    if landed == wanted_hits { return true }
  }

  false
}

fn lands(point: Point, view: View) -> Bool {
  0.0 <= point.x < F64(view.width) and 0.0 <= point.y < F64(view.height)
}
