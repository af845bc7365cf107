// Tries an aim before it's kept. These samples are never recorded, so they don't need the caller's
// numbers.

part of aiming

// The promise is that about one sample in this many lands.
const samples_per_hit = 100

// A trial only succeeds when this many samples have landed.
const wanted_hits = 1000

// A walk can take hundreds of moves, which would make a trial take longer than the round that it
// judges. So it may average this many for each sample, which is a little under `steps_per_sample`.
const moves_per_sample = 16

type Trial {
  samples: Int = 0,
  landed: Int = 0,
  // Those that landed so near an edge that they may belong outside it.
  on_edge: Int = 0,
  // Those that missed by no more than `edge_margin`.
  near_misses: Int = 0,
}

fn Trial.new(shape: Shape, view: View, regions: [Region], samples: Int) -> Trial {
  proved require every region in regions { not region.is_huge() }

  if regions.is_empty() { return Trial { samples } }

  var trial = Trial {}, rng = seeded.new(0), aim = warmed_up(shape, regions, edit rng)
  error = blur(regions)
  most_moves = aim.moves() + moves_per_sample * samples
  loop {
    has_all_samples = trial.samples >= samples
    is_out_of_moves = aim.moves() >= most_moves
    if (has_all_samples or is_out_of_moves) and not trial.may_be_lucky() { return trial }

    sample = aim.next(() => rng.float())
    trial.samples += 1
    if is_fair(sample, regions, view) { trial.count(sample.point, view, error) }
  }
}

fn Trial.count(edit self, point: Point, view: View, error: F64) {
  if lands(point, view) {
    @landed += 1
    if depth_in(view, point) <= error { @on_edge += 1 }
  } else if depth_in(view, point) >= -edge_margin(view) {
    @near_misses += 1
  }
}

fn Trial.has_enough(self) -> Bool { @landed >= @samples / samples_per_hit }

// Whether the aim seems good, but from too few hits to trust. Samples can land a dozen in a row.
fn Trial.may_be_lucky(self) -> Bool { @has_enough() and @landed < wanted_hits }

fn Trial.landed_clear(self) -> Int { @landed - @on_edge }

// If over one hit in this many is on the edge, it takes the closer trial to tell if they're true.
const hits_per_doubtful_hit = 100

fn Trial.is_in_doubt(self) -> Bool { @on_edge > @landed / hits_per_doubtful_hit }

// Whether too few would land clear of the edge, even if the only misses left were the near ones.
fn Trial.is_crowded(self) -> Bool {
  @near_misses + @on_edge > samples_per_hit * (@landed_clear() + 1)
}

// The orbit starts at a fixed point, which is just where people zoom, so it first gets to wander
// for this many samples.
const warm_up_samples = 5000

fn warmed_up(shape: Shape, regions: [Region], edit rng: seeded.Rng) -> Aim {
  proved require every region in regions { not region.is_huge() }

  var aim = Aim(shape, regions)
  for _ in 0..warm_up_samples { _ = aim.next(() => rng.float()) }
  aim
}

// Whether a sample says anything about the rest. A stalled orbit could stay in the window for a
// whole trial and then leave for good, unless the region has nowhere else for it to go.
fn is_fair(sample: Sample, regions: [Region], view: View) -> Bool {
  proved require every region in regions { not region.is_huge() }

  not sample.is_stalled or is_tight(regions[sample.region].circle(), view, edge_margin(view))
}

// The closer trial has samples for this many more hits than it wants, which is over three standard
// deviations. So chance doesn't turn away an aim that just keeps the promise.
const spare_hits = 120

// Samples that are only rounded in from outside draw a false line along the edge, so there may be
// only one for this many true hits.
const hits_per_false_hit = 20

// A slower and closer trial, which leaves out the samples that are only rounded in from outside.
fn enough_truly_land(shape: Shape, view: View, regions: [Region]) -> Bool {
  proved require every region in regions { not region.is_huge() }

  var rng = seeded.new(0), aim = warmed_up(shape, regions, edit rng)
  var landed = 0, rounded_in = 0
  error = blur(regions)
  middles = shape.unit_recipe().middles()
  for _ in 0..samples_per_hit * (wanted_hits + spare_hits) {
    at = aim.choose(rng.float())
    inner = descend(shape, view, regions[at], error, edit rng)
    sample = aim.next_in(at, inner.menu, point => inner.to_region(shape, point), () => rng.float())
    if not (lands(sample.point, view) and is_fair(sample, regions, view)) { continue }

    if is_from_outside(view, inner.map, sample.point, middles[inner.menu] - sample.source, error) {
      rounded_in += 1
    } else {
      landed += 1
    }

    if rounded_in > wanted_hits / hits_per_false_hit { return false }
    if landed == wanted_hits { return true }
  }

  false
}

fn lands(point: Point, view: View) -> Bool {
  0.0 <= point.x < F64(view.width) and 0.0 <= point.y < F64(view.height)
}
