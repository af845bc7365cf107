// Tries an aim before it's kept. These samples are never recorded, so they don't need the caller's
// numbers.

part of sampler

type Trial { samples: Int, landed: Int = 0 }

fn Trial.new(shape: Shape, view: View, regions: [Region], samples: Int) -> Trial {
  var trial = Trial { samples }
  if regions.is_empty() { return trial }

  // The orbit starts at a fixed point, which is just where people zoom, so it first gets to wander.
  var aim = Aim(shape, regions), rng = seeded.new(0)
  for turn in 0..2 * samples {
    point = aim.next(shape, turn, () => rng.float())
    if turn >= samples and lands(point, view) { trial.landed += 1 }
  }

  trial
}

fn Trial.has_enough(self) -> Bool { @landed >= @samples / 100 }

// A longer trial, for when a refusal depends on it. It asks for a little under one in a hundred, so
// that chance doesn't turn away an aim that has that many.
fn enough_truly_land(shape: Shape, view: View, regions: [Region]) -> Bool {
  trial = Trial(shape, view, regions, samples: 100_000)
  trial.landed >= trial.samples / 112
}

fn lands(point: Point, view: View) -> Bool {
  0.0 <= point.x < F64(view.width) and 0.0 <= point.y < F64(view.height)
}
