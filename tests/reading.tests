// Helpers that make and read grids and pictures.

import fractal { Picture, Sampler, Shape, View, default_max_steps }
import random

// Returns a sampler that has taken `count` samples, always from the same random numbers.
pub fn sampled(
  shape: Shape,
  view: View,
  count: Size = 100_000,
  max_steps: Size = default_max_steps,
) -> Sampler {
  var rng = random.new(1), sampler = Sampler(shape, view, max_steps)
  sampler.sample(count, () => rng.float())
  sampler
}

const most_steps = 10_000_000

// Returns a finished picture, which mustn't take over ten million steps.
pub fn finished(shape: Shape, view: View, at_a_time: Size = most_steps) -> Picture {
  var picture = Picture(shape, view)
  while not picture.is_finished() and picture.steps < most_steps { picture.refine(at_a_time) }
  expect picture.is_finished()
  picture
}

// Returns how many pixels are undecided, empty and covered.
pub fn kinds(picture: Picture) -> (Int, Int, Int) {
  (picture.undecided_count(), picture.empty_count(), picture.covered_count())
}

// Returns a pixel's ancestry, or else its kind in brackets.
pub fn label_at(picture: Picture, x: Int, y: Int) -> Text {
  match picture.pixel_at(x, y) {
    :undecided => "(undecided)"
    :empty => "(empty)"
    :covered(piece) => piece.ancestry().join("/")
  }
}

pub fn labels(picture: Picture) -> List<Text> {
  List.filled_by(picture.width * picture.height, i => {
    label_at(picture, i % picture.width, i / picture.width)
  })
}
