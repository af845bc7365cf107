// Helpers that finish and read pictures.

import fractal { Picture, Shape, View }

const most_steps = 10_000_000

// Returns a finished picture, which mustn't take over ten million steps.
pub fn finished(shape: Shape, view: View, at_a_time: Size = most_steps) -> Picture {
  var picture = Picture(shape, view)
  while not picture.is_finished() and picture.steps < most_steps { picture.refine(at_a_time) }
  expect picture.is_finished()
  picture
}

// Returns how many pixels are undecided, empty and covered.
pub fn kinds(picture: Picture) -> (Int, Int, Int) {
  (picture.undecided_count(), picture.empty_count(), picture.covered_count())
}

// Returns a pixel's ancestry, or else its kind in brackets.
pub fn label_at(picture: Picture, x: Int, y: Int) -> Text {
  match picture.pixel_at(x, y) {
    :undecided => "(undecided)"
    :empty => "(empty)"
    :covered(piece) => piece.ancestry().join("/")
  }
}

pub fn labels(picture: Picture) -> List<Text> {
  List.filled_by(picture.width * picture.height, i => {
    label_at(picture, i % picture.width, i / picture.width)
  })
}
