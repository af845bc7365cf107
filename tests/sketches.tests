// Shapes that are made from generated values.

import fractal { Part, Shape }
import ../model { Drawn }

// Bit i of `allowed` lets part i follow. If that leaves none, there's no restriction.
pub data Sketch { drawn: Drawn, allowed: u8 }
pub type Sketches = List<Sketch> where 1 <= it.size <= 3

pub fn sketched(sketches: Sketches) -> Shape {
  Shape(List.filled_by(sketches.size, at => {
    var names = List<Text>()
    for i in 0..sketches.size {
      if (sketches[at].allowed >> i) & 1 == 1 { names.push("{i}") }
    }

    followed_by = if names.is_empty() { none } else { some(names) }
    Part { name: "{at}", map: sketches[at].drawn.map(), followed_by }
  }))
}
