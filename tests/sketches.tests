// Shapes that are made from generated values.

import fractal { Part, Shape }
import ../model { Drawn }

// Returns the names of those of `count` parts whose bits are set. Part i is named i, and has bit i.
pub fn names_in(bits: u8, count: Size) -> List<Text> {
  List.filled_by(count, i => i).filter(i => (bits >> i) & 1 == 1).map(i => "{i}")
}

// Bit i of `allowed` lets part i follow. If that leaves none, there's no restriction.
pub data Sketch { drawn: Drawn, allowed: u8 }
pub type Sketches = List<Sketch> where 1 <= it.size <= 3

pub fn sketched(sketches: Sketches) -> Shape {
  Shape(List.filled_by(sketches.size, at => {
    names = names_in(sketches[at].allowed, sketches.size)
    followed_by = if names.is_empty() { none } else { some(names) }
    Part { name: "{at}", map: sketches[at].drawn.map(), followed_by }
  }))
}
