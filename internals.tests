// What the tests in tests/ need of a shape, and its users can't see.

import ./geometry { Circle }
import ./shape { Shape }

// Returns the circle that a piece's circle is a copy of.
pub fn enclosing(shape: Shape) -> Circle { shape.enclosing }
