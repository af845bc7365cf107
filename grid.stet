// Counts the samples that land in each pixel of a window.

import ./geometry { Point }
import ./view { Side }

pub type Grid {
  pub readonly width: Side,
  pub readonly height: Side,
  // A count for each pixel, row by row from the top.
  pub readonly counts: List<Int>,
  pub readonly outside: Int,
  pub readonly recorded: Int,
}
  claim @counts.sum() + @outside == @recorded
  claim @outside >= 0 and every count in @counts { count >= 0 }
  claim @counts.size == @width * @height

internal fn Grid.new(width: Side, height: Side) -> Grid {
  claim result.recorded == 0

  Grid { width, height, counts: List.filled(width * height, 0), outside: 0, recorded: 0 }
}

// Returns the count of the pixel whose top left corner is at (x, y).
pub fn Grid.count_at(self, x: Int, y: Int) -> Int {
  require 0 <= x < @width, 0 <= y < @height

  @counts[y * @width + x]
}

// Records a sample at a pixel position. A pixel has its left and top edges, and not the other two.
internal fn Grid.record(edit self, sample: Point) {
  claim @recorded == old @recorded + 1
  claim (@outside == old @outside)
    == (0.0 <= sample.x < F64(@width) and 0.0 <= sample.y < F64(@height))

  if 0.0 <= sample.x < F64(@width) and 0.0 <= sample.y < F64(@height) {
    x = sample.x.to_int(0, @width - 1) else panic("it's inside the grid")
    y = sample.y.to_int(0, @height - 1) else panic("it's inside the grid")
    @counts[y * @width + x] += 1
    @recorded += 1
  } else {
    @record_outside(1)
  }
}

internal fn Grid.record_outside(edit self, samples: Size) {
  claim @recorded == old @recorded + samples and @outside == old @outside + samples

  @outside += samples
  @recorded += samples
}
