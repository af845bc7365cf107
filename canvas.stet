// Keeps which piece covers each pixel, and finds the pixels that are still open.

// Pixels are numbered row by row from the top, and pieces as the caller likes.
pub type Canvas {
  pub readonly owners: List<Int?>,
  pub readonly covered: Int,
  // How many pixels in a row, starting at each one, are known to be covered. It's 0 for an open
  // one.
  runs: List<Int>,
}

pub fn Canvas.new(pixels: Size) -> Canvas {
  Canvas { owners: [none; pixels], covered: 0, runs: List.filled(pixels, 0) }
}

pub fn Canvas.cover(edit self, pixel: Int, owner: Int) {
  require 0 <= pixel < @owners.size, @owners[pixel] is none

  @owners[pixel] = owner
  @runs[pixel] = 1
  @covered += 1
}

// Returns the first open pixel from `start` up to `end`, which isn't included. It joins the runs
// that it crosses, so crossing them again takes next to no time.
pub fn Canvas.first_open(edit self, start: Int, end: Int) -> Int? {
  var pixel = start
  while pixel < end {
    if @runs[pixel] == 0 { return pixel }
    next = pixel + @runs[pixel]
    if next < end { @runs[pixel] += @runs[next] }
    pixel += @runs[pixel]
  }

  none
}
