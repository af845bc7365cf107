// Keeps which piece covers each pixel, and finds the pixels that are still open.

import ./footprint { Footprint }
import ./geometry { Circle, rounded_up }
import ./view { Side }

pub type Canvas {
  pub readonly width: Side,
  pub readonly height: Side,
  pub readonly covered: Int,
  // A number for each covered pixel's piece, row by row from the top.
  owners: List<Int?>,
  // How many pixels in a row, starting at each one, are known to be covered. It's 0 for an open
  // one.
  runs: List<Int>,
}
  claim @owners.size == @width * @height and @runs.size == @owners.size
  claim @covered == @owners.count(owner => owner is not none)
  claim every i in 0..@runs.size { is_run(@owners, i, @runs[i]) }

spec fn is_run(owners: [Int?], start: Int, size: Int) -> Bool {
  0 <= start < owners.size
    and 0 <= size <= owners.size - start
    and (size == 0) == (owners[start] is none)
    and every i in start..start + size { owners[i] is not none }
}

pub fn Canvas.new(width: Side, height: Side) -> Canvas {
  claim result.width == width and result.height == height and result.covered == 0
  claim every y in 0..height {
    every x in 0..width { result.owner_at(x, y) is none }
  }

  pixels = width * height
  Canvas { width, height, covered: 0, owners: [none; pixels], runs: List.filled(pixels, 0) }
}

pub fn Canvas.owner_at(self, x: Int, y: Int) -> Int? {
  require 0 <= x < @width, 0 <= y < @height

  @owners[y * @width + x]
}

pub fn Canvas.open_count(self) -> Int { @owners.size - @covered }

pub fn Canvas.has_open_pixel(edit self, area: Footprint) -> Bool {
  proved require area.fits(@width, @height)
  claim identical(self, Canvas { ..old self, runs: @runs })
  claim result or every y in 0..@height {
    every x in 0..@width {
      if area.has(x, y) { @owner_at(x, y) is not none }
    }
  }

  for row in area.rows.start..area.rows.end {
    columns = area.columns(row)
    if @is_open_between(row * @width + columns.start, row * @width + columns.end) { return true }
  }

  false
}

// Whether any pixel from `start` up to `end` is open. It joins the runs that it crosses, so
// crossing them again takes next to no time.
fn Canvas.is_open_between(edit self, start: Int, end: Int) -> Bool {
  require 0 <= start, end <= @owners.size
  claim identical(self, Canvas { ..old self, runs: @runs })
  claim result or every i in start..end { @owners[i] is not none }

  var pixel = start
  while pixel < end {
    if @runs[pixel] == 0 { return true }
    next = pixel + @runs[pixel]
    if next < end { @runs[pixel] += @runs[next] }
    pixel += @runs[pixel]
  }

  false
}

// Gives a piece the open pixels that both its footprint and its circle reach.
pub fn Canvas.paint(edit self, area: Footprint, circle: Circle, owner: Int) {
  proved require area.fits(@width, @height)
  claim @width == old @width and @height == old @height and @covered >= old @covered
  claim @covered > old @covered or identical(self, old self)
  claim every y in 0..@height {
    every x in 0..@width {
      @owner_at(x, y) == painted(old self, area, circle, owner, x, y)
    }
  }

  for row in area.rows.start..area.rows.end {
    columns = area.columns(row)
    for column in columns.start..columns.end {
      invariant @covered > old @covered or identical(self, old self)
      invariant every y in 0..@height {
        every x in 0..@width {
          @owner_at(x, y)
            == if y < row or (y == row and x < column) {
              painted(old self, area, circle, owner, x, y)
            } else {
              (old self).owner_at(x, y)
            }
        }
      }

      if @owner_at(column, row) is none and touches_pixel(circle, column, row) {
        @cover(column, row, owner)
      }
    }
  }
}

// Returns the owner that `paint` leaves a pixel with.
pub spec fn painted(
  before: Canvas,
  area: Footprint,
  circle: Circle,
  owner: Int,
  x: Int,
  y: Int,
) -> Int? {
  require 0 <= x < before.width, 0 <= y < before.height

  if before.owner_at(x, y) is none and area.has(x, y) and touches_pixel(circle, x, y) {
    owner
  } else {
    before.owner_at(x, y)
  }
}

fn Canvas.cover(edit self, column: Int, row: Int, owner: Int) {
  require 0 <= column < @width, 0 <= row < @height, @owner_at(column, row) is none
  claim @width == old @width and @height == old @height and @covered == old @covered + 1
  claim every y in 0..@height {
    every x in 0..@width {
      @owner_at(x, y)
        == if x == column and y == row { some(owner) } else { (old self).owner_at(x, y) }
    }
  }

  @owners[row * @width + column] = owner
  @runs[row * @width + column] = 1
  @covered += 1
}

// Whether the circle reaches into a pixel, by more than rounding could explain. A piece's circle
// has more room than that around each of its points.
pub fn touches_pixel(circle: Circle, x: Int, y: Int) -> Bool {
  across = gap(circle.center.x, F64(x))
  down = gap(circle.center.y, F64(y))
  rounded_up(across * across + down * down) < circle.radius * circle.radius
}

fn gap(coordinate: F64, start: F64) -> F64 {
  max(max(start - coordinate, coordinate - (start + 1.0)), 0.0)
}
