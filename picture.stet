// Says which piece is on top at each pixel.
//
// Copies are looked at in the order of pieces, so the first piece to reach a pixel keeps it. A copy
// that reaches no open pixel is skipped with all that it holds, and that's why hidden ones are
// cheap.

import ./canvas { Canvas }
import ./footprint { Footprint }
import ./geometry { Circle, rounded_up }
import ./outline { Outline }
import ./placement
import ./search { Cursor, Found, Region, SearchProblem }
import ./shape { Piece, Shape, Source }
import ./view { Side, View }

// A picture's pieces are those for this radius, in pixels.
const max_radius = 0.5

pub type Pixel = undecided | empty | covered(Piece)

pub type Picture {
  pub readonly width: Side,
  pub readonly height: Side,
  // How many steps it has taken in all.
  pub readonly steps: Int,
  shape: Shape,
  view: View,
  outline: Outline,
  cursor: Cursor,
  // Its owners are positions in `pieces`. Its open pixels are empty once the cursor is done.
  canvas: Canvas,
  pieces: List<Piece>,
  source: Frozen<Source>,
  is_too_fine: Bool,
}

// Makes a picture whose pixels are all undecided.
pub fn Picture.new(take shape: Shape, take view: View) -> Picture {
  Picture {
    width: view.width,
    height: view.height,
    steps: 0,
    outline: Outline(shape.steps),
    cursor: Cursor(),
    canvas: Canvas(view.width * view.height),
    pieces: [],
    source: Frozen.of(Source(shape)),
    is_too_fine: false,
    shape,
    view,
  }
}

// Says what's at the pixel whose top left corner is at (x, y).
pub fn Picture.pixel_at(self, x: Int, y: Int) -> Pixel {
  if @piece_at(x, y) is some(piece) { return :covered(piece) }
  if @is_finished() { :empty } else { :undecided }
}

// Returns the piece that covers that pixel, or none if it's empty or undecided.
pub fn Picture.piece_at(self, x: Int, y: Int) -> Piece? {
  require 0 <= x < @width, 0 <= y < @height

  @pieces[try @canvas.owners[y * @width + x]]
}

pub fn Picture.covered_count(self) -> Int { @canvas.covered }

pub fn Picture.empty_count(self) -> Int {
  if @is_finished() { @open_count() } else { 0 }
}

pub fn Picture.undecided_count(self) -> Int { @open_count() - @empty_count() }

fn Picture.open_count(self) -> Int { @canvas.owners.size - @canvas.covered }

// Whether no pixel is undecided.
pub fn Picture.is_finished(self) -> Bool {
  @open_count() == 0 or (@cursor.is_done() and not @is_too_fine)
}

// Returns the longest ancestry that the pieces of all the covered pixels begin with. It takes as
// long as a piece's `ancestry` does, so ask for it once and not for each pixel.
pub fn Picture.shared_ancestry(self) -> List<Text> {
  // The pieces are in order, so those between the first and the last begin as both do.
  var shared = (@pieces.first() else return []).ancestry()
  last = @pieces[@pieces.size - 1].ancestry()
  var depth = 0
  while depth < shared.size and last.get(depth) == shared[depth] { depth += 1 }
  shared.truncate(depth)
  shared
}

// Goes on from where the last call stopped, until it's finished or has taken `steps` more. It only
// fails if rounding leaves no pieces of half a pixel, and then so does every later call.
pub fn Picture.refine(edit self, steps: Size) fails SearchProblem {
  for _ in 0..steps {
    if @is_finished() or @is_too_fine { break }
    @steps += 1
    if @cursor.step(@shape, @view) is some(found) { @visit(found) }
  }

  if @is_too_fine { fail :too_fine }
}

fn Picture.visit(edit self, take found: Found) {
  match found.seen {
    :huge(to_pixels) => {
      area = footprint.of_huge(to_pixels.after(placement.onto(@shape.bounds)), @outline, @view)
      if @has_open_pixel(area) { @cursor.enter(found) }
    }
    :placed(placed) => {
      area = footprint.of_placed(placed, @outline, @view)
      circle = placed.circle()
      if circle.radius <= max_radius {
        @paint(Region { placement: placed, circle, lineage: found.lineage }, area)
      } else if @has_open_pixel(area) {
        // A radius includes the error, which only grows, so splitting would never end.
        if placed.error > max_radius { @is_too_fine = true } else { @cursor.enter(found) }
      }
    }
  }
}

fn Picture.has_open_pixel(edit self, area: Footprint) -> Bool {
  for y in area.rows.start..area.rows.end {
    columns = area.columns(y)
    if @canvas.first_open(y * @width + columns.start, y * @width + columns.end) is not none {
      return true
    }
  }

  false
}

// Gives a piece the open pixels that it reaches, and keeps it if there are any.
fn Picture.paint(edit self, take region: Region, area: Footprint) {
  covered_before = @canvas.covered
  for y in area.rows.start..area.rows.end {
    columns = area.columns(y)
    for x in columns.start..columns.end {
      pixel = y * @width + x
      if @canvas.owners[pixel] is none and touches_pixel(region.circle, x, y) {
        @canvas.cover(pixel, @pieces.size)
      }
    }
  }

  if @canvas.covered > covered_before { @pieces.push(Piece(region, @source)) }
}

// Whether the circle reaches into a pixel, by more than rounding could explain. A piece's circle
// has more room than that around each of its points.
fn touches_pixel(circle: Circle, x: Int, y: Int) -> Bool {
  across = gap(circle.center.x, x)
  down = gap(circle.center.y, y)
  rounded_up(across * across + down * down) < circle.radius * circle.radius
}

fn gap(coordinate: F64, pixel: Int) -> F64 {
  max(max(F64(pixel) - coordinate, coordinate - F64(pixel + 1)), 0.0)
}
