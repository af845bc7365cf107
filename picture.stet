// Says which piece is on top at each pixel.
//
// Copies are looked at in the order of pieces, so the first piece to reach a pixel keeps it. A copy
// that reaches no open pixel is skipped with all that it holds, and that's why hidden ones are
// cheap.

import ./canvas { Canvas, touches_pixel }
import ./footprint { Footprint }
import ./outline { Outline }
import ./placement
import ./search { Cursor, SearchProblem, Sighting, precedes, shown_circle, sighting }
import ./shape { Piece, Shape, Source }
import ./view { Side, View }

// A picture's pieces are those for this radius, in pixels.
const max_radius = 0.5

pub type Pixel = undecided | empty | covered(Piece)

pub type Picture {
  pub readonly width: Side,
  pub readonly height: Side,
  // How many steps it has taken in all.
  pub readonly steps: Int,
  shape: Shape,
  view: View,
  outline: Outline,
  cursor: Cursor,
  // Its owners are positions in `pieces`. Its open pixels are empty once the cursor is done.
  canvas: Canvas,
  pieces: List<Piece>,
  source: Frozen<Source>,
  is_too_fine: Bool,
}
  claim @view.width == @width and @view.height == @height
  claim @canvas.width == @width and @canvas.height == @height
  claim @cursor.is_of(@shape, @view)
  claim @source.names == @shape.parts.map(part => part.name)
  claim every piece in @pieces {
    piece.is_true(@shape, @view) and piece.circle.radius <= max_radius
  }
  claim every y in 0..@height {
    every x in 0..@width {
      if @canvas.owner_at(x, y) is some(owner) {
        0 <= owner < @pieces.size and touches_pixel(@pieces[owner].circle, x, y)
      }
    }
  }

  // A piece that reaches a pixel is on it, is under an earlier piece, or is still to come.
  claim every y in 0..@height {
    every x in 0..@width {
      every path: List<Int> {
        if reaches(@shape, @view, @outline, path, x, y) {
          if @canvas.owner_at(x, y) is some(owner) {
            is_on_top(@pieces[owner].path(), path)
          } else {
            @is_too_fine or @cursor.owes(@shape, path)
          }
        }
      }
    }
  }

// Whether a path leads to a copy that's small enough to be a piece, and the pixel passes the test
// of each copy on the way there.
spec fn reaches(shape: Shape, view: View, outline: Outline, path: [Int], x: Int, y: Int) -> Bool {
  shown_circle(shape, view, path) is some(circle)
    and circle.radius <= 0.5
    and every depth in 0..=path.size { may_hold(shape, view, outline, path[..depth], x, y) }
}

// Whether a copy's footprint has the pixel, and its circle touches it too if the copy is that
// small.
spec fn may_hold(shape: Shape, view: View, outline: Outline, path: [Int], x: Int, y: Int) -> Bool {
  opaque

  seen = sighting(shape, view, path) else return false
  area = footprint_of(shape, view, outline, seen) else return false
  area.has(x, y)
    and if seen is :placed(placed) and placed.circle().radius <= 0.5 {
      touches_pixel(placed.circle(), x, y)
    }
}

// Whether the piece at the end of `shown` holds the copy at the end of `path`, or comes before it.
spec fn is_on_top(shown: [Int], path: [Int]) -> Bool {
  shown.is_prefix_of(path) or precedes(shown, path)
}

// Makes a picture whose pixels are all undecided.
pub fn Picture.new(take shape: Shape, take view: View) -> Picture {
  claim identical(result.shape, old shape) and identical(result.view, old view)
  claim result.steps == 0 and result.covered_count() == 0 and not result.is_finished()

  Picture {
    width: view.width,
    height: view.height,
    steps: 0,
    outline: Outline(shape.unit_maps, shape.unit_bounds()),
    cursor: Cursor(),
    canvas: Canvas(view.width, view.height),
    pieces: [],
    source: Frozen.of(Source(shape)),
    is_too_fine: false,
    shape,
    view,
  }
}

// Says what's at the pixel whose top left corner is at (x, y).
pub fn Picture.pixel_at(self, x: Int, y: Int) -> Pixel {
  require 0 <= x < @width, 0 <= y < @height

  claim identical(@piece_at(x, y), if result is :covered(piece) { some(piece) } else { none })
  claim if result is :empty { @is_finished() }
  claim if result is :covered(piece) {
    piece.is_true(@shape, @view)
      and piece.circle.radius <= 0.5
      and touches_pixel(piece.circle, x, y)
  }

  // A pixel that a piece reaches isn't empty, and doesn't show a later piece.
  claim every path: List<Int> {
    if reaches(@shape, @view, @outline, path, x, y) {
      result is :undecided or (result is :covered(piece) and is_on_top(piece.path(), path))
    }
  }

  if @piece_at(x, y) is some(piece) { return :covered(piece) }
  if @is_finished() { :empty } else { :undecided }
}

// Returns the piece that covers that pixel, or none if it's empty or undecided.
pub fn Picture.piece_at(self, x: Int, y: Int) -> Piece? {
  require 0 <= x < @width, 0 <= y < @height

  @pieces[try @canvas.owner_at(x, y)]
}

pub fn Picture.covered_count(self) -> Int { @canvas.covered }

pub fn Picture.empty_count(self) -> Int {
  if @is_finished() { @canvas.open_count() } else { 0 }
}

pub fn Picture.undecided_count(self) -> Int { @canvas.open_count() - @empty_count() }

// Whether no pixel is undecided.
pub fn Picture.is_finished(self) -> Bool {
  @canvas.open_count() == 0 or (@cursor.is_done() and not @is_too_fine)
}

// Returns the longest ancestry that the pieces of all the covered pixels begin with. It takes as
// long as a piece's `ancestry` does, so ask for it once and not for each pixel.
pub fn Picture.shared_ancestry(self) -> List<Text> {
  // The pieces are in order, so those between the first and the last begin as both do.
  var shared = (@pieces.first() else return []).ancestry()
  last = @pieces[@pieces.size - 1].ancestry()
  var depth = 0
  while depth < shared.size and last.get(depth) == shared[depth] { depth += 1 }
  shared.truncate(depth)
  shared
}

// Goes on from where the last call stopped, until it's finished or has taken `steps` more. It only
// fails if rounding leaves no pieces of half a pixel, and then so does every later call.
pub fn Picture.refine(edit self, steps: Size) fails SearchProblem {
  claim @keeps_answers_of(old self)
  claim if (old self).is_finished() { identical(self, old self) }
  claim @steps <= old @steps + steps
  claim fails or @is_finished() or @steps == old @steps + steps

  for done in 0..steps {
    invariant @keeps_answers_of(old self) and @steps == old @steps + done

    if @is_finished() or @is_too_fine { break }
    @step()
  }

  if @is_too_fine { fail :too_fine }
}

// Whether it's a picture of the same thing, and has the same piece at each pixel that had one.
spec fn Picture.keeps_answers_of(self, earlier: Picture) -> Bool {
  identical(@shape, earlier.shape)
    and identical(@view, earlier.view)
    and identical(@outline, earlier.outline)
    and every y in 0..@height {
      every x in 0..@width {
        if earlier.piece_at(x, y) is some(piece) { identical(@piece_at(x, y), some(piece)) }
      }
    }
}

fn Picture.step(edit self) {
  proved require not @cursor.is_done() and not @is_too_fine
  claim @keeps_answers_of(old self) and @steps == old @steps + 1

  @steps += 1
  found = @cursor.step(@shape, @view) else return
  area = footprint_of(@shape, @view, @outline, found.seen) else return
  if not @canvas.has_open_pixel(area) { return }

  match found.seen {
    :placed(placed) if placed.circle().radius <= max_radius => {
      covered_before = @canvas.covered
      @canvas.paint(area, placed.circle(), @pieces.size)
      if @canvas.covered > covered_before { @pieces.push(Piece(found, @source)) }
    }

    // A radius includes the error, which only grows, so splitting would never end.
    :placed(placed) if placed.error > max_radius => @is_too_fine = true
    :placed(_) | :huge(_) => @cursor.enter(@shape, @view, found)
  }
}

// Returns the pixels where a copy may have a point, or none if it misses every row.
fn footprint_of(shape: Shape, view: View, outline: Outline, seen: Sighting) -> Footprint? {
  claim if result is some(area) { area.fits(view.width, view.height) }

  area = match seen {
    :huge(map) => footprint.of_huge(map.after(placement.onto(shape.enclosing)), outline, view)
    :placed(placed) => footprint.of_placed(placed, outline, view)
  }

  if area.rows.start < area.rows.end { area } else { none }
}
