// The small pieces of a shape that a window shows.

part of shape

// One small copy of the shape, or of as much of it as may follow the last part in its ancestry.
pub type Piece {
  // Encloses the piece. It's in pixels.
  pub readonly circle: Circle,
  from_unit_circle: Affine,
  lineage: Lineage,
  source: Frozen<Source>,
}

// What a piece needs of its shape.
internal type Source { internal readonly names: List<Text>, enclosing: Circle }

internal fn Source.new(shape: Shape) -> Source {
  Source { names: shape.parts.map(part => part.name), enclosing: shape.enclosing }
}

internal fn Piece.new(take region: Region, take source: Frozen<Source>) -> Piece {
  proved require not region.is_huge()

  placed = region.placement()
  Piece { circle: placed.circle(), from_unit_circle: placed.map, lineage: region.lineage, source }
}

// Whether this is a copy that the window shows, is where its path says, and has its shape's names.
internal spec fn Piece.is_true(self, shape: Shape, view: View) -> Bool {
  @lineage.is_of(shape)
    and identical(shown_circle(shape, view, @lineage.path()), some(@circle))
    and @source.names == shape.parts.map(part => part.name)
}

internal spec fn Piece.path(self) -> [Int] { @lineage.path() }

// Whether the copy at the end of a path is this piece, or is inside it.
spec fn Piece.holds(self, path: [Int]) -> Bool { @lineage.path().is_prefix_of(path) }

spec fn are_in_order(pieces: [Piece]) -> Bool {
  every j in 0..pieces.size {
    every i in 0..j { precedes(pieces[i].lineage.path(), pieces[j].lineage.path()) }
  }
}

// Whether a path leads to a copy that the window shows, and that's small enough to be a piece.
spec fn is_wanted(shape: Shape, view: View, max_radius: F64, path: [Int]) -> Bool {
  shown_circle(shape, view, path) is some(circle) and circle.radius <= max_radius
}

// Whether `names` are those of a path's parts.
spec fn spells(names: [Text], path: [Int], part_names: [Text]) -> Bool {
  names.size == path.size and every i in 0..path.size { part_names.get(path[i]) == names[i] }
}

// Returns the number of names in the ancestry.
pub fn Piece.depth(self) -> Int { @lineage.depth() }

// Returns the names of the parts that lead to this piece, from the outermost to the innermost.
pub fn Piece.ancestry(self) -> List<Text> {
  claim spells(result, @lineage.path(), @source.names)

  var names = List<Text>(), next = copy @lineage.link
  while next is some(link) {
    invariant path_of(next).is_prefix_of(@lineage.path())
    invariant spells(names.reversed(), @lineage.path()[path_of(next).size..], @source.names)

    names.grow_by(link.depth - depth_of(link.parent), @source.names[link.part])
    next = link.parent
  }

  names.reverse()
  names
}

// Returns the name at one position in the ancestry, where 0 is the outermost, or none if it has no
// such position.
pub fn Piece.name_at(self, depth: Int) -> Text? {
  claim if @lineage.is_consistent() {
    result == if @path().get(depth) is some(part) { @source.names.get(part) } else { none }
  }

  @source.names[try @lineage.part_at(depth)]
}

// Returns the pixel position of this piece's copy of a point. To draw the piece as a triangle, pass
// it each corner of the base.
pub fn Piece.place(self, point: Point) -> Point {
  @from_unit_circle.apply((point - @source.enclosing.center) / @source.enclosing.radius)
}

// Splits the shape until each piece's radius is at most `max_radius` pixels, and returns every
// piece whose circle touches the window. They're ordered by ancestry, and parts by their place in
// `parts`.
pub fn Shape.pieces(
  self,
  view: View,
  max_radius: F64,
  max_steps: Size = default_max_steps,
) -> List<Piece> fails SearchProblem {
  claim if succeeds {
    every piece in result {
      piece.is_true(self, view) and piece.circle.radius <= max_radius
    }
  }

  // No piece is skipped.
  claim if succeeds {
    every path: List<Int> {
      if is_wanted(self, view, max_radius, path) {
        any piece in result { piece.holds(path) }
      }
    }
  }

  // They're in order, and none is repeated or is inside another.
  claim if succeeds { are_in_order(result) }

  var finder = PieceFinder(self, view, max_radius, max_steps), pieces = List<Piece>()
  while finder.next() is some(piece) {
    invariant every path: List<Int> {
      if is_wanted(self, view, max_radius, path) {
        finder.owes(path) or any found in pieces { found.holds(path) }
      }
    }

    invariant every found in pieces { finder.is_past(found) }

    pieces.push(piece)
  }

  pieces
}

// No piece is labeled with a name that follows one which forbids it.
pub proof fn ancestries_obey_restrictions(
  shape: Shape,
  view: View,
  max_radius: F64,
  max_steps: Size,
  at: Size,
) {
  claim if shape.pieces(view, max_radius, max_steps) returns pieces
      and at < pieces.size
      and pieces[at].ancestry() returns names {
    names.size == pieces[at].depth() and shape.has_ancestry(names)
  }
}

// Passes on the same pieces as `pieces` returns, one at a time, without keeping them. If this
// fails, `visit` has seen only some of them.
pub fn Shape.each_piece<E>(
  self,
  view: View,
  max_radius: F64,
  visit: fn(take Piece) fails E,
  max_steps: Size = default_max_steps,
) fails SearchProblem | E {
  var finder = PieceFinder(self, view, max_radius, max_steps)
  while finder.next() is some(piece) { visit(piece) }
}

// A search that finds one piece at a time.
type PieceFinder {
  search: Search,
  max_radius: F64,
  source: Frozen<Source>,
  // The regions that are left. The next one is last.
  pending: List<Region>,
}
  claim @source.names == @search.shape.parts.map(part => part.name)
  claim every region in @pending { region.is_placed(@search.shape, @search.view) }
  claim pops_in_order(@pending)

// Whether all that's left comes after the piece.
spec fn PieceFinder.is_past(self, piece: Piece) -> Bool {
  every region in @pending { precedes(piece.lineage.path(), region.lineage.path()) }
}

// Whether a wanted copy is still to come.
spec fn PieceFinder.owes(self, path: [Int]) -> Bool {
  is_wanted(@search.shape, @search.view, @max_radius, path) and covers(@pending, path)
}

fn PieceFinder.new(shape: Shape, view: View, max_radius: F64, max_steps: Size) -> PieceFinder
    fails SearchProblem {
  claim if succeeds {
    identical(result.search.shape, shape)
      and identical(result.search.view, view)
      and identical(result.max_radius, max_radius)
  }

  claim if succeeds {
    every path: List<Int> {
      if is_wanted(shape, view, max_radius, path) { result.owes(path) }
    }
  }

  if not (max_radius > 0.0) { fail :too_fine }

  source = Frozen.of(Source(shape))
  var search = Search(shape, view, max_steps)
  var pending = search.roots()
  pending.reverse()
  PieceFinder { search, max_radius, source, pending }
}

fn PieceFinder.next(edit self) -> Piece? fails SearchProblem {
  claim if succeeds and result is some(piece) {
    piece.is_true(@search.shape, @search.view) and piece.circle.radius <= @max_radius
  }

  claim if succeeds {
    every path: List<Int> {
      if (old self).owes(path) { result is some(piece) and (piece.holds(path) or @owes(path)) }
    }
  }

  claim if succeeds and result is some(piece) {
    @is_past(piece) and every earlier: Piece {
      if (old self).is_past(earlier) {
        precedes(earlier.lineage.path(), piece.lineage.path()) and @is_past(earlier)
      }
    }
  }

  while @pending.pop() is some(region) {
    invariant every earlier: Piece {
      if (old self).is_past(earlier) {
        every other in @pending { precedes(earlier.lineage.path(), other.lineage.path()) }
      }
    }

    if region.circle().radius <= @max_radius { return Piece(region, @source) }

    // A radius includes the error, which only grows, so splitting would never end.
    if region.placement().error > @max_radius { fail :too_fine }
    @search.split(region, edit @pending)
  }

  none
}
