// The small pieces of a shape that a window shows.

part of shape

// One small copy of the shape, or of as much of it as may follow the last part in its ancestry.
pub type Piece {
  // Encloses the piece. It's in pixels.
  pub readonly circle: Circle,
  from_unit_circle: Affine,
  lineage: Lineage,
  source: Frozen<Source>,
}

// What a piece needs of its shape.
type Source { names: List<Text>, bounds: Circle }

// Whether this is a copy that the shape allows, and has that shape's names.
spec fn Piece.is_of(self, shape: Shape) -> Bool {
  @lineage.is_of(shape) and @source.names == shape.parts.map(part => part.name)
}

// Whether `names` are those of a path's parts.
spec fn spells(names: [Text], path: [Int], part_names: [Text]) -> Bool {
  names.size == path.size and every i in 0..path.size { part_names.get(path[i]) == names[i] }
}

// Returns the number of names in the ancestry.
pub fn Piece.depth(self) -> Int { @lineage.depth() }

// Returns the names of the parts that lead to this piece, from the outermost to the innermost.
pub fn Piece.ancestry(self) -> List<Text> {
  claim spells(result, @lineage.path(), @source.names)

  var names = List<Text>(), next = copy @lineage.link
  while next is some(link) {
    invariant path_of(next).is_prefix_of(@lineage.path())
    invariant spells(names.reversed(), @lineage.path()[path_of(next).size..], @source.names)

    names.push(@source.names[link.part])
    next = link.parent
  }

  names.reverse()
  names
}

// Returns the pixel position of this piece's copy of a point. To draw the piece as a triangle, pass
// it each corner of the base.
pub fn Piece.place(self, point: Point) -> Point {
  @from_unit_circle.apply((point - @source.bounds.center) / @source.bounds.radius)
}

// Splits the shape until each piece's radius is at most `max_radius` pixels, and returns every
// piece whose circle touches the window. They're ordered by ancestry, and parts by their place in
// `parts`.
pub fn Shape.pieces(
  self,
  view: View,
  max_radius: F64,
  max_steps: Size = default_max_steps,
) -> List<Piece> fails SearchProblem {
  claim if succeeds {
    every piece in result { piece.is_of(self) and piece.circle.radius <= max_radius }
  }

  var walk = Walk(self, view, max_radius, max_steps), pieces = List<Piece>()
  while walk.next() is some(piece) { pieces.push(piece) }
  pieces
}

// No piece is labeled with a name that follows one which forbids it.
pub proof fn ancestries_obey_restrictions(
  shape: Shape,
  view: View,
  max_radius: F64,
  max_steps: Size,
  at: Size,
) {
  claim if shape.pieces(view, max_radius, max_steps) returns pieces
      and at < pieces.size
      and pieces[at].ancestry() returns names {
    names.size == pieces[at].depth()
      and (every name in names {
        any part in shape.parts { part.name == name }
      })
      and every i in 1..names.size {
        every part in shape.parts {
          if part.name == names[i - 1] and part.followed_by is some(allowed) {
            allowed.has(names[i])
          }
        }
      }
  }
}

// Passes on the same pieces as `pieces` returns, one at a time, without keeping them. If this
// fails, `visit` has seen only some of them.
pub fn Shape.each_piece<E>(
  self,
  view: View,
  max_radius: F64,
  visit: fn(take Piece) fails E,
  max_steps: Size = default_max_steps,
) fails SearchProblem | E {
  var walk = Walk(self, view, max_radius, max_steps)
  while walk.next() is some(piece) { visit(piece) }
}

// A search that finds one piece at a time.
type Walk {
  search: Search,
  max_radius: F64,
  source: Frozen<Source>,
  // The regions that are left. The next one is last.
  pending: List<Region>,
}
  claim @source.names == @search.shape.parts.map(part => part.name)
  claim every region in @pending { region.lineage.is_of(@search.shape) }

fn Walk.new(shape: Shape, view: View, max_radius: F64, max_steps: Size) -> Walk
    fails SearchProblem {
  if not (max_radius > 0.0) { fail :too_fine }

  source = Frozen.of(Source { names: shape.parts.map(part => part.name), bounds: shape.bounds })
  var search = Search(shape, view, max_steps)
  var pending = search.roots()
  pending.reverse()
  Walk { search, max_radius, source, pending }
}

fn Walk.next(edit self) -> Piece? fails SearchProblem {
  while @pending.pop() is some(region) {
    if region.circle.radius <= @max_radius {
      Region { placement: placed, circle, lineage } = take region
      return Piece { circle, from_unit_circle: placed.map, lineage, source: @source }
    }

    // A radius includes the error, which only grows, so splitting would never end.
    if region.placement.error > @max_radius { fail :too_fine }
    @search.split(region, edit @pending)
  }

  none
}
