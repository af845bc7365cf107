// Views that frame a shape, or one of its pieces.

part of shape

pub type AncestryProblem = unknown_part(Text) | may_not_follow(name: Text, follower: Text)

AncestryProblem is Shown {
  fn text(self) -> Text {
    match self {
      :unknown_part(name) => "the shape has no part named {name}"
      :may_not_follow(name, follower) => "{follower} may not follow {name}"
    }
  }
}

// Returns the view that `bounds` just fits in.
pub fn Shape.view(self, width: Side, height: Side) -> View {
  @frame(placement.onto(@bounds), width, height)
}

// Returns the view that a piece's copy of `bounds` just fits in, however deep the piece is. One
// that's a single point is shown at the scale of the whole shape.
pub fn Shape.view_of(self, ancestry: [Text], width: Side, height: Side) -> View
    fails AncestryProblem {
  claim succeeds == @has_ancestry(ancestry)

  var map = ExactAffine(Affine.scaling(1.0)), menu = whole_menu
  for depth, name in ancestry {
    invariant @has_ancestry(ancestry[..depth])
    invariant if depth == 0 {
      menu == whole_menu
    } else {
      @positions.get(ancestry[depth - 1]) is some(last) and menu == @menu_after[last]
    }

    part = @positions.get(name) else fail :unknown_part(name)
    if not @menus[menu].parts.has(part) { fail :may_not_follow(ancestry[depth - 1], name) }
    map = map.after(ExactAffine(@parts[part].map))
    menu = @menu_after[part]
  }

  @frame(map.after(placement.onto(@bounds)), width, height)
}

// Frames the circle around what a map makes of the unit circle.
fn Shape.frame(self, map: ExactAffine, width: Side, height: Side) -> View {
  // The radius is `size` times 2^power, which may be far too small for one float.
  matrix = ExactAffine { ..map, offset: ExactPoint(Point(0, 0)) }
  (size, power) = match matrix.top_bit() {
    some(bit) => (matrix.to_floats(bit).stretch(), bit)
    none => @bounds.radius.frexp()
  }

  scale = Exact(F64(min(width, height)) / 2.0 / size).shifted(-power)
  View.centered(map.offset, scale, width, height)
}
