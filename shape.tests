import ./geometry { Point }
import ./model { Drawn, with_one_number }

fn half(name: Str, followed_by: List<Text>? = none) -> Part {
  Part { name, map: Affine.scaling(0.5), followed_by }
}

test "a map that fails to shrink in some direction is refused by name" {
  map = each(
    Affine.scaling(1.0),
    Affine.scaling(-1.0).turned(37),
    Affine.scaling(1e308),
    Affine { xx: 1.0, yy: 0.001 },
    // These shrink both axes and all areas, but lengthen a diagonal.
    Affine { xx: 0.8, xy: 0.8 },
    Affine { xx: 0.9, xy: 0.4, yy: 0.9 },
    // This one is the zero map if it's applied twice.
    Affine { xy: 1.0 },
  )
  expect Shape([half("fine"), Part { name: "wide", map }]) fails :does_not_shrink("wide")
}

test "a map may be flat, mirrored or barely shrinking" {
  map = each(
    Affine {},
    Affine { yy: 0.5 },
    Affine { xy: 0.9, yx: 0.9 },
    Affine.scaling(1.0 - 1e-14),
  )
  expect Shape([half("fine"), Part { name: "odd", map }]) succeeds
}

test "at the edge of shrinking, the verdict agrees with exact arithmetic" (
  drawn: Drawn,
  nudge: i8,
) {
  given = Affine { ..drawn.map(), xx: drawn.map().xx + 0.001 }
  map = Affine.scaling((1.0 + F64(nudge) * F64.epsilon()) / given.stretch()).after(given)
  if model.stretches_less(model.matrix(map), model.fraction(1.0 - 2e-14)) {
    expect Shape([Part { name: "a", map }]) succeeds
  } else if not model.stretches_less(model.matrix(map), model.fraction(1.0)) {
    expect Shape([Part { name: "a", map }]) fails :does_not_shrink("a")
  }
}

test "a shape with no parts, a bad name or follower, or numbers past floats is refused" {
  expect Shape([]) fails :no_parts
  expect Shape([half("a"), half("a")]) fails :repeated_name("a")
  expect Shape([half("a", ["a", "b"])]) fails :unknown_follower("a", "b")
  expect Shape([half("a"), half("b", [])]) fails :dead_end("b")
  expect Shape([Part { name: "a", map: Affine { xx: 0.9, dx: 1e308 } }]) fails :too_large

  map = each(
    Affine { xx: F64.nan() },
    Affine { dy: F64.infinity() },
    Affine.scaling(0.5).turned(F64.infinity()),
  )
  expect Shape([Part { name: "a", map }]) fails :not_finite("a")
}

test "any of a map's numbers is refused if it isn't finite" {
  map = with_one_number(each(0..6), each(F64.nan(), -F64.infinity()))
  expect Shape([half("a"), Part { name: "b", map }]) fails :not_finite("b")
}

test "a weight has to be finite and above zero" {
  weight = each(0.0, -1.0, F64.nan(), F64.infinity())
  expect Shape([half("a"), Part { ..half("b"), weight }]) fails :bad_weight("b")
}

test "a weight is the map's area unless it's given, and a flat map has some too" {
  shape = Shape([
    Part { name: "area", map: Affine { xy: 0.5, yx: 0.8 } },
    Part { name: "flat", map: Affine { yy: 0.4 } },
    Part { name: "point", map: Affine {} },
    Part { ..half("given"), weight: 0.56 },
  ])
  for i, expected in [0.4, 0.04, 0.0, 0.56] {
    expect shape.menus[whole_menu].log_chances[i].exp().is_near(expected, 1e-12)
  }
}

test "turning a map doesn't change its weight" {
  shape = Shape([half("a"), Part { name: "b", map: Affine.scaling(0.5).turned(40) }])
  expect shape.menus[whole_menu].log_chances[1].exp().is_near(0.5, 1e-12)
}

test "of several mistakes, the kind that's checked first is the one that's reported" {
  parts = [
    half("a", ["z"]),
    half("a"),
    Part { ..half("b"), weight: 0.0 },
    Part { name: "c", map: Affine.scaling(1.0) },
    Part { name: "d", map: Affine { dx: F64.infinity() } },
  ]
  (count, message) = each(
    (5, "the map of d has a number that isn't finite"),
    (4, "the map of c doesn't shrink in every direction"),
    (3, "the weight of b has to be finite and above zero"),
    (2, "more than one part is named a"),
    (1, "a is followed by z, which isn't a part"),
  )
  expect Shape(copy parts[..count]) fails problem and "{problem}" == message
}

test "a refusal's message has the name" {
  expect "{ShapeProblem.does_not_shrink("stem")}"
    == "the map of stem doesn't shrink in every direction"
}

test "parts that allow the same followers share a menu" {
  shape = Shape([half("a", ["c", "a", "c"]), half("b"), half("c", ["a", "c"])])
  expect shape.menus.map(menu => menu.parts) == [[0, 1, 2], [0, 2]]
  expect shape.menu_after == [1, 0, 1]
}

test "a shape whose circle fits in floats isn't refused as too large" {
  wide = Shape([-1e308, 1e308].map(x => Part {
    name: "{x}",
    map: Affine.scaling(0.5, toward: Point(x, 0)),
  }))

  expect wide.bounds.radius.is_near(1e308, 1e302)

  far = Shape([Part { name: "a", map: Affine { xx: -0.9, yy: -0.9, dx: 1e308 } }])
  expect far.bounds.center.x.is_near(1e308 / 1.9, 1e302)

  // The search for a center starts far from it, and the slow part magnifies that.
  slow = Shape([
    Part { name: "far", map: Affine.scaling(0.5, toward: Point(1.5e308, 0)) },
    Part { name: "slow", map: Affine.scaling(0.99999).turned(90) },
  ])
  expect slow.bounds.radius.is_near(1.5e308, 1e305)
}
