import ./shape { Part, Shape, whole_menu }

test "a middle is the average of a menu's points, with no regard to their weights" {
  shape = Shape([
    Part { name: "light", map: Affine.scaling(0.5, toward: Point(2, 1)), weight: 1.0 },
    Part { name: "heavy", map: Affine.scaling(0.5, toward: Point(4, 1)), weight: 1e9 },
  ])
  in_unit = shape.unit_recipe().middles()[whole_menu]
  middle = in_unit * shape.enclosing.radius + shape.enclosing.center
  expect (middle - Point(3, 1)).length() < 1e-6
}
