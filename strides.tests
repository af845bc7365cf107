import ./geometry { Point }
import ./shape { Part }
import ./tests/sketches { names_in }

type Weight = Int where 1 <= it <= 1000

// Bit i of `allowed` lets part i follow, and a part that allows none is followed by the next.
data Plan { percent: Percent, weight: Weight, allowed: u8 }
type Percent = Int where 1 <= it <= 99
type Plans = List<Plan> where 1 <= it.size <= 4

fn planned(plans: [Plan]) -> Shape {
  Shape(List.filled_by(plans.size, at => {
    plan = plans[at]
    names = names_in(plan.allowed, plans.size)
    Part {
      name: "{at}",
      map: Affine.scaling(F64(plan.percent) / 100.0)
        .turned(F64(at) * 50.0)
        .moved(Point(F64(at), 1)),
      followed_by: if names.is_empty() { ["{(at + 1) % plans.size}"] } else { names },
      weight: F64(plan.weight),
    }
  }))
}

// Returns the mean of each menu's points, by choosing one part at a time.
fn means(shape: Shape) -> List<Point> {
  var points = List.filled(shape.menus.size, Point(0, 0))
  for _ in 0..2000 {
    points = shape.menus.map(menu => {
      var mean = Point(0, 0)
      for i, part in menu.parts {
        mean += shape.unit_maps[part].apply(points[shape.menu_after[part]])
          * menu.log_chances[i].exp()
      }

      mean
    })
  }

  points
}

test "a menu's strides have all of its weight, and leave its mean where it is" (plans: Plans) {
  shape = planned(plans)
  expected = means(shape)
  for menu in 0..shape.menus.size {
    strides = Strides(shape, menu)
    var mean = Point(0, 0)
    for stride in strides.list {
      mean += stride.map.apply(expected[stride.menu]) * stride.log_chance.exp()
    }

    expect strides.lottery.log_total.is_near(0.0, 1e-9)
    expect (mean - expected[menu]).length() < 1e-7
  }
}
