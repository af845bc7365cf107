// Fills a density grid with random points of a shape.
//
// A plain chaos game would miss a zoomed window almost every time. So each point is mapped into one
// of the regions that touch the window, chosen by its share of the shape's weight. That gives the
// same densities inside the window, and wastes few samples.

import ./aim { Aim, Target }
import ./aiming { is_inside, well_aimed }
import ./grid { Grid }
import ./search { SearchProblem, default_max_steps, sighting }
import ./shape { Shape }
import ./view { View }

pub data BadRandomNumber { number: F64 }

BadRandomNumber is Shown {
  fn text(self) -> Text { "a random number has to be from 0 to 1, and {@number} isn't" }
}

pub type Sampler {
  pub readonly grid: Grid,
  // It's none if nothing touches the window.
  aim: Aim?,
}

// Whether a target is the copy at the end of a path, with the menu of what that may hold.
spec fn is_at(target: Target, shape: Shape, view: View, path: [Int]) -> Bool {
  shape.leads_to(path, target.menu)
    and sighting(shape, view, path) is some(:placed(placed))
    and identical(target.to_pixels, placed.map)
}

// Makes a sampler whose grid is empty, and has a cell for each of the view's pixels. It fails
// if `max_steps` is too few to aim samples well enough that they land in the window, or if the
// window shows the shape but a heavy part on its edge would take the samples.
pub fn Sampler.new(shape: Shape, view: View, max_steps: Size = default_max_steps) -> Sampler
    fails SearchProblem {
  claim if succeeds { result.grid.recorded == 0 }

  // Each copy that's inside the window is in one that samples are aimed at.
  claim if succeeds {
    every path: List<Int> {
      if is_inside(shape, view, path) {
        result.aim is some(aim) and any target in aim.targets {
          any depth in 0..=path.size { is_at(target, shape, view, path[..depth]) }
        }
      }
    }
  }

  regions = well_aimed(shape, view, max_steps)
  aim = if regions.is_empty() { none } else { some(Aim(shape, regions)) }
  prove every i in 0..regions.size {
    aim is some(made) and is_at(made.targets[i], shape, view, regions[i].lineage.path())
  }

  Sampler { grid: Grid(view.width, view.height), aim }
}

// Returns the natural logarithm of the share of the shape's weight that samples are drawn from. A
// pixel's share of the whole shape is about that share times its count, divided by `recorded`.
pub fn Sampler.log_share(self) -> F64 {
  if @aim is some(aim) { aim.log_share() } else { -F64.infinity() }
}

// Records `count` more samples. `random` has to return independent numbers that are spread evenly
// from 0 to 1. It's called twice for each sample, or more often if the shape has restrictions or
// parts that barely shrink. After a failure, the grid has the samples that were finished, and
// sampling can go on.
pub fn Sampler.sample<E>(edit self, count: Size, random: fn() -> F64 fails E)
    fails BadRandomNumber | E {
  claim if succeeds { @grid.recorded == old @grid.recorded + count }
  claim if fails {
    old @grid.recorded <= @grid.recorded < old @grid.recorded + count
  }

  edit aim = @aim else return @grid.record_outside(count)
  for _ in 0..count { @grid.record(aim.next(() => checked(random())).point) }
}

fn checked(number: F64) -> F64 fails BadRandomNumber {
  if not (0.0 <= number <= 1.0) { fail BadRandomNumber { number } }
  number
}
