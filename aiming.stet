// Decides which regions a sampler aims at, and when a window has to be refused.

part edge, trial

import random as seeded
import ./aim { Aim, Sample }
import ./geometry { Affine, Circle, Point }
import ./lottery { Lottery }
import ./placement { Placement }
import ./search { Region, Search, SearchProblem, covers, shown_circle }
import ./shape { Shape }
import ./view { View }

// Whether a path leads to a copy whose circle is wholly inside the window.
pub spec fn is_inside(shape: Shape, view: View, path: [Int]) -> Bool {
  shown_circle(shape, view, path) is some(circle) and fits(circle, view)
}

spec fn fits(circle: Circle, view: View) -> Bool {
  opaque

  0.0 <= circle.radius <= circle.center.x <= F64(view.width) - circle.radius
    and circle.radius <= circle.center.y <= F64(view.height) - circle.radius
}

// The first round of tightening takes a few milliseconds, and isn't counted against `max_steps`.
const first_round_steps = 100_000

// Nor is the last round, at the window's very edge. Along a seam, each halving of the regions
// doubles their number, so more steps would gain next to nothing.
const edge_round_steps = 400_000

// Each round is judged by a trial, which gets a sample for this many of its steps. So a longer
// round gets a surer trial, and a trial usually costs less than its round.
const steps_per_sample = 20

// Returns the regions to aim at. If they reach too far past the window, hardly any sample lands in
// it, and a blank grid would pass for an empty window. So they're split in longer and longer rounds
// until enough samples land, or until all that can miss is at the window's very edge. If that edge
// takes the samples from a window that shows the shape, it gets a round of its own.
pub fn well_aimed(shape: Shape, view: View, max_steps: Size) -> List<Region> fails SearchProblem {
  claim if succeeds {
    every region in result { region.is_placed(shape, view) }
  }

  claim if succeeds {
    every path: List<Int> {
      if is_inside(shape, view, path) { covers(result, path) }
    }
  }

  first_margin = F64(min(view.width, view.height)) / 16.0
  later_margin = edge_margin(view)

  var search = Search(shape, view, max_steps)
  var regions = tightened(shape, view, search.roots(), first_margin, first_round_steps)
  var round_steps = first_round_steps, steps_left = max_steps - search.steps
  var trial = Trial(shape, view, regions, round_steps / steps_per_sample)
  while not trial.has_enough()
      and not regions.all(region => is_tight(region.circle(), view, later_margin)) {
    if steps_left <= 0 {
      // More steps would only lead to the last round.
      if is_edge_at_fault(shape, view, regions, trial) { break }
      fail :too_many_steps(max_steps)
    }

    round_steps *= 4
    regions = tightened(shape, view, regions, later_margin, min(round_steps, steps_left))
    steps_left -= round_steps
    trial = Trial(shape, view, regions, round_steps / steps_per_sample)
  }

  if not is_starved(shape, view, regions, trial, max_steps) { return regions }
  finest_margin = clear_factor * blur(regions)
  regions = tightened(shape, view, regions, finest_margin, edge_round_steps)
  if not enough_truly_land(shape, view, regions) { fail :crowded_edge }
  regions
}

// Whether the window shows the shape, and its edge would take the samples after any number of
// steps. A trial that lands nothing clear of the edge may be aimed too widely to tell.
fn is_edge_at_fault(shape: Shape, view: View, regions: [Region], trial: Trial) -> Bool {
  proved require every region in regions { region.is_placed(shape, view) }

  is_crowded = trial.is_crowded()
    or (trial.landed_clear() == 0
      and Trial(shape, view, previewed(shape, view, regions), trial.samples).is_crowded())
  is_crowded and presence(shape, view, regions, edge_round_steps) is :shown
}

// Whether the window shows the shape, and yet too few samples truly land in it.
fn is_starved(shape: Shape, view: View, regions: [Region], trial: Trial, max_steps: Size) -> Bool {
  proved require every region in regions { region.is_placed(shape, view) }

  steps = max(max_steps, edge_round_steps)
  if trial.has_enough() {
    // This grid will have samples, so it's only refused if the shape is surely there.
    trial.is_in_doubt()
      and not enough_truly_land(shape, view, regions)
      and presence(shape, view, regions, steps) is :shown
  } else {
    // This one could pass for an empty window, so it's only kept if the shape is surely absent.
    presence(shape, view, regions, steps) is :shown | :unsettled
      and not enough_truly_land(shape, view, regions)
  }
}

// Splits the regions that reach over `margin` pixels outside the window, starting with the
// heaviest. That changes no density in the window, so it can stop after any number of `steps`.
fn tightened(
  shape: Shape,
  view: View,
  take roots: List<Region>,
  margin: F64,
  steps: Size,
) -> List<Region> {
  proved require margin >= 0.0
  proved require every root in roots { root.is_placed(shape, view) }
  claim if succeeds {
    every region in result { region.is_placed(shape, view) }
  }

  claim if succeeds {
    every path: List<Int> {
      if is_inside(shape, view, path) and covers(old roots, path) { covers(result, path) }
    }
  }

  var search = Search(shape, view, steps + shape.parts.size)
  var loose = Heap.of(roots, is_heavier), tight = List<Region>(), copies = List<Region>()
  while search.steps < steps and loose.pop(is_heavier) is some(region) {
    invariant every other in loose.items() { other.is_placed(shape, view) }

    // Splitting a region loses no copy that's inside the window.
    invariant every path: List<Int> {
      if is_inside(shape, view, path) and covers(old roots, path) {
        covers(tight, path) or covers(loose.items(), path)
      }
    }

    if is_tight(region.circle(), view, margin) {
      tight.push(region)
    } else {
      copies.clear()
      search.split(region, edit copies)

      spec others = loose.items()
      for done, inner in copies {
        invariant every other in loose.items() { other.is_placed(shape, view) }
        invariant every path: List<Int> {
          if covers(others, path) or covers(copies[..done], path) { covers(loose.items(), path) }
        }

        loose.push(inner, is_heavier)
      }
    }
  }

  tight + loose.into_list()
}

fn is_heavier(a: Region, b: Region) -> Bool { a.lineage.log_share > b.lineage.log_share }

// Whether the circle is within `margin` pixels around the window.
fn is_tight(circle: Circle, view: View, margin: F64) -> Bool {
  proved require margin >= 0.0
  claim if fits(circle, view) { result }

  center = circle.center
  reach = circle.radius - margin
  reach <= center.x <= F64(view.width) - reach and reach <= center.y <= F64(view.height) - reach
}
