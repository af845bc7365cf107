// Makes random points in some of a shape's regions, each chosen by its share of the weight.

import ./geometry { Affine, Point }
import ./lottery { Lottery }
import ./orbit { Orbit }
import ./search { Region }
import ./shape { Shape }

// What a sample needs of a region.
pub data Target { to_pixels: Affine, menu: Int }

pub type Aim {
  orbit: Orbit,
  // One for each region, in their order.
  pub readonly targets: List<Target>,
  // Chooses a target.
  lottery: Lottery,
}

// A random point, with what a trial needs to judge it.
pub data Sample {
  // It's in pixels.
  point: Point,
  // The position of the region that it's in.
  region: Int,
  // The orbit's point that it was made from.
  source: Point,
  // Whether the orbit's walk was given up before it had shrunk enough.
  is_stalled: Bool,
}

pub fn Aim.new(shape: Shape, regions: [Region]) -> Aim {
  proved require every region in regions { not region.is_huge() }

  targets =
    regions.map(region => Target { to_pixels: region.placement().map, menu: region.lineage.menu })
  lottery = Lottery(regions.map(region => region.lineage.log_share))
  Aim { orbit: Orbit(shape), targets, lottery }
}

// Returns the natural logarithm of the regions' share of the shape's weight.
pub fn Aim.log_share(self) -> F64 { @lottery.log_total }

// Returns how many moves its orbit has made in walks of more than one.
pub fn Aim.moves(self) -> Int { @orbit.moves }

// Makes a sample anywhere in the regions, given numbers from 0 to 1.
pub fn Aim.next<E>(edit self, random: fn() -> F64 fails E) -> Sample fails E {
  region = @choose(random())
  @next_in(region, @targets[region].menu, point => point, random)
}

// Returns the position of a region, given a number from 0 to 1.
pub fn Aim.choose(self, number: F64) -> Int { @lottery.draw(number) }

// Makes a sample in one copy, which is a region or is inside it. `menu` is that copy's, and
// `to_region` takes a point from the copy's coordinates to the region's.
pub fn Aim.next_in<E>(
  edit self,
  region: Int,
  menu: Int,
  to_region: fn(Point) -> Point,
  random: fn() -> F64 fails E,
) -> Sample fails E {
  source = @orbit.advance(menu, random)
  point = @targets[region].to_pixels.apply(to_region(source))
  Sample { point, region, source, is_stalled: @orbit.is_stalled }
}
