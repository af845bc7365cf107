// A claim on a function that takes a closure is only proved for the closures that it's passed. This
// passes one that can stand for any caller's.

import ./sampler { Sampler }

data RanOut {}

// Samples with any numbers at all, from a source that can fail at any point.
pub fn sample_from(edit sampler: Sampler, count: Size, take numbers: List<F64>) {
  claim if succeeds { sampler.grid.recorded == old sampler.grid.recorded + count }
  claim if fails {
    old sampler.grid.recorded <= sampler.grid.recorded < old sampler.grid.recorded + count
  }

  claim sampler.grid.counts.sum() + sampler.grid.outside == sampler.grid.recorded

  sampler.sample(count, () => numbers.pop() else fail RanOut {})
}
