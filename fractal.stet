// Builds fractals from sets of shrinking maps. README.md has examples.

pub module

import ./geometry

pub type Point = geometry.Point
pub type Circle = geometry.Circle
pub type Affine = geometry.Affine
