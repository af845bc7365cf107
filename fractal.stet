// Builds fractals from sets of shrinking maps. README.md has examples.

pub module

import ./geometry
import ./grid
import ./picture
import ./sampler
import ./search
import ./shape
import ./triangle
import ./view

pub type Point = geometry.Point
pub type Circle = geometry.Circle
pub type Affine = geometry.Affine

pub type Triangle = triangle.Triangle
pub type FitProblem = triangle.FitProblem

pub type Part = shape.Part
pub type Shape = shape.Shape
pub type ShapeProblem = shape.ShapeProblem

pub type View = view.View
pub type Side = view.Side
pub type ViewProblem = view.ViewProblem
pub type AncestryProblem = shape.AncestryProblem

pub type Piece = shape.Piece
pub type SearchProblem = search.SearchProblem
pub const default_max_steps = search.default_max_steps

pub type Picture = picture.Picture
pub type Pixel = picture.Pixel

pub type Grid = grid.Grid
pub type Sampler = sampler.Sampler
pub type BadRandomNumber = sampler.BadRandomNumber
