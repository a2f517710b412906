// The convex hull of a set of points that come and go.

pub module

import ./geometry

pub type Point = geometry.Point
pub type Arrow = geometry.Arrow
