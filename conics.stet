// Ellipses and other conics. README.md lists what each type can do.
//
// Angles are in radians, and grow from the x axis toward the y axis.

pub module

import ./src/arc
import ./src/ellipse
import ./src/equation
import ./src/plane
import ./src/quadratic
import ./src/shape
import ./src/svg
import ./src/transform

pub type Point = plane.Point
pub type Line = plane.Line
pub type Bounds = plane.Bounds
pub type Transform = transform.Transform
pub type Problem = plane.Problem

pub fn point(x: F64, y: F64) -> Point { plane.point(x, y) }

pub type Ellipse = ellipse.Ellipse
pub type EllipseImage = ellipse.EllipseImage
pub type Nearest = ellipse.Nearest
pub type Tangents = ellipse.Tangents
pub type Meeting = ellipse.Meeting
pub type EllipseIntersection = ellipse.EllipseIntersection
pub type EllipseCut = ellipse.EllipseCut

pub type Arc = arc.Arc
pub type EndpointArc = arc.EndpointArc
pub type ArcFit = arc.ArcFit
pub type EndpointForm = arc.EndpointForm
pub type ArcImage = arc.ArcImage
pub type ArcIntersection = arc.ArcIntersection

// The text of an SVG path that draws the arcs in order, rounded to between 0 and 12 decimals.
pub fn svg_path(arcs: [Arc], decimals: Int) -> Text fails Problem { svg.path(arcs, decimals) }

pub type Equation = equation.Equation
pub type FivePointFit = equation.FivePointFit
pub type Quadratic = quadratic.Quadratic
pub type Kind = quadratic.Kind
pub type Shape = shape.Shape
pub type Parabola = shape.Parabola
pub type Hyperbola = shape.Hyperbola

// The coefficients as unbounded numbers, for claims.
pub type Terms = quadratic.Terms
