// Ellipses and other conics.

pub module

import ./src/equation
import ./src/plane
import ./src/quadratic

pub type Problem = plane.Problem

pub type Equation = equation.Equation
pub type Quadratic = quadratic.Quadratic
pub type Kind = quadratic.Kind

// The coefficients as unbounded numbers, for claims.
pub type Terms = quadratic.Terms
