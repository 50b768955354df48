// Ellipses and other conics.

pub module

import ./src/quadratic

pub type Kind = quadratic.Kind
