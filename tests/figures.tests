// The curves and lines that examples share.

import conics { Arc, Ellipse, Line, point }
import math { pi }

pub fn circle(x: F64 = 0.0, radius: F64 = 5.0) -> Ellipse { Ellipse.circle(point(x, 0), radius) }

pub fn oval() -> Ellipse { Ellipse(point(0, 0), 5, 3) }

pub fn arch() -> Arc { Arc(Ellipse(point(0, 0), 200, 50), 0, pi) }

pub fn dome(x: F64 = 0.0) -> Arc { Arc(circle(x), 0, pi) }

// It runs out along its lower side to the tip at (1, 1), and farther back along its upper side.
pub fn needle() -> Arc { Arc(Ellipse(point(0, 1), 1, 1e-20), -1, 2.5) }

// Its tips are at (1, 1) and (1, -1).
pub fn upright_needle() -> Ellipse { Ellipse(point(1, 0), 1e-20, 1) }

pub fn upright(x: F64) -> Line { Line(point(x, 0), point(0, 1)) }
pub fn level(y: F64) -> Line { Line(point(0, y), point(1, 0)) }
