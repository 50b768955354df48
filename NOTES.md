# Notes

## Open questions about the spec
- **When do two curves given in floats touch, or coincide?** The spec asks for exactness only of equations. Circles of radius 0.1 and 0.2 whose centers are 0.3 apart don't touch exactly in floats, but their author means them to. So a gap that rounding could explain counts as no gap. Equations get no such allowance.
- **Is a circle its own kind?** Here it's an ellipse whose radii are equal.
- **Which endpoint form is meant?** Here it's SVG's, with angles in radians.

## Rules that must always hold
1. An equation with integer coefficients is never given the wrong kind, however large they are.
2. Multiplying an equation through by a nonzero number changes no answer.
3. Converting a curve to another form, or transforming it, gives the same curve or its true image. If that's degenerate, the result says how.
4. Two different ellipses give at most four meeting points. Each is on both, and no crossing is missed.
5. An arc starts and ends at the endpoints that it was given. Radii that are too small grow just enough, and never without a report.
6. Bounds hold the whole curve, and the curve reaches each side.
7. No point of a curve is nearer than the one called nearest, and a tangent never cuts its ellipse.
