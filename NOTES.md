# Notes

## Rules that must always hold
1. An equation with integer coefficients is never given the wrong kind, however large they are.
2. Multiplying an equation through by a nonzero number changes no answer.
3. Converting a curve to another form, or transforming it, gives the same curve or its true image. If that's degenerate, the result says how.
4. Two different ellipses give at most four meeting points. Each is on both, and no crossing is missed.
5. An arc starts and ends at the endpoints that it was given. `fit` and `to_endpoints` keep them exactly in every outcome, so a path never breaks. Radii that are too small grow just enough, and never without a report.
6. Bounds hold the whole curve, and the curve reaches each side.
7. No point of a curve is nearer than the one called nearest, and a tangent never cuts its ellipse.
8. No point of the true arc is farther from its `straightened` segment than the reported gap, but for rounding.
9. A `flat` path and its arc each stay within twice the tolerance of the other. For an arc that was moved in from far away, that's the arc's own tolerance, and the minor radius is added if it's more than that.
10. Cutting loses nothing and repeats nothing. An arc's pieces run from its exact start to its exact end, each starting exactly where the last ended, and an ellipse's close up exactly. They trace the curve once, and their lengths add up to its own, to within the tolerance for each piece.
11. A joint is exactly the arc's point at the given distance, or exactly a point that intersecting reports. No cut is kept within the tolerance of an end or of the last cut kept, measured along the curve.
12. A length is right to 1e-13 of itself. The distances zero and the length give an arc's exact ends, and any other point is right to the arc's tolerance.
13. A reverse is the same curve with its ends swapped exactly. Pieces and reverses are ordinary arcs, and all these rules hold for them.
14. A path's text is always valid SVG, and no number in it has more decimals than were asked for.
15. Each arc of a path is written from its own start to its own end, both rounded in the same way. So arcs that join exactly still join, even in separate texts.
16. What a path draws is its arcs, each once and in its own direction, to within two steps plus twice the arc's tolerance.
17. An arc's tangent never points against the way that it runs.
18. A flattened arc's segment never runs from its end toward its start.

## Other rules that a user would notice
- Curves in floats touch, or coincide, if they're within the tolerance. Equations are exact, and get no such allowance.
- A circle is an ellipse whose radii are equal.
- The endpoint form is SVG's, with angles in radians.
- An arc near half a turn stays `single`, unless it's `flat`. It can come back beyond the tolerance of rule 3, and README.md says how far.
- A transform carries no tolerance from far away, and `Bounds.contains` allows for no rounding.
- Thin ellipses that nearly coincide may meet only once.
- An ellipse keeps the radii and rotation that it was given. One that comes from an equation or a transform has its major radius as `radius_x`.
- An arc's `start_angle` reads back between -pi and pi. Its sweep may be zero.
- As in SVG, an endpoint arc ignores the sign of a radius, is a segment if a radius is zero, and is a point if its ends are equal.
- A chord is taken as a diameter if half its length is within eight roundings of half that diameter's. A rounding is 2⁻⁵² of the ends' largest coordinate. The radii are then left alone, and nothing is reported.
- `straightened` goes by the true sweep alone. So it's given even if the chord could be taken as a diameter, or if the whole ellipse would reach beyond 1e150. A gap that's too small for a float is 0.
- `to_endpoints` gives `halves` for an arc that's within about 1e-7 radians of a whole turn, unless it's `flat`. That angle grows with the square root of the largest coordinate over the minor radius. An arc whose ends are equal is a `point` only if it has no length.
- An arc doesn't pass a tip at the very angle where it starts or ends. A circle that's small enough to be `flat` has its tips at the angles 0 and pi.
- A transform whose two axes are parallel to within eight roundings is flat, and gives a segment or a point. An arc that ends within 3e-8 radians of where its image folds doesn't count as doubling back.
- A stretch where two curves stay within the tolerance is one meeting. Where they part slowly, its point is on both but may be anywhere along that stretch. It's followed along the thinner ellipse, so it joins both sides if that one's tip is within the tolerance, however far the other's tip reaches. For arcs, the stretch is that of their whole ellipses, so it may join two ends across an opening.
- The gap between two ellipses is measured at a few places, so one that's a little over the tolerance elsewhere may still count as none, and one that's a little under it may be `apart`. The gap between an arc and its copy is measured at a few places too. Arcs that share an end are never `apart`.
- A line has its own tolerance, 1e-13 of the largest coordinate of its `point`. Where two curves meet, the larger tolerance applies.
- Meetings with a line are in order along the line.
- An ellipse that's thinner than the tolerance still has two sides, so where it passes through a wider one's outline, there are two crossings in one place. An arc has only those of the sides that it runs along.
- An arc's tolerance comes from its whole ellipse, so a short arc with a huge radius is judged coarsely. One that was moved in from far away allows for as much of its rounding there as shows at its ends, which may be none.
- A meeting at an arc's end is given as exactly that end. It's called crossing or touching by what the whole curves do there, and arcs of one ellipse that only share ends are touching.
- A point that's on the tangent at an arc's end sees that tangent, if it's within half the tolerance of it, or half of 1e-13 of its own largest coordinate. But a point that counts as on the ellipse sees only the tangent there, and none if that's off the arc.
- A point on a needle sees one tangent, even if the arc runs along both sides there.
- On any ellipse, a tangent that touches within the tolerance past an arc's end only counts if it doesn't head against the arc beside that end.
- An end that has only just rounded a needle's tip heads as the tip does. That's within half the tolerance of it, and a thousandth of the sweep, give or take a few roundings.
- `overlaps` gives pieces of the first arc, in its direction. Arcs on opposite sides of a needle overlap where those sides are within half the tolerance.
- A length takes each angle for just the number that it holds, so the float `pi` is 1.2e-16 short of a tip. That only shows on a very short arc of a thin ellipse.
- `distance_along` measures to the points that `nearest` gives. One that's within the arc's tolerance of its start gives 0, and one that's as near its end gives its length, unless the arc passed it earlier.
- An arc with no sweep heads the way that the angle grows, and so does its reverse.
- Each side of a needle is cut once, at its own crossing, however shallow the slant. The curve that it crosses keeps only the first of two that are within the tolerance, so it may join just one side exactly. A touch, or an end of the other arc, cuts each side that's within the tolerance of it.
- A shared part only cuts the side of a needle where it begins or ends, so an arc never cuts itself. A shared part that's closed has no ends, so a closed arc cuts neither its own ellipse nor any arc of it.
- Where two arcs each have an end in the same meeting, each is met at its own end, and neither is cut there.
- On a whole ellipse, a cut that's within the tolerance before angle 0 counts as the first. The first cut then stands for both ends when slivers are dropped.
- A path's rotation is turned into degrees as a float, brought to between 0 and 180, and then rounded. So -22.5 degrees is 158 with no decimals, and the twelfth decimal can be off by one. A circle's rotation is written too.
- A path's text is judged by the exact value of its decimals. A renderer that works in floats adds its own error, which is largest where a kept endpoint form is half a turn.
- An endpoint form is kept if it measures within one step plus the arc's tolerance. It also has to draw the arc in order, so halves that make a thin ellipse's shape but swap its tips aren't kept.
- A path with an end that isn't finite fails with `not_finite`. An arc can only get one from a long chain of transforms that magnifies its rounding.
