# Notes
A *tip* is an end of an ellipse's major axis, and a circle's are at the angles 0 and pi. A *needle* is an ellipse whose minor radius is at most its tolerance. A *rounding* is 2⁻⁵² of the largest coordinate involved.

## Rules that must always hold
1. An equation with integer coefficients is never given the wrong kind, however large they are.
2. Multiplying an equation through by a nonzero number changes no answer.
3. Converting a curve to another form, or transforming it, gives the same curve or its true image, within README.md's limits. If that's degenerate, the result says how.
4. Two different ellipses give at most four meeting points. Each is on both, and no crossing is missed.
5. An arc starts and ends at the endpoints that it was given, so a path never breaks. `fit` and `to_endpoints` keep them exactly in every outcome. `svg_path` rounds both in the same way, so arcs that join exactly still join, even in separate texts.
6. Radii that are too small grow just enough, and never without a report.
7. Bounds hold the whole curve, and the curve reaches each side.
8. No point of a curve is nearer than the one called nearest, and a tangent never cuts its ellipse.
9. No point of the true arc is farther from its `straightened` segment than the reported gap, but for rounding.
10. A `flat` path and its arc each stay within twice the arc's tolerance of the other, plus the minor radius if that's more than the tolerance.
11. Cutting loses nothing and repeats nothing. An arc's pieces run from its exact start to its exact end, each starting exactly where the last ended, and an ellipse's close up exactly. They trace the curve once, and their lengths add up to its own, to within the tolerance for each piece.
12. A joint is exactly the arc's point at the given distance, or exactly a point that intersecting reports, which includes a shared part's ends. Going from the start, a cut is dropped if it's within the tolerance of an end or of the last cut kept, measured along the curve.
13. A length is right to 1e-13 of itself. The distances zero and the length give an arc's exact ends, and any other point is right to the arc's tolerance.
14. A reverse is the same curve with its ends swapped exactly. Pieces and reverses are ordinary arcs, and all these rules hold for them.
15. A path's text is always valid SVG, with no more decimals than were asked for. It draws each arc once and in its own direction, and the two stay within two steps of each other, plus twice the arc's tolerance.
16. An arc's tangent never points against the way that it runs, and its flattened segment never runs from its end toward its start.

## Other rules that a user would notice
### Curves and tolerances
- An ellipse keeps the radii and rotation that it was given, and is a circle if its radii are equal. One that comes from an equation or a transform has its major radius as `radius_x`.
- An arc's `start_angle` reads back between -pi and pi. Its sweep may be zero, and then it and its reverse head the way that the angle grows.
- An arc's own tolerance is its ellipse's, or four times the rounding that shows at its ends if that's more. A transform carries no other tolerance from far away.
- A line's tolerance is 1e-13 of the largest coordinate of its `point`. Where two curves meet, the larger tolerance applies. `Bounds.contains` allows for none.

### Endpoint forms and transforms
- The endpoint form is SVG's, with angles in radians. So it ignores the sign of a radius, is a `segment` if a radius is zero, and is a `point` if its ends are equal.
- A chord is taken as a diameter if half its length is within eight roundings of half that diameter's, going by its ends' coordinates. The radii are then left alone, and nothing is reported.
- A thin arc may come back from its own endpoint form slightly `enlarged`. A very short one stays in place, but may be on a different ellipse. An ellipse comes back from its equation the `same`.
- `straightened` goes by the true sweep alone, even if the chord could be taken as a diameter, or the whole ellipse would reach beyond 1e150.
- A `straightened` gap is precise however huge the radii are, or 0 if it's too small for a float. On a thin, tilted ellipse it can be off by a few roundings of the gap at a tip, times the major radius over the minor.
- `to_endpoints` gives `halves` within about 1e-7 radians of a whole turn, and that angle grows with the square root of the largest coordinate over the minor radius. An arc near half a turn is `single`. `flat` comes before either, and an arc whose ends are equal is a `point` only if it has no length.
- A `flat` path is the arc's start, each tip that it passes, in order, and its end. It leaves out a tip that's at the very angle of an end, or within `ellipse.tolerance()` of one. If none remains and the ends are equal, it's a `point`.
- An arc whose own tolerance is more than its ellipse's is also `flat` up to a minor radius of 1,000 such tolerances, or the square root of that tolerance times the major radius if that's less.
- A transform whose two axes are parallel to within eight roundings is flat. An arc's segment then has exactly its ends' images, but reaches past one where the arc doubles back by more than 3e-8 radians. If the images are equal, it runs as the whole ellipse's segment does.

### Meetings
- A stretch where two curves stay within the tolerance is one meeting, whose point may be anywhere along it, and about a tolerance off either curve. It's followed along the thinner ellipse, and joins both sides if that one's tip is within the tolerance, so thin ellipses that nearly coincide may meet only once. For arcs, the stretch is that of their whole ellipses, so it may join two ends across an opening.
- The gap between two curves is only measured at a few places. So one that's a little over the tolerance may count as none, and one that's a little under it may be `apart`. Arcs that share an end are never `apart`.
- A meeting at an arc's end is given as exactly that end, and is called crossing or touching by what the whole curves do there. Arcs of one ellipse that only share ends are touching. Where both arcs have an end in one meeting, each is met at its own, and neither is cut there.
- Meetings with a line are in order along the line. A tangent that the package gave touches once.
- `overlaps` gives pieces of the first arc, in its direction.
- The whole of an arc overlaps its copy. A copy is an arc with the same radii and rotation, and exactly the same ends in either order, that stays within half the tolerance of it. Both have to be longer than the tolerance.

### Tangents
- A point sees the tangent at an arc's end if it's within half the tolerance of that line, or half of 1e-13 of its own largest coordinate. But a point that counts as on the ellipse sees only the one tangent there, even on a needle, and none if that's off the arc.
- A tangent that touches within the tolerance past an arc's end only counts if it doesn't head against the arc beside that end.

### Distances and cuts
- A length takes each angle for just the number that it holds, so the float `pi` is 1.2e-16 short of a tip. A piece or a reverse has a newly rounded start angle, so its length only agrees with the original's to the tolerance.
- A distance that's more than the tolerance past an end fails with `past_an_end`.
- `distance_along` measures to the points that `nearest` gives. One that's within the arc's tolerance of its start gives 0, and one that's as near its end gives its length, unless the arc passed it earlier.
- A shared part that's closed has no ends, so a closed arc cuts neither its own ellipse nor any arc of it.
- On a whole ellipse, a cut that's within the tolerance before angle 0 counts as the first. The first cut stands for both ends when slivers are dropped.

### Needles
- A needle still has two sides, so it crosses a wider curve twice in one place. An arc has only the crossings and tangents of the sides that it runs along. Arcs on opposite sides overlap where those are within half the tolerance.
- Each side is cut once, at its own crossing, however shallow the slant. The curve that it crosses keeps only the first of two cuts that are within the tolerance, so it may join just one side exactly.
- A touch, or an end of the other arc, cuts each side that's within the tolerance of it. A shared part only cuts the side where it begins or ends, so an arc never cuts itself.
- An end at a tip may head as the tip does, as the arc does just beside it, or between the two. One that has only just rounded the tip heads as the tip does. That's within half the tolerance of it, and a thousandth of the sweep, give or take a few roundings.

### SVG paths
- An arc begins with `M x y`, unless it starts exactly where the one before it ended. Its endpoint form is then an `A` for a `single` or each of its `halves`, an `L` for each point of a `flat` path after the first, and nothing for a `point`. Here an arc is only `flat` up to its tolerance. An empty list gives empty text.
- That form is kept if it measures within one step plus the arc's tolerance, and draws the arc in order, which halves that swap a thin ellipse's tips don't. Otherwise the arc is written in pieces, each an `A` or an `L`.
- The text is judged by the exact value of its decimals. A renderer that works in floats adds its own error, which is largest where a kept endpoint form is half a turn.
- Each number is rounded from the exact value that it holds, with ties going away from zero. It has no exponent and no trailing zeros after the point, and zero has no sign.
- A rotation, even a circle's, is turned into degrees as a float, brought to at least 0 and below 180, and then rounded. So -22.5 degrees is 158 with no decimals, and the twelfth decimal can be off by one. One that rounds to 180 is written as 0.
- A count of decimals outside 0 to 12 fails with `decimals_out_of_range`. An end that isn't finite fails with `not_finite`, though only a long chain of transforms can give an arc one.
