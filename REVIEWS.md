# Reviews

## 2027-01-08, of 6e9be1f

### What was tried
- About 100,000 pairs of ellipses and arcs, built to meet at a known point, were judged in 90-digit arithmetic. They crossed, grazed, nearly coincided or shared an ellipse, and ran from circles to needles 1e-20 wide. So were 60,000 lines, tangents and nearest points of arcs, and the shapes of 20,000 equations with coefficients from 5e-324 to 1.7e308.
- Round trips through an equation and a rotation, a curve's own tangents, coefficients of 100,000 digits (0.7 s), and README.md's example in another project.
- Each gap that a claim, README.md or NOTES.md names. The claims about intersections only count meetings, so they'd allow `apart` every time. That's where most of the bugs were.

Nothing panicked, and nothing was wrong in equations, shapes or the distance to a curve.

### Bugs, worst first
All six were then fixed, in the commits that follow the review.

1. **An arc loses the tangents at its ends.** Fit (0, 0) to (1, 0.4) with both radii 1000, and ask for `tangents_from` the corner where its two end tangents cross, (0.5001077033117597, 0.19973074172060085). Both pass through that point, but it gave none. A quarter of such arcs did.
2. **A shallow crossing near an arc's end is missed.** The unit circle's `Arc(circle, 1e-8, 1)` crosses the line x = 1 - 8e-14 at y = 4e-7, but gave no meeting. It also crosses `Arc(Ellipse.circle(point(2 - 2.5e-13, 0), 1), 2, 2)`, but gave `apart`. So did `Arc(Ellipse(origin, 1, 9e-14), 0.5, 2)` and `Arc(Ellipse(origin, 8e-14, 1), pi - 1, 2)`, which cross at a right angle. NOTES.md's rule 4 says that no crossing is missed.
3. **Arcs of a needle overlap in the wrong place, or not at all.** A circle that's seen edge on is a needle: turn the unit circle by 0.3, stretch y by cos(pi / 2), and move it up 5. Its arc from 0.2 to 2.5 holds its arc from 1.2 to 1.5, but they only touched at two points. On `Ellipse(origin, 1, 1e-20)`, the arcs from 0.2 to 2.5 and from -1 to -1.5 share x = 0.07 to 0.54, but the overlap ran from -0.80 to 0.98.
4. **One side of a needle crosses twice.** The upper half of `Ellipse(origin, 1, 1e-20)` passes through the line x = 0.5 once, but gave two crossings. That flips an even-odd test of what's inside a path.
5. **A needle that passes through another's tip is `apart`.** `Ellipse(origin, 2, 5.849348788367817e-13, 0.9577145768270796)` and `Ellipse(point(-0.5963349698872685, -0.8477297600164849), 1, 3.937561178752495e-13, 4.099259342425523)` cross 3e-12 from the first one's tip. NOTES.md lets needles side by side be `apart`, but not ones that cross.
6. **A nearest point ties with itself.** `Ellipse(origin, 1, 1e-20).nearest(point(0.5, 1))` gave `tied`, with two points that are 2e-20 apart. README.md counts those as one place, so it's `single`. A nearly closed arc of a plump ellipse did the same.

### For the owner to decide
Each of these follows from a choice that the spec leaves open, and gives no warning. The owner has since settled them all: the first two are now `straightened` and `flat`, and the rest are rules in NOTES.md.
- **A huge radius ruins a short arc.** From (10, 20) to (110, 73), the arc's middle is off by 2e-4 at a radius of 1e12, by 2 at 1e16, and by 2e22 at 3.4e38. At 1e15 it crosses the line x = 200. Three points that are nearly in line give such radii. `fit` could return a `segment` once the bulge is below a rounding, but it would then drop radii that it's now proved to keep.
- **A closed needle can vanish in endpoint form.** `Arc(Ellipse(point(0, 1), 1, 1e-20), pi / 2, tau)` is 2 wide, but each of its `halves` has equal ends, and fits as a point. Cutting it at its tips would take a third arc.
- **The endpoint form moves an arc near half a turn,** as README.md says. NOTES.md has the question.
- **Rounding from far away isn't always allowed for.** Two half circles of radius 1, about (0.1, 0) and (1.3, 1.6), touch. After a move out to 1e9 and back, they cross twice, 4e-4 apart. An arc only allows for rounding that shows at its ends, and an ellipse allows for none. Carrying a tolerance through each transform would mend it, but would make all transformed curves coarser.
- **`Bounds.contains` allows for no rounding.** Where a line touches an ellipse along the top of its bounds, the point was a rounding outside them one time in five. Padding the bounds would cost round ellipses their exact sides.
- **A point very near the ellipse doesn't see an end's tangent.** If it's within the tolerance of the outline but beyond the arc's end, it gets no tangent, even if it's on that end's. On a unit circle that's up to 4e-7 from the end, and beside a thin ellipse much farther. Giving it one would give a tangent to points of the ellipse that aren't on the arc.
- **Thin ellipses that nearly coincide can meet only once.** `Ellipse(origin, 8.47136e-12, 1.138854)` and one that's 1e-6 shorter touch along both sides, but that's one meeting, since the shorter one's tip is within the tolerance too. NOTES.md gives the rule.

## 2027-01-08, of 92eadb1

### What was tried
This looked at what's new since the last review, through a caller that isn't committed. The code for equations was only read.
- Over 300,000 pairs of arcs were cut by each other, and most by lines and as whole ellipses too. They met on a grid, crossed, grazed, shared ends or nearly coincided, from circles to needles 1e-22 wide. Some were first fitted, transformed or moved in from far away. Joints were compared with `intersect`, lengths added up, and pieces cut again.
- 4,700 lengths and cuts at a distance were judged in 130-digit arithmetic. The worst length was off by 5e-15 of itself. 150,000 points went through `distance_along` and back.
- 200,000 tries at a path, many with numbers at a tie, were compared with exact decimal rounding. A few paths were read back through `fit`, and none was drawn by a renderer.
- 40,000 pairs with numbers from 5e-324 to 1e150, and a million cuts (6 s, with printing the pieces).
- The gaps that the claims leave. None ties an arc's stored ends to its ellipse and angles, and that's where both bugs are.

Nothing panicked, and no bug showed in lengths, cutting or a path's numbers.

### Bugs, worst first
Both need a very thin ellipse, and have since been fixed.

1. **A thin arc that was moved in from far away has the wrong endpoint form.** Move `Arc(Ellipse(origin, 1, 2e-10, 1.4), 0.4, 6)` by (1e6, 0), and move the result back. It still runs from y = -0.985 to 0.985. `to_endpoints` gives a `single`, which `fit` places from y = 0.344 to 2.315. So it moved by 1.35 times its major radius, with no report. Without the two moves it comes back to within 4e-16.
   - NOTES.md's rule 3 asks for the same curve, or a result that says how it's degenerate. README.md allows an arc that's just too wide to be `flat` a twentieth of its major radius near a whole turn, and a thousandth at a quarter turn.
   - `Arc(Ellipse(origin, 1, 2e-10, 1.2), 2.2, 1.5)`, about a quarter turn, grows a spike of 0.26 after the same moves, and its length goes from 0.56 to 1.08. Two in five such arcs moved by over 0.002. `Arc(Ellipse(origin, 1, 3e-12, 1.4), -0.6, 1.5)` only has to go to (1e4, 0) and back to move by 0.25.
   - `svg_path` writes that same form, whatever the decimals.
2. **A reversed needle's tangent points backward where it ends at a tip.** `Arc(Ellipse(point(0, 1), 1, 1e-20), pi, 1.1).reversed()` runs left, from x = -0.45 to -1. The original starts there heading (0, -1), so by rule 13 the reverse ends heading (0, 1). Even (-1, 0), which it has at the fraction 0.999, would be the way that it runs. But `tangent_at(1)`, and `tangent_at_distance` of its length, give (1, 0.00001), so an arrowhead there faces the wrong way. 24 of the 62 sweeps from 0.1 to 6.2 did that. So does the same arc of a unit circle, once y is stretched by cos(pi / 2).

### For the owner to decide
Each of these follows from a rule or an example as it's written, and gives no warning. A path now allows for its rounding, and the owner has settled the rest as they stand.
- **Rounding a path can make a thin, tilted ellipse several times longer.** At 2 decimals, `Arc(Ellipse(origin, 500, 0.01, 1), 0, tau)` begins `M 270.15 420.74 A 500 0.01 57.3 0 1 -270.15 -420.74`. SVG's rules enlarge that radius of 500 to 1,744. With radii of 500 and 1, a rotation of 0.5 and no decimals, it becomes 1,545. README.md's warning doesn't name this, and its advice to cut the arc doesn't mend it: in eight pieces, each path still strays by over 400. This bears on NOTES.md's open question, whose two examples are as it says.
- **A plain circle's path can be off by 200 times its rounding.** At 2 decimals, one turn from angle 0.6 round a radius of 100 is two halves that each miss the circle by 1.03. README.md warns of this for half a turn, but a user may not see that it covers whole circles.
- **README.md's `trimmed` goes wrong where one arc ends on the other.** Give it `left`, and the first piece of `right.cut_by_arc(left)`. `intersect` reports one crossing, but the whole second arc is kept, and the pair doesn't join: `M 5 0 A 5 5 0 0 1 3 4 M 11 0 A 5 5 0 0 1 3 4`. Users will copy that example.
- **An arc that's shorter than its tolerance can't be cut or measured along.** The ticket's `Arc(Ellipse.circle(origin, 1e16), 1, -1e-14)` is 100 long, with a tolerance of 1,000. Cuts at 25, 50 and 75 give one piece, a distance of 900 is accepted, and `distance_along` its own end is 0.

## 2027-01-08, of 74f4a01

### What was tried
The code is as it was at the last review, so that one's two bugs still stand. This looked where it didn't, through a caller that isn't committed.
- Every equation with coefficients from -3 to 3, and 30,000 that were nearly degenerate or at the ends of an Int's range. Their text was read back, and their shapes, foci, asymptotes and directrices were judged in 60 digits or more. So were those of 30,000 sets of five points, many with repeats or points in line, which were also shuffled. The 93 shapes that were refused weren't judged.
- 30,000 pairs of ellipses, one up to 1e10 times the other's size, were compared with an exact count of crossings, and with the true one of `apart`, `inside` and `surrounds`. Six differed clearly, by giving touches for four crossings at a very thin tip. That was put down to the rule that a stretch is one meeting.
- 40,000 figures on a grid, full of touches and ties, had to keep their counts of meetings, tangents and nearest points through transforms.
- 30,000 images of arcs and 30,000 fits were judged in 80 digits, with their bounds. 400 ellipses were moved to and fro up to 2,000 times, and two stopped being the `same`, after about 1,030 moves.
- 100,000 pairs of arcs of one ellipse were overlapped. Some were fitted from decimal ends, and others had ends from 1e-3 to 1e-16 apart.
- 60,000 points on an arc's tangents had to see them, heading the way that the arc runs. No claim covers that, and it's where the bugs are. 20,000 ellipses had their `foci` and `angle_of` checked, at angles up to 1e308.

Nothing panicked, and no bug showed in equations, transforms, fitting, bounds or intersections.

### Bugs, worst first
Both need an ellipse that's thinner than its tolerance, such as a circle that's seen edge on. Take `Arc(Ellipse(point(0, 1), 1, 1e-20), pi, pi)`, which runs right, from (-1, 1) to (1, 1). A minor radius of 1e-14 does the same. So does the lower half of a unit circle, once y is stretched by cos(pi / 2) and it's moved up 5. Both have since been fixed.

1. **The tangent from a point on a needle's arc points backward.** The arc's own middle is (0, 1), where `tangent_at(0.5)` heads (1, 0). `Arc.tangents_from` promises that each direction "is the way that the arc runs", so it should give that line. But `tangents_from(point(0, 1))` heads (-1, 0). That happened at all 5,000 points that were tried on arcs of this side. Unlike the last review's second bug, it needs no tip and no reverse.
2. **One side of a needle has two tangents where it should have one.** From (2, 1), just one tangent touches the arc, at (0.5, 1), heading (1, 0). That's the answer with a minor radius of 1e-12. But `tangents_from(point(2, 1))` gives two lines, both at (0.5, 1), and the first heads (-1, 0), which the arc never does.

### For the owner to decide
Neither of the first two breaks a rule as it's written, and neither gives a warning. A flattened arc now keeps its direction, and the owner has settled the rest as they stand.
- **The shape through five points of a parabola can miss them by far more than their spread.** Take y = x² at x = -0.4, -0.2, -0.1, 0.3 and 0.6, written as decimals. The equation is exact, but its `shape` is an ellipse with a radius of 2e32, whose `distance_to` those points is 3.7e16. Of the 20,349 ways to choose five tenths from -1 to 1, only 128 gave a parabola. Half of the ellipses missed a point by 0.15 or more, and half of the hyperbolas put the focus (0, 0.25) off by 0.069 or more. README.md says that such a curve is very long, but not that it's of no use near the points.
- **A flattened arc forgets which way it ran.** After `Transform.stretch(1, 0)`, the quarter circle from (5, 0) to (0, 5) is `segment((0, 0), (5, 0))`, which is from its end to its start. Its reverse gives the very same segment. A `segment` from `fit` runs from start to end, so a caller who draws both alike breaks the path. README.md doesn't say what this segment's two points are.
- **`Equation.through` accepts a coordinate of 1e200,** though README.md says that those beyond 1e150 fail. It gave a `unique` conic, so perhaps only the words need to change.
