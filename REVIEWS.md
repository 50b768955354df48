# Reviews

## 2027-01-08, of 6e9be1f

### What was tried
- About 100,000 pairs of ellipses and arcs, built to meet at a known point, were judged in 90-digit arithmetic. They crossed, grazed, nearly coincided or shared an ellipse, and ran from circles to needles 1e-20 wide. So were 60,000 lines, tangents and nearest points of arcs, and the shapes of 20,000 equations with coefficients from 5e-324 to 1.7e308.
- Round trips through an equation and a rotation, a curve's own tangents, coefficients of 100,000 digits (0.7 s), and README.md's example in another project.
- Each gap that a claim, README.md or NOTES.md names. The claims about intersections only count meetings, so they'd allow `apart` every time. That's where most of the bugs were.

Nothing panicked, and nothing was wrong in equations, shapes or the distance to a curve.

### Bugs, worst first
All six were then fixed, in the commits that follow the review.

1. **An arc loses the tangents at its ends.** Fit (0, 0) to (1, 0.4) with both radii 1000, and ask for `tangents_from` the corner where its two end tangents cross, (0.5001077033117597, 0.19973074172060085). Both pass through that point, but it gave none. A quarter of such arcs did.
2. **A shallow crossing near an arc's end is missed.** The unit circle's `Arc(circle, 1e-8, 1)` crosses the line x = 1 - 8e-14 at y = 4e-7, but gave no meeting. It also crosses `Arc(Ellipse.circle(point(2 - 2.5e-13, 0), 1), 2, 2)`, but gave `apart`. So did `Arc(Ellipse(origin, 1, 9e-14), 0.5, 2)` and `Arc(Ellipse(origin, 8e-14, 1), pi - 1, 2)`, which cross at a right angle. NOTES.md's rule 4 says that no crossing is missed.
3. **Arcs of a needle overlap in the wrong place, or not at all.** A circle that's seen edge on is a needle: turn the unit circle by 0.3, stretch y by cos(pi / 2), and move it up 5. Its arc from 0.2 to 2.5 holds its arc from 1.2 to 1.5, but they only touched at two points. On `Ellipse(origin, 1, 1e-20)`, the arcs from 0.2 to 2.5 and from -1 to -1.5 share x = 0.07 to 0.54, but the overlap ran from -0.80 to 0.98.
4. **One side of a needle crosses twice.** The upper half of `Ellipse(origin, 1, 1e-20)` passes through the line x = 0.5 once, but gave two crossings. That flips an even-odd test of what's inside a path.
5. **A needle that passes through another's tip is `apart`.** `Ellipse(origin, 2, 5.849348788367817e-13, 0.9577145768270796)` and `Ellipse(point(-0.5963349698872685, -0.8477297600164849), 1, 3.937561178752495e-13, 4.099259342425523)` cross 3e-12 from the first one's tip. NOTES.md lets needles side by side be `apart`, but not ones that cross.
6. **A nearest point ties with itself.** `Ellipse(origin, 1, 1e-20).nearest(point(0.5, 1))` gave `tied`, with two points that are 2e-20 apart. README.md counts those as one place, so it's `single`. A nearly closed arc of a plump ellipse did the same.

### For the owner to decide
Each of these follows from a choice that the spec leaves open, and gives no warning. The owner has since settled them all: the first two are now `straightened` and `flat`, and the rest are rules in NOTES.md.
- **A huge radius ruins a short arc.** From (10, 20) to (110, 73), the arc's middle is off by 2e-4 at a radius of 1e12, by 2 at 1e16, and by 2e22 at 3.4e38. At 1e15 it crosses the line x = 200. Three points that are nearly in line give such radii. `fit` could return a `segment` once the bulge is below a rounding, but it would then drop radii that it's now proved to keep.
- **A closed needle can vanish in endpoint form.** `Arc(Ellipse(point(0, 1), 1, 1e-20), pi / 2, tau)` is 2 wide, but each of its `halves` has equal ends, and fits as a point. Cutting it at its tips would take a third arc.
- **The endpoint form moves an arc near half a turn,** as README.md says. NOTES.md has the question.
- **Rounding from far away isn't always allowed for.** Two half circles of radius 1, about (0.1, 0) and (1.3, 1.6), touch. After a move out to 1e9 and back, they cross twice, 4e-4 apart. An arc only allows for rounding that shows at its ends, and an ellipse allows for none. Carrying a tolerance through each transform would mend it, but would make all transformed curves coarser.
- **`Bounds.contains` allows for no rounding.** Where a line touches an ellipse along the top of its bounds, the point was a rounding outside them one time in five. Padding the bounds would cost round ellipses their exact sides.
- **A point very near the ellipse doesn't see an end's tangent.** If it's within the tolerance of the outline but beyond the arc's end, it gets no tangent, even if it's on that end's. On a unit circle that's up to 4e-7 from the end, and beside a thin ellipse much farther. Giving it one would give a tangent to points of the ellipse that aren't on the arc.
- **Thin ellipses that nearly coincide can meet only once.** `Ellipse(origin, 8.47136e-12, 1.138854)` and one that's 1e-6 shorter touch along both sides, but that's one meeting, since the shorter one's tip is within the tolerance too. NOTES.md gives the rule.
