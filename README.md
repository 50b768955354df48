# conics

A Stet package for ellipses and other conics. It classifies equations exactly, and converts among an equation, a center with two axes, five points and SVG's endpoint form. It carries ellipses and arcs through affine transforms, and finds their bounds, tangents, nearest points and intersections. It measures along arcs, reverses them, cuts them and writes them as SVG paths. Each degenerate outcome is a case of its own.

Add it to a project with `stet add PATH/TO/THIS/FOLDER geometry/conics`.

```stet
import geometry/conics { Ellipse, EndpointArc, Equation, point }

fn main() {
  // 4x² + 9y² - 36 = 0, which has the radii 3 and 2
  :ellipse(oval) = Equation(4, 0, 9, 0, 0, -36).shape() else return
  if oval.intersect(Ellipse.circle(point(4, 0), 1)) is :meets([:touching(at)]) {
    Console.print("they touch at {at.x}, {at.y}")  // they touch at 3, 0
  }

  Console.print("{Equation(1, 0, -1, 0, 0, 0).kind().name}")  // crossing_lines

  arch = EndpointArc { start: point(0, 0), end: point(8, 0), radius_x: 2, radius_y: 1 }
  if arch.fit() is :enlarged(_, factor) {
    Console.print("the radii grew {factor} times")  // the radii grew 2 times
  }
}
```

demo/main.stet is a longer tour.

## Dashing and trimming
A distance runs along an arc from its start. Cutting gives the pieces in order, and each starts exactly where the last one ended.

```stet
import geometry/conics { Arc, Ellipse, point, svg_path }
import math { pi }

// Each dash and each gap is `step` long.
fn dashes(arc: Arc, step: F64) -> List<Arc> {
  count = (arc.length() / step).floor().to_int() else panic("the step is too small")
  pieces = arc.cut_at(List.filled_by(count, index => F64(index + 1) * step))
  List.filled_by((pieces.size + 1) / 2, index => pieces[2 * index])
}

// For arcs that cross once, this is the first up to the crossing, and the second from there on.
// It's none if those don't join, as when the second arc ends on the first.
fn trimmed(first: Arc, second: Arc) -> (Arc, Arc)? {
  (before, after) = (first.cut_by_arc(second), second.cut_by_arc(first))
  (head, tail) = (before[0], after[after.size - 1])
  if head.end == tail.start { (head, tail) } else { none }
}

fn main() {
  arch = Arc(Ellipse(point(0, 0), 200, 50), 0, pi)
  Console.print("{dashes(arch, 10).size} dashes")  // 22 dashes

  left = Arc(Ellipse.circle(point(0, 0), 5), 0, pi)
  right = Arc(Ellipse.circle(point(6, 0), 5), 0, pi)
  (rise, fall) = trimmed(left, right) else panic("they cross")
  Console.print(svg_path([rise, fall], 2))  // M 5 0 A 5 5 0 0 1 3 4 A 5 5 0 0 1 1 0
}
```

## SVG paths
`svg_path(arcs, decimals)` gives the text of a path that draws the arcs in order, with 0 to 12 decimals. An empty list gives empty text.
- An arc begins with `M x y`, unless it starts exactly where the one before it ended.
- The rest is usually its endpoint form: `A rx ry rotation large sweep x y` for a `single` or each of its `halves`, `L x y` for each point of a `flat` path after the first, and nothing for a `point`. Here an arc is only `flat` if its minor radius is at most its tolerance. The rotation is in degrees, at least 0 and below 180.
- Each number is rounded from the exact value that it holds, with ties going away from zero. It has no exponent and no trailing zeros after the point, and zero has no sign. Arcs that join exactly still join, even in separate texts.

**A path allows for its rounding.** Read by SVG's rules, an arc's text and the arc each stay within two steps of the other, plus twice the arc's tolerance. A step is one unit of the last decimal, times a thousandth of the major radius if that's above 1,000.

Rounding can move an endpoint form much farther than that, above all near half a turn or a whole one, and on a thin ellipse. The form is kept if its text is within one step. Otherwise the arc may be written in up to 32 pieces, each an `A` or an `L`. A whole circle then usually takes four or five.

## The calls
Angles are in radians, and grow from the x axis toward the y axis. The point at angle t on an ellipse is (radius_x cos t, radius_y sin t) in its own axes.

| Call | What it gives |
|-|-|
| `Equation(a, b, c, d, e, f)` | a x² + b xy + c y² + d x + e y + f = 0, with its `coefficients` in lowest terms. There are also `from_big` and `from_floats` |
| `Equation.from_ellipse(ellipse)` | Its exact equation |
| `Equation.through(five_points)` | `unique`, `repeated_point` or `four_in_line` |
| `equation.kind()`, `equation.shape()` | `ellipse`, `parabola`, `hyperbola`, `point`, `crossing_lines`, `parallel_lines`, `double_line`, `line`, `imaginary_ellipse`, `imaginary_parallel_lines`, `contradiction` or `plane`. A shape's cases hold the curve |
| `Ellipse(center, radius_x, radius_y, rotation)`, `Ellipse.circle(center, radius)` | An ellipse, which also has `foci`, `major_radius`, `minor_radius`, `half_axes` and `angle_of` |
| `Ellipse.from_axes(center, first, second)` | `ellipse`, `segment` or `point`. The axes needn't be at right angles |
| `Arc(ellipse, start_angle, sweep)` | An arc of up to one turn, either way |
| `EndpointArc { … }.fit()` | `fits`, `enlarged` with the factor, `straightened` with the gap, `segment` or `point` |
| `arc.to_endpoints()` | `single`, `halves` for a closed or nearly closed arc, `flat` for one that's seen edge on, or `point` |
| `arc.length()`, `ellipse.perimeter()` | The length along the curve |
| `arc.point_at_distance(distance)`, `tangent_at_distance` | The point or tangent that far along |
| `arc.distance_along(point)` | The distance along to the nearest point, or the least if there's a choice |
| `arc.reversed()` | The same curve, run the other way |
| `arc.cut_at(distances)` | A list of pieces. The distances may be in any order |
| `svg_path(arcs, decimals)` | The text of an SVG path |
| `Transform.translate`, `stretch`, `shear`, `rotate` | A transform, which has `then` and `apply` |

| Call | On an ellipse | On an arc |
|-|-|-|
| `point_at`, `tangent_at` | At an angle | At a fraction of the sweep, from 0 to 1 |
| `bounds()` | The smallest upright rectangle | The same |
| `transformed(transform)` | `ellipse`, `segment` or `point` | `arc`, `segment` or `point` |
| `nearest(point)` | `single`, `tied` or `everywhere` | The same |
| `distance_to(point)` | The distance to the outline | The same |
| `tangents_from(point)` | `inside`, `on_outline` or `outside` | A list of lines |
| `intersect_line(Line(point, direction))` | A list of meetings, each `crossing` or `touching` | The same |
| `intersect(other)` | `meets`, `apart`, `inside`, `surrounds` or `same` | `meets`, `apart` or `overlaps` |
| `cut_by_line(line)`, `cut_by_arc(arc)` | `uncut`, or `pieces` with growing angle, from the first cut at or after angle 0. One cut gives a whole turn | A list of pieces, which is just the arc if nothing cuts it |

## Precision and speed
**Equations are exact.** A float is taken for just the number that it holds, so 0.1 isn't a tenth. Five rounded points of a parabola usually give a very long ellipse or hyperbola.

**Ellipses and arcs are floats.** Two places count as one if they're within `ellipse.tolerance()`, which is 1e-13 of the largest coordinate that the ellipse could reach. So a tangent that the package gave you touches once, and an ellipse is the `same` after a trip through its equation.

**An arc is only as precise as its whole ellipse.** Between its exact ends, its points can be off by about 2e-16 of its radius. `Arc(…)` accepts any small sweep, but one that's 100 long is off by 2 at a radius of 1e16. Bounds are rounded too, and `contains` allows nothing for that. An arc's own tolerance is its ellipse's, or four times the rounding that shows at its ends if that's more, as it can be after a move from far away.

**A nearly straight arc is `straightened`.** If the true arc would sweep less than 5e-7 radians, `fit` gives `straightened(start, end, gap)`, which you draw as a straight line. The gap is the distance from the chord's middle to the true arc's, and no point of the arc is farther from the line. It stays precise however huge the radii are. It needn't be small: round the tip of an ellipse with radii of 1e11 and 1e20, a chord of 100 has a gap of 12.5.
- Just above 5e-7 radians, an arc `fits` but is coarse. On a circle, its points can be off by about 2e-9 of its length, and its tolerance is 4e-7 of its length, which is six times its bulge. On an ellipse, both can be larger by the major radius over the minor.
- A tilted ellipse's axis is rounded. If the ellipse is thin, that can put its gap off by a few roundings of the gap at its tip, times the major radius over the minor.

**An arc that's seen edge on is `flat`.** If its ellipse's minor radius is at most the arc's own tolerance, `to_endpoints` gives `flat(points)`, which you draw with straight lines. The two to four points are the arc's exact start, each tip of the major axis that it passes, in order, and its exact end. A tip within `ellipse.tolerance()` of either end is left out, and if none remains and the ends are equal, you get `point`. The path and the arc each stay within twice the arc's tolerance of the other.

If an arc's own tolerance is more than its ellipse's, it's also `flat` up to a minor radius of 1,000 such tolerances, or the square root of that tolerance times the major radius, whichever is less. That path and the arc each stay within the minor radius of the other, plus twice the arc's tolerance.

**A needle's tangents head the way that its arc runs.** A needle is an ellipse whose minor radius is at most its tolerance. An arc has only the tangents of the sides that it runs along. An end that's at a tip may head as the tip does, as the arc does just beside it, or between the two.

**A flattened arc keeps its direction.** When a transform makes an arc a `segment`, that runs from the start's image toward the end's. It covers the whole image, so it reaches past an end where the arc doubles back. Otherwise its points are exactly those two images. If the images are equal, it runs as the whole ellipse's segment does.

**The endpoint form can lose more.** An arc that goes through `to_endpoints` and `fit` keeps its ends exactly, but its center has to be found again from them.
- Near half a turn or a whole one, the curve can move by about 1e-7 of its major radius, times the square root of its largest coordinate over its minor radius. It then `meets` the original instead of overlapping it.
- A very short arc stays in place, though it may be on a different ellipse. Below 5e-7 radians it comes back `straightened`.
- A thin arc moves more at any sweep, and may come back slightly `enlarged`. One that's just too wide to be `flat` can move by about a fifth of its major radius near half a turn, a twentieth near a whole turn, and a thousandth at a quarter turn. One that's 100 times as wide moves by a fiftieth at worst.
- Those limits also hold after a move from far away, with two exceptions. One is an arc whose own tolerance is over 1e-6 of its major radius. The other is one whose ends were rounded too little to raise its tolerance, as by a move of up to some hundreds of times its size. If either is only a little too wide to be `flat`, it can still move by about its major radius. `svg_path` has neither exception.

**An arc overlaps its copy.** Two arcs overlap if they have the same radii and rotation, have exactly the same two ends in either order, and stay within half the tolerance of each other. Both have to be longer than the tolerance. The shared part is the whole first arc.

**A length is right to 1e-13 of itself,** for the radii and angles that the arc holds, however short or thin it is. A point at a distance is right to the arc's tolerance. Zero and the length give the exact ends, and so does a distance that's past one by at most that tolerance.

**Cuts join exactly, and leave no slivers.** A joint is exactly the point at the given distance, or one that intersecting reports: a crossing, a touch, an end of a shared part or another shared point. Going from the start, a cut is dropped if it's within the tolerance of either end or of the last cut kept, measured along the arc. Where two curves meet, the larger tolerance applies.
- A needle is cut on each side that passes a meeting. The curve that it crosses is cut there just once, and may join only one of the sides exactly.
- A piece or a reverse has a newly rounded start angle, so lengths agree with the original's to the tolerance, and not to 1e-13 of themselves.
- A meeting can be about a tolerance off the curve. A piece that ends there allows for that in its own tolerance.

**Bad numbers fail with a `Problem`.** That covers NaN, infinities, coordinates beyond 1e150 and radii below 1e-150, past which squares soon leave a float's range. A distance that's more than the tolerance past an end of its arc fails with `past_an_end`, and a count of decimals outside 0 to 12 with `decimals_out_of_range`. These are a caller's mistakes, and panic: giving `through` other than five points, and giving `point_at` or `tangent_at` a fraction outside 0 to 1 or an angle that isn't finite.

In bench/main.stet, a nearest point took about 1 µs, intersecting two ellipses 4 µs, two arcs 8 µs, and the exact conic through five points 20 µs. A length took under 1 µs, and a point at a distance 2 µs, so ten thousand cuts take about 20 ms. Writing an arc as SVG took about 8 µs, and less if it needed no pieces.

## What's proved
Three gaps apply throughout:
- The proofs are about calls that return an answer. Except where a rule says so, it's only tested that a call accepts good input and refuses bad.
- An arc stores its `start` and `end` apart from its ellipse and angles. The rules about ends are about those two points. It's only tested that the curve reaches them, and that it takes the right course between them.
- Where a rule names an arc's length or tolerance, it means the number that the package works out. It's only tested that this number is right.

These are proved about equations with integer coefficients. `from_floats` and `through` first turn their floats into integers, and that step is only tested.
- **Kinds.** For coefficients of any size, `kind` agrees with the textbook's table of invariants, and `shape` gives the same case. An equation that's called imaginary or a contradiction has no rational solution, and one that's called a point has at most one.
- **Multiples.** Multiplying an equation through by a nonzero integer or fraction gives an equal `Equation`.
- **Five points.** A `unique` equation isn't 0 = 0, and all five points solve it. That you get `unique` whenever you should is only tested.

These are proved about ellipses and arcs:
- **Meetings.** `meets` holds one to four points, and a line gives at most two. Only the count is proved. Whether two curves meet at all, and where, is only tested.
- **Fitting an arc.** Every answer from `fit` has the given `start` and `end`. `fits` keeps the size of both radii, and `enlarged` multiplies both by the factor that it reports, which is above 1. An arc with `is_large` is never `straightened`. It's only tested that the arc follows the rotation and flags, that the factor is no larger than it needs to be, and that `straightened` comes at the right sweeps and has the right gap.
- **Endpoint form.** `to_endpoints` keeps the arc's ends. A `single` or `halves` also keeps its radii, rotation and direction. A `single` is large exactly when the arc is over half a turn, and `halves` join each other. A `flat` path has two to four points. Unless the answer is `point`, it's `flat` whenever the minor radius is at most the arc's tolerance, and only then if that's its ellipse's tolerance. The greater width for other arcs is only tested. It isn't proved that the form draws the same curve: the choice among the other forms, where the halves join and a flat path's tips are only tested.
- **Transforms.** An image is a segment or a point exactly when the transform `is_flat`. Otherwise an arc's new ends are exactly what `apply` makes of the old ones, so joined arcs stay joined. `apply` and `is_flat` themselves are only tested, and so are a segment's points and direction.
- **Distances.** `point_at_distance` and `cut_at` accept every finite distance from zero to the arc's length, give or take its tolerance, and refuse any other. The point at zero or less is exactly the start. Any other point at the length or more is exactly the end. The points between are only tested.
- **Reversing.** A reverse has the same ellipse, the opposite sweep and exactly swapped ends. Its start angle and its tangents are only tested.
- **Cutting.** Pieces are on the same ellipse, and each starts exactly where the last ended. An arc's pieces run from its exact start to its exact end, and an ellipse's close up exactly. It's only tested that the right cuts are made, and that the pieces keep the direction, trace the curve once and add up to its length.
- **SVG paths.** `svg_path` succeeds exactly when it's given 0 to 12 decimals and arcs whose ends are finite. Nothing is proved about the text: it's only tested that it has every arc in order, is rounded correctly, is valid SVG and draws the arcs. The commands for one arc, before they're written as text, are proved to have at most 32 that draw, and to finish at its exact end. If it starts where the arc before it ended, they have no move. Otherwise they begin with their only move, to its exact start.
- **Ranges.** Every `Ellipse`, however it was made, has a finite rotation and radii of at least 1e-150. Its major radius plus the size of its center's larger coordinate is at most 1e150. `Ellipse(…)` accepts all such numbers. `Arc(…)` accepts any finite angle with a sweep of up to one turn either way, and nothing else.

## What's only tested
Every other position and size: an equation's shape, an ellipse's equation, transforms, bounds, tangents, nearest points, intersections, their order along a line, overlaps, lengths, distances along and cuts.
- Ordinary curves are compared with dense samples and with round trips. Pairs of ellipses are built to meet at known points, in each pattern of contact.
- Lines and arcs are built to pass through one point, at any slant and width and however near an end, and have to meet. Overlaps and counts of crossings are checked down to needles 1e-20 wide.
- An arc's bounds, nearest point and image, and an ellipse's tangents, are compared with a plain model, tests/model.tests. They have to agree to between 8 and 20 roundings of the largest coordinate, or to the tolerance where that applies. The sizes run from 1e-100 to 1e100, and include needles, specks far from the origin, very short arcs, and those just off half a turn or a whole one.
- The same arcs go through their endpoint form. Each is compared with its original at nine points, and a `single` is intersected with it. Needles and very short arcs are still rebuilt from their ends and intersected too. A copy that stays within half the tolerance has to overlap.
- A `flat` path's tips are compared with the model's. Its distance from its arc is sampled both ways, also for arcs that were moved in from far away.
- Thin arcs' tangents have to head the way that they run, also where reversing, cutting or turning leaves an end at a needle's tip.
- Endpoint arcs that sweep from 1e-60 to 1 are compared with the true arcs that they were made from, and so are their gaps. The limit of 5e-7 is tried from both sides.
- Lengths are compared with 700-digit values. They and the points at distances are also compared with the model's slow integration, at all those sizes.
- Arcs and ellipses of those sizes are cut by lines and arcs that are built to meet them, and arcs at clusters of distances. The joints are compared with what intersecting reports, and the pieces' angles and lengths with the whole curve's.
- SVG paths of those sizes are compared word by word with a model that rounds with big integers, tests/svg_model.tests. So are numbers at a tie and on either side of one. Paths are also read back by SVG's rules, with big integers, and samples of the drawing and of the arc have to follow each other in order. No test uses a real renderer.
- The tolerances of ellipses and lines, and the "eight roundings" of NOTES.md, are tried from just inside and just outside.
- Floats from the ends of their range have to give a finite answer or a failure. It isn't proved that no call panics.

The caller's mistakes that are listed above are checked at run time.
