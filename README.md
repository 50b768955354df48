# conics

This is a Stet package for programs that draw or measure ellipses, their arcs and other conics. You can give it an equation, a center with two axes, five points or an SVG arc between two endpoints, and it converts among those forms. It says exactly when an equation is really a parabola, a hyperbola or a pair of lines.

Once you have an ellipse or an arc, you can transform it, and find its bounds, tangents, nearest points and intersections. You can also measure along arcs, cut them and write them as SVG paths. Each degenerate outcome, such as an ellipse that's squashed to a segment, is a case of its own.

## Getting started
Add the package to a project with `stet add PATH/TO/THIS/FOLDER geometry/conics`. Then build a curve from the form that you have, ask it a question, and match on the answer.

```stet
import geometry/conics { Ellipse, EndpointArc, Equation, point, svg_path }

fn main() {
  // An equation becomes a center and two radii. This one is 4x² + 9y² - 36 = 0.
  :ellipse(pond) = Equation(4, 0, 9, 0, 0, -36).shape() else panic("it's an ellipse")
  Console.print("radii {pond.radius_x} and {pond.radius_y}")  // radii 3 and 2

  // Not every equation is an ellipse. This one is x² - y² = 0.
  Console.print(Equation(1, 0, -1, 0, 0, 0).kind().name)  // crossing_lines

  if pond.intersect(Ellipse.circle(point(4, 0), 1)) is :meets([:touching(at)]) {
    Console.print("they touch at {at.x}, {at.y}")  // they touch at 3, 0
  }

  // An arc can be given by its ends, as in SVG. These radii are too small to span them.
  plan = EndpointArc { start: point(0, 0), end: point(8, 0), radius_x: 2, radius_y: 1 }
  if plan.fit() is :enlarged(bridge, factor) {
    Console.print("the radii grew {factor} times")  // the radii grew 2 times
    Console.print(svg_path([bridge], 2))            // M 0 0 A 4 2 0 0 1 8 0
  }
}
```

For a longer tour, run `stet run demo/main.stet`.

Equations are exact, but ellipses and arcs are made of floats. So two places count as one if they're within a *tolerance*. That's `ellipse.tolerance()`, which is 1e-13 of the largest coordinate that the ellipse could reach. A call that's given a bad number, such as NaN, fails with a `Problem`. If your curves are very thin, nearly straight or far from the origin, read [Limits](#limits) too.

## Dashing and trimming
A distance runs along an arc from its start. Cutting gives the pieces in order, and each starts exactly where the last one ended.

```stet
import geometry/conics { Arc, Ellipse, point, svg_path }
import math { pi }

// Each dash and each gap is `step` long.
fn dashes(arc: Arc, step: F64) -> List<Arc> {
  count = (arc.length() / step).floor().to_int() else panic("the step is too small")
  pieces = arc.cut_at(List.filled_by(count, index => F64(index + 1) * step))
  List.filled_by((pieces.size + 1) / 2, index => pieces[2 * index])
}

// For arcs that cross once, this is the first up to the crossing, and the second from there on.
// It's none if those don't join, as when the second arc ends on the first.
fn trimmed(first: Arc, second: Arc) -> (Arc, Arc)? {
  (before, after) = (first.cut_by_arc(second), second.cut_by_arc(first))
  (head, tail) = (before[0], after[after.size - 1])
  if head.end == tail.start { (head, tail) } else { none }
}

fn main() {
  arch = Arc(Ellipse(point(0, 0), 200, 50), 0, pi)
  Console.print("{dashes(arch, 10).size} dashes")  // 22 dashes

  left = Arc(Ellipse.circle(point(0, 0), 5), 0, pi)
  right = Arc(Ellipse.circle(point(6, 0), 5), 0, pi)
  (rise, fall) = trimmed(left, right) else panic("they cross")
  Console.print(svg_path([rise, fall], 2))  // M 5 0 A 5 5 0 0 1 3 4 A 5 5 0 0 1 1 0
}
```

`svg_path` draws the arcs in order, and only lifts the pen where they don't join exactly. If rounding the numbers would move an arc by much, it writes that arc in up to 32 pieces.

## The calls
Angles are in radians, and grow from the x axis toward the y axis. The point at angle t on an ellipse is (radius_x cos t, radius_y sin t) in its own axes.

| Call | What it gives |
|-|-|
| `Equation(a, b, c, d, e, f)` | a x² + b xy + c y² + d x + e y + f = 0, with its `coefficients` in lowest terms. There are also `from_big` and `from_floats` |
| `Equation.from_ellipse(ellipse)` | Its exact equation |
| `Equation.through(five_points)` | `unique`, `repeated_point` or `four_in_line` |
| `equation.kind()`, `equation.shape()` | `ellipse`, `parabola`, `hyperbola`, `point`, `crossing_lines`, `parallel_lines`, `double_line`, `line`, `imaginary_ellipse`, `imaginary_parallel_lines`, `contradiction` or `plane`. A shape's cases hold the curve |
| `Ellipse(center, radius_x, radius_y, rotation)`, `Ellipse.circle(center, radius)` | An ellipse, which also has `foci`, `major_radius`, `minor_radius`, `half_axes` and `angle_of` |
| `Ellipse.from_axes(center, first, second)` | `ellipse`, `segment` or `point`. The axes needn't be at right angles |
| `Arc(ellipse, start_angle, sweep)` | An arc of up to one turn, either way |
| `EndpointArc { … }.fit()` | `fits`, `enlarged` with the factor, `straightened` for an arc that's nearly straight, `segment` or `point` |
| `arc.to_endpoints()` | `single`, `halves` for a closed or nearly closed arc, `flat` for one that's seen edge on, or `point` |
| `arc.length()`, `ellipse.perimeter()` | The length along the curve |
| `arc.point_at_distance(distance)`, `tangent_at_distance` | The point or tangent that far along |
| `arc.distance_along(point)` | The distance along to the nearest point, or the least if there's a choice |
| `arc.reversed()` | The same curve, run the other way |
| `arc.cut_at(distances)` | A list of pieces. The distances may be in any order |
| `svg_path(arcs, decimals)` | The text of an SVG path, with 0 to 12 decimals |
| `Transform.translate`, `stretch`, `shear`, `rotate` | A transform, which has `then` and `apply` |

| Call | On an ellipse | On an arc |
|-|-|-|
| `point_at`, `tangent_at` | At an angle | At a fraction of the sweep, from 0 to 1 |
| `bounds()` | The smallest upright rectangle | The same |
| `transformed(transform)` | `ellipse`, `segment` or `point` | `arc`, `segment` or `point` |
| `nearest(point)` | `single`, `tied` or `everywhere` | The same |
| `distance_to(point)` | The distance to the outline | The same |
| `tangents_from(point)` | `inside`, `on_outline` or `outside` | A list of lines |
| `intersect_line(Line(point, direction))` | A list of meetings, each `crossing` or `touching` | The same |
| `intersect(other)` | `meets`, `apart`, `inside`, `surrounds` or `same` | `meets`, `apart` or `overlaps` |
| `cut_by_line(line)`, `cut_by_arc(arc)` | `uncut`, or `pieces` with growing angle, from the first cut at or after angle 0. One cut gives a whole turn | A list of pieces, which is just the arc if nothing cuts it |

In bench/main.stet, a nearest point takes about 1 µs, intersecting two arcs 8 µs, and the conic through five points 20 µs.

## What's proved
The proofs are about calls that return an answer. Unless a rule says so, it's only tested that a call accepts good input and refuses bad.

These rules are proved for equations with integer coefficients of any size. `from_floats` and `through` first turn their floats into integers, and that step is only tested.
- **Kinds.** `kind` agrees with the textbook's table of invariants, and `shape` gives the same case. An equation that's called imaginary or a contradiction has no rational solution, and one that's called a point has at most one.
- **Multiples.** Multiplying an equation through by a nonzero integer or fraction gives an equal `Equation`.
- **Five points.** A `unique` equation isn't 0 = 0, and all five points solve it. It's only tested that you get `unique` whenever you should.

The rest are about ellipses and arcs. An arc's ends here are the `start` and `end` that it stores, and its length and tolerance are the numbers that the package works out. It's only tested that those agree with the true curve.
- **Meetings.** `meets` holds one to four points, and a line gives at most two.
- **Fitting.** Every answer from `fit` has the given ends. `fits` keeps the size of both radii, and `enlarged` multiplies both by the factor that it reports, which is above 1. An arc with `is_large` is never `straightened`.
- **Endpoint form.** `to_endpoints` keeps the arc's ends. A `single` or `halves` also keeps its radii, rotation and direction, and is never given if the minor radius is within the tolerance. A `single` is large exactly when the arc is over half a turn, `halves` join each other, and a `flat` path has two to four points.
- **Transforms.** An image is a segment or a point exactly when the transform `is_flat`. Otherwise an arc's new ends are exactly what `apply` makes of the old ones, so joined arcs stay joined. `apply` and `is_flat` themselves are only tested.
- **Distances.** `point_at_distance` and `cut_at` accept just the finite distances from zero to the arc's length, give or take its tolerance. The point at zero or less is exactly the start, and any other point at the length or more is exactly the end.
- **Reversing.** A reverse has the same ellipse, the opposite sweep and exactly swapped ends.
- **Cutting.** Pieces are on the same ellipse, and each starts exactly where the last ended. An arc's pieces run from its exact start to its exact end, and an ellipse's close up exactly. It's only tested that the right cuts are made.
- **SVG paths.** `svg_path` succeeds exactly when it's given 0 to 12 decimals and arcs whose ends are finite. Each arc takes at most 32 commands that draw, and they finish at its exact end. It has one move, to its exact start, unless the arc before it ended there. Turning those commands into text is only tested.
- **Ranges.** Every `Ellipse` has a finite rotation and radii of at least 1e-150, and its major radius plus the size of its center's larger coordinate is at most 1e150. `Ellipse(…)` accepts all such numbers. `Arc(…)` accepts just a finite angle with a sweep of up to one turn either way.

## What's only tested
Every other position, size and direction is only tested. That includes whether and where two curves meet, and whether a fit, an endpoint form, an image or a path is the right curve.
- Ordinary curves are compared with dense samples and with round trips. Others are built to meet at known points, and have to meet there and be cut there.
- Bounds, nearest points, images, tangents and lengths are compared with a slow, plain model, tests/model.tests. Its curves run from 1e-100 to 1e100 in size, and include very thin, very short and nearly closed ones.
- SVG paths are compared word by word with another model. They're also read back by SVG's rules, and have to follow their arcs. No test uses a real renderer.
- Tolerances are tried from just inside and just outside.
- Floats from the ends of their range have to give a finite answer or a failure. It isn't proved that no call panics.

## Limits
Most programs won't meet these. NOTES.md has the finer rules.

**Numbers have a range.** A curve's coordinates can't be beyond 1e150, or its radii below 1e-150. Equations have no such limit, so `Equation.through` accepts any finite points, though their `shape` may then fail. Three mistakes panic: giving `through` other than five points, and giving `point_at` or `tangent_at` a fraction outside 0 to 1 or an angle that isn't finite.

**Five rounded points of a parabola seldom give one.** A float is taken for just the number that it holds, so 0.1 isn't a tenth. Such points usually give a very long ellipse or hyperbola, whose `shape` may be of no use near them. For y = x² at x = -0.4, -0.2, -0.1, 0.3 and 0.6, it misses them by 3.7e16.

**An arc is only as precise as its whole ellipse.** Its length is right to 1e-13 of itself, but between its exact ends, its points can be off by about 2e-16 of its radius. An arc that's shorter than its tolerance can't be cut or measured along. At a radius of 1e16, that's any arc under 1,000 long. An arc's own tolerance can be more than its ellipse's after a move from far away.

**A nearly straight arc is `straightened`.** `fit` gives that if the arc would sweep less than 5e-7 radians, and you draw it as a straight line. It comes with the gap from the line's middle to the true arc's, which needn't be small. An arc that sweeps a little more `fits`, but its points can be off by about 2e-9 of its length on a circle, and by more on an ellipse.

**An arc that's seen edge on is `flat`.** `to_endpoints` gives that if the minor radius is at most the arc's tolerance, and you draw straight lines through its points.

**An arc can move on a trip through `to_endpoints` and `fit`,** because its center has to be found again from its ends. `svg_path` isn't affected.
- Near half a turn or a whole one, it can move by about 1e-7 of its major radius, times the square root of its largest coordinate over its minor radius. It then `meets` the original instead of overlapping it.
- One that's just too wide to be `flat` can move by about a fifth of its major radius near half a turn, a twentieth near a whole turn, and a thousandth at a quarter turn. One that's 100 times as wide moves by a fiftieth at worst.
- After a move from far away, such a thin arc can move by about its major radius in two cases. One is if its own tolerance is over 1e-6 of that radius. The other is a short move, of up to some hundreds of times its size, which rounds its ends but doesn't make it `flat` at a greater width.

**A path is as precise as its decimals.** What it draws is within two steps of its arc, plus twice the arc's tolerance. A step is one unit of the last decimal, times a thousandth of the major radius if that radius is above 1,000.
