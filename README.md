# conics

A Stet package for ellipses and other conics. It classifies equations exactly, and converts among an equation, a center with two axes, five points and SVG's endpoint form. It carries ellipses and arcs through affine transforms, and finds their bounds, tangents, nearest points and intersections. Each degenerate outcome is a case of its own.

Add it to a project with `stet add PATH/TO/THIS/FOLDER geometry/conics`.

```stet
import geometry/conics { Ellipse, EndpointArc, Equation, point }

fn main() {
  // 4x² + 9y² - 36 = 0, which has the radii 3 and 2
  :ellipse(oval) = Equation(4, 0, 9, 0, 0, -36).shape() else return
  if oval.intersect(Ellipse.circle(point(4, 0), 1)) is :meets([:touching(at)]) {
    Console.print("they touch at {at.x}, {at.y}")  // they touch at 3, 0
  }

  Console.print("{Equation(1, 0, -1, 0, 0, 0).kind().name}")  // crossing_lines

  arch = EndpointArc { start: point(0, 0), end: point(8, 0), radius_x: 2, radius_y: 1 }
  if arch.fit() is :enlarged(_, factor) {
    Console.print("the radii grew {factor} times")  // the radii grew 2 times
  }
}
```

demo/main.stet is a longer tour.

## The calls
Angles are in radians, and grow from the x axis toward the y axis. The point at angle t on an ellipse is (radius_x cos t, radius_y sin t) in its own axes.

| Call | What it gives |
|-|-|
| `Equation(a, b, c, d, e, f)` | a x² + b xy + c y² + d x + e y + f = 0, with its `coefficients` in lowest terms. There are also `from_big` and `from_floats` |
| `Equation.from_ellipse(ellipse)` | Its exact equation |
| `Equation.through(five_points)` | `unique`, `repeated_point` or `four_in_line` |
| `equation.kind()`, `equation.shape()` | `ellipse`, `parabola`, `hyperbola`, `point`, `crossing_lines`, `parallel_lines`, `double_line`, `line`, `imaginary_ellipse`, `imaginary_parallel_lines`, `contradiction` or `plane`. A shape's cases hold the curve |
| `Ellipse(center, radius_x, radius_y, rotation)`, `Ellipse.circle(center, radius)` | An ellipse, which also has `foci`, `major_radius`, `minor_radius`, `half_axes` and `angle_of` |
| `Ellipse.from_axes(center, first, second)` | `ellipse`, `segment` or `point`. The axes needn't be at right angles |
| `Arc(ellipse, start_angle, sweep)` | An arc of up to one turn, either way |
| `EndpointArc { … }.fit()` | `fits`, `enlarged` with the factor, `segment` or `point` |
| `arc.to_endpoints()` | `single`, `halves` for a closed arc, or `point` |
| `Transform.translate`, `stretch`, `shear`, `rotate` | A transform, which has `then` and `apply` |

| Call | On an ellipse | On an arc |
|-|-|-|
| `point_at`, `tangent_at` | At an angle | At a fraction of the sweep, from 0 to 1 |
| `bounds()` | The smallest upright rectangle | The same |
| `transformed(transform)` | `ellipse`, `segment` or `point` | `arc`, `segment` or `point` |
| `nearest(point)` | `single`, `tied` or `everywhere` | The same |
| `distance_to(point)` | The distance to the outline | The same |
| `tangents_from(point)` | `inside`, `on_outline` or `outside` | A list of lines |
| `intersect_line(Line(point, direction))` | A list of meetings, each `crossing` or `touching` | The same |
| `intersect(other)` | `meets`, `apart`, `inside`, `surrounds` or `same` | `meets`, `apart` or `overlaps` |

## Precision and speed
**Equations are exact.** A float is taken for just the number that it holds, so 0.1 isn't a tenth. Five rounded points of a parabola usually give a very long ellipse or hyperbola.

**Ellipses and arcs are floats.** Two places count as one if they're within `ellipse.tolerance()`, which is 1e-13 of the largest coordinate that the ellipse could reach. So a tangent that the package gave you touches once, and an ellipse is the `same` after a trip through its equation.

**Bad numbers fail with a `Problem`.** That covers NaN, infinities, coordinates beyond 1e150 and radii below 1e-150, past which squares soon leave a float's range. These are a caller's mistakes, and panic: giving `through` other than five points, and giving `point_at` or `tangent_at` a fraction outside 0 to 1 or an angle that isn't finite.

In bench/main.stet, a nearest point took about 1 µs, intersecting two ellipses 4 µs, two arcs 8 µs, and the exact conic through five points 20 µs.

## What's proved
The proofs are about calls that return.
- For integer coefficients of any size, `kind` agrees with the textbook's table of invariants, and `shape` gives the same case or fails. Apart from that table, an equation that's called imaginary or a contradiction has no rational solution, and one that's called a point has none but its center.
- Multiplying integer coefficients through by a nonzero integer or fraction gives an equal `Equation`. Reading floats as integers is only tested.
- The polynomial that's built from five points is zero at each of them, once they've been read as integers. That it's all zeros only for a repeated point or four in line is only tested.
- `meets` holds one to four points, for two ellipses or two arcs, and a line gives at most two. That they're the right points, and all of them, is only tested.
- When `fit` gives an arc, its `start` and `end` are the given ones. `fits` keeps the size of both radii, and `enlarged` multiplies both by the factor that it reports, which is above 1. That the curve reaches those ends, and that the factor is just enough, is only tested.

## What's only tested
Every position and size: an equation's shape, an ellipse's equation, transforms, bounds, tangents, nearest points, intersections and overlaps. The tests compare them with dense samples of each curve, with round trips, and with pairs of ellipses that are built to meet at known points in each pattern of contact. They also try floats from the ends of their range, and expect a finite answer or a failure.
