// Arcs with the same ends, radii and rotation, whose centers may differ.

import conics { Arc, Ellipse, EndpointArc, point }
import random
import ../src/arc { as_arc, as_single }
import ./drawing { curve_of, follows }
import ./model
import ./samples { any_used_arc }

test "a short arc overlaps the fit of its endpoint form, either way round" {
  arc = each(
    Arc(Ellipse(point(0, 0), 200, 50), 1, 0.001),
    Arc(Ellipse.circle(point(0, 0), 100), 0.5, 0.0001),
  )
  :single(form) = arc.to_endpoints() else panic("it's neither closed nor flat")
  :fits(fitted) = form.fit() else panic("its radii are large enough")
  expect arc.intersect(each(fitted, fitted.reversed())) == :overlaps([arc], [])
}

test "the other arcs with the same ends and radii only meet an arc at those ends" {
  (start, end) = (point(0, 0), point(8, 0))
  form = EndpointArc { start, end, radius_x: 5, radius_y: 5 }
  arc = as_arc(form)
  mirrored = as_arc(EndpointArc { ..form, is_positive: false })
  rest = as_arc(EndpointArc { ..form, is_positive: false, is_large: true })
  expect arc.intersect(mirrored) == :meets([:crossing(end), :crossing(start)])
  expect arc.intersect(rest) == :meets([:touching(start), :touching(end)])
  expect arc.cut_by_arc(each(mirrored, rest)) == [arc]
}

test "arcs with the same ends and shape overlap whole if they stay together, and not if they part" (
  seed: u64,
) {
  var rng = random.new(seed)
  for _ in 0..10 {
    arc = any_used_arc(edit rng)
    if arc.start == arc.end { continue }

    // Some bulge to the other side of the chord.
    form = as_single(arc)
    fitted = as_arc(EndpointArc { ..form, is_positive: form.is_positive != (rng.below(4) == 0) })
    other = if rng.below(2) == 0 { fitted } else { fitted.reversed() }
    tolerance = max(model.own_tolerance(arc), model.own_tolerance(other))
    if other.ellipse.radius_x != form.radius_x
        or min(arc.length(), other.length()) <= 1.01 * tolerance {
      continue
    }

    if follows([curve_of(fitted)], arc, 0.47 * tolerance) {
      expect arc.intersect(other) == :overlaps([arc], [])
      expect other.intersect(arc) == :overlaps([other], [])
      expect arc.cut_by_arc(other) == [arc]
    } else if arc.intersect(other) == :overlaps([arc], []) {
      places = [model.place(arc, rng.float())] + model.tips(arc)
      expect places.all(place => model.gap(other, place) <= 2.0 * tolerance)
    }
  }
}
