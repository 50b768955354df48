// Arcs with the same ends, radii and rotation, whose centers may differ.

import conics { Arc, Ellipse, point }

test "a short arc overlaps the fit of its endpoint form, either way round" {
  arc = each(
    Arc(Ellipse(point(0, 0), 200, 50), 1, 0.001),
    Arc(Ellipse.circle(point(0, 0), 100), 0.5, 0.0001),
  )
  :single(form) = arc.to_endpoints() else panic("it's neither closed nor flat")
  :fits(fitted) = form.fit() else panic("its radii are large enough")
  expect arc.intersect(each(fitted, fitted.reversed())) == :overlaps([arc], [])
}
