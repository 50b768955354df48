// Lines that touch or cross an ellipse.

part of ellipse

// Each line's `point` is where it touches.
pub type Tangents =
  | inside  // No tangent passes through a point inside.
  | on_outline(Line)
  | outside(Line, Line)  // The first points away from the given point, and the second toward it.

// The tangents that pass through a point.
pub fn Ellipse.tangents_from(self, viewer: Point) -> Tangents fails Problem {
  match @touches_from(viewer, @tolerance()) {
    :inside => :inside
    :on_outline(only) => :on_outline(only.tangent)
    :outside(first, second) => :outside(first.tangent, second.tangent)
  }
}

// A tangent and the angle where it touches, which tells a needle's two sides apart.
internal data Touch { tangent: Line, angle: F64 }

// As `Tangents`, but with their angles.
internal type Touches = inside | on_outline(Touch) | outside(Touch, Touch)

internal fn Ellipse.touches_from(self, viewer: Point, tolerance: F64) -> Touches fails Problem {
  if @distance_to(viewer) <= tolerance {
    angle = @nearest_foot(viewer)
    return :on_outline(Touch { tangent: @tangent_at(angle), angle })
  }

  shrunk = @shrink(viewer - @center)
  length = plane.norm(shrunk)
  if length <= 1.0 { return :inside }
  (left, right) = chord_ends(shrunk / length, 1.0 / length)
  :outside(@touch_toward(left), @touch_toward(right))
}

fn Ellipse.touch_toward(self, on_circle: Point) -> Touch {
  Touch { tangent: @tangent_toward(on_circle), angle: plane.angle_of(on_circle) }
}

// A point that two curves share. Where they're touching, neither passes to the other's other side.
pub type Meeting = crossing(Point) | touching(Point)

pub fn Meeting.point(self) -> Point {
  match self {
    :crossing(position) | :touching(position) => position
  }
}

// A meeting stands for a whole stretch where two curves stay within the tolerance, and an arc may
// have only part of that. These are angles on an ellipse, which tell a needle's two sides apart.
internal data Contact {
  meeting: Meeting,
  angle: F64,
  others: List<F64> = [],  // More of the stretch, and every true crossing in it.
  after: F64 = 0.0,        // The stretch is the first one on from here.
}

// The meetings are in order along the line.
pub fn Ellipse.intersect_line(self, line: Line) -> List<Meeting> {
  claim result.size <= 2

  @contacts_with_line(line, max(@tolerance(), line.tolerance())).map(contact => contact.meeting)
}

internal fn Ellipse.contacts_with_line(self, line: Line, tolerance: F64) -> List<Contact> {
  claim result.size <= 2

  // Across the line, the ellipse reaches `extent` from its center, and the line is at `offset`.
  normal = line.direction.perpendicular()
  farthest = plane.resolve(normal, @axis) * @radii()
  (extent, offset) = (plane.norm(farthest), normal.dot(line.point - @center))
  if offset.abs().is_near(extent, tolerance) {
    touch = farthest / extent.copysign(offset)
    (angle, spread) = (plane.angle_of(touch), min(offset.abs() / extent, 1.0).acos())
    others: List<F64> = [angle + spread, angle - spread]
    return [Contact { meeting: :touching(@center + @stretch(touch)), angle, others }]
  }

  if offset.abs() > extent { return [] }
  (left, right) = chord_ends(farthest / extent, offset / extent)
  [@crossing_at(left, farthest), @crossing_at(right, -farthest)]
}

// Both are directions on the unit circle.
fn Ellipse.crossing_at(self, on_circle: Point, after: Point) -> Contact {
  Contact {
    meeting: :crossing(@center + @stretch(on_circle)),
    angle: plane.angle_of(on_circle),
    after: plane.angle_of(after),
  }
}

// The ends of the unit circle's chord that's `offset` from the center along a unit `normal`.
fn chord_ends(normal: Point, offset: F64) -> (Point, Point) {
  half = normal.perpendicular() * ((1.0 - offset) * (1.0 + offset)).sqrt()
  (normal * offset + half, normal * offset - half)
}
