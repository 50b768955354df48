// The point of an ellipse that's nearest to another point.

part of ellipse

pub type Nearest =
  | single(Point)
  | tied(List<Point>)  // These separate points are equally near.
  | everywhere         // The curve is on a circle, and the point is its center.

// The nearest point of the outline, whether `target` is inside it or outside.
pub fn Ellipse.nearest(self, target: Point) -> Nearest fails Problem {
  plane.check_point(target)
  if @is_circle_around(target) { return :everywhere }
  @choose_nearest(target, @feet(target).map(angle => Candidate { point: @point_at(angle) }))
}

// The distance to the outline. It isn't negative inside.
pub fn Ellipse.distance_to(self, target: Point) -> F64 fails Problem {
  plane.check_point(target)
  @gap_to(target)
}

// The angle of a nearest point, from -pi to pi. This undoes `point_at`.
pub fn Ellipse.angle_of(self, target: Point) -> F64 fails Problem {
  plane.check_point(target)
  plane.principal_angle(@nearest_foot(target))
}

internal fn Ellipse.gap_to(self, target: Point) -> F64 {
  plane.norm(@stretch(direction_at(@nearest_foot(target))) - (target - @center))
}

// `gap_to` is at least this, which takes no search.
internal fn Ellipse.least_gap_to(self, target: Point) -> F64 {
  (plane.norm(@shrink(target - @center)) - 1.0).abs() * @minor_radius()
}

internal fn Ellipse.nearest_foot(self, target: Point) -> F64 {
  normals.nearest_foot(@radii(), @local(target))
}

internal fn Ellipse.feet(self, target: Point) -> List<F64> {
  normals.feet(@radii(), @local(target))
}

// The angles at which the outline passes a point that's on it or just beside it. The far side of a
// needle passes it too.
internal fn Ellipse.passes(self, place: Point, tolerance: F64) -> List<F64> {
  feet = @feet(place)
  [_, across, _, nearest] = feet else return feet.last_items(1)
  margin = plane.norm(@point_at(nearest) - place) + tolerance
  if plane.norm(@point_at(across) - place) <= margin { [nearest, across] } else { [nearest] }
}

internal fn Ellipse.is_circle_around(self, target: Point) -> Bool {
  @radius_x.is_near(@radius_y, @tolerance()) and plane.norm(target - @center) <= @tolerance()
}

// The foot of a normal, or an end of an arc.
internal data Candidate { point: Point, is_end: Bool = false }

// The candidates are in order along the curve, and the distance only rises or only falls between
// each two. So neighbors that tie are one flat minimum, of which a foot is the true bottom.
internal fn Ellipse.choose_nearest(self, target: Point, candidates: [Candidate]) -> Nearest {
  ranked = candidates.map(candidate => (candidate, @excess(candidate.point, target)))
  (_, least) = ranked.min_by(((_, excess)) => excess) else panic("there are candidates")
  var winners = List<Point>()
  for run in ranked.split_where(((_, excess)) => excess > least + @tolerance()) {
    (winner, _) = run.min_by(((candidate, excess)) => (candidate.is_end, excess)) else continue

    // The two sides of a needle can be one place, and so can the two ends of an arc.
    if winners.all(earlier => plane.norm(earlier - winner.point) > @tolerance()) {
      winners.push(winner.point)
    }
  }

  if winners is [only] { :single(only) } else { :tied(winners) }
}

// How much farther from `target` a point is than the center is. Subtracting the two distances would
// lose that when the target is far away.
fn Ellipse.excess(self, position: Point, target: Point) -> F64 {
  (from_point, from_center) = (position - target, @center - target)
  total = plane.norm(from_point) + plane.norm(from_center)
  if total == 0.0 { 0.0 } else { (position - @center).dot((from_point + from_center) / total) }
}
