// Distances along an arc, which run from its start and in its direction.

part of arc

// It's right to 1e-13 of itself, however short or thin the arc is.
pub fn Arc.length(self) -> F64 { @ruler().length_to(@sweep.abs()) }

// Zero and the length give the exact ends, and so does a distance that's past one by at most the
// arc's tolerance.
pub fn Arc.point_at_distance(self, distance: F64) -> Point fails Problem {
  claim succeeds == @reaches(distance)
  claim if succeeds and distance <= 0.0 { identical(result, @start) }
  claim if succeeds and distance > 0.0 and distance >= @length() { identical(result, @end) }

  @point_at(@fraction_at(distance))
}

// The tangent at `point_at_distance(distance)`, pointing the way that the arc runs.
pub fn Arc.tangent_at_distance(self, distance: F64) -> Line fails Problem {
  @tangent_at(@fraction_at(distance))
}

// The distance along the arc to its nearest point. If there's a choice, it's the least.
pub fn Arc.distance_along(self, target: Point) -> F64 fails Problem {
  match @nearest(target) {
    :single(place) => @first_pass(place)
    :tied(places) => places.map(place => @first_pass(place)).min_by(distance => distance)
      else panic("a tie has places")
    :everywhere => 0.0
  }
}

// The distance at which the arc first comes to one of its own points.
fn Arc.first_pass(self, place: Point) -> F64 {
  (ruler, tolerance) = (@ruler(), @tolerance())
  if plane.norm(place - @start) <= tolerance { return 0.0 }
  var swept = @sweep.abs()
  for angle in @ellipse.passes(place, tolerance) { swept = min(swept, @sweep_to(angle)) }
  (distance, length) = (ruler.length_to(swept), ruler.length_to(@sweep.abs()))
  is_end = plane.norm(place - @end) <= tolerance and length - distance <= tolerance
  if is_end { length } else { distance }
}

spec fn Arc.reaches(self, distance: F64) -> Bool {
  distance.is_finite() and -@tolerance() <= distance <= @length() + @tolerance()
}

// The fraction of the sweep that covers a distance.
fn Arc.fraction_at(self, distance: F64) -> F64 fails Problem {
  plane.check_finite(distance)
  (ruler, size, tolerance) = (@ruler(), @sweep.abs(), @tolerance())
  length = ruler.length_to(size)
  if not (-tolerance <= distance <= length + tolerance) { fail :past_an_end }
  if distance <= 0.0 { return 0.0 }
  if distance >= length { return 1.0 }

  rising_root(0, 1, fraction => Sample {
    value: ruler.length_to(fraction * size) - distance,
    slope: ruler.speed_at(fraction * size) * size,
  })
}

fn Arc.ruler(self) -> Ruler { Ruler(@ellipse.radii(), @start_angle, @turn()) }
