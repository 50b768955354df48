// The point of an arc that's nearest to another point.

part of arc

pub fn Arc.nearest(self, target: Point) -> Nearest fails Problem {
  plane.check_point(target)
  if @is_closed() { return @ellipse.nearest(target) }
  if @sweep == 0.0 { return :single(@start) }
  if @ellipse.is_circle_around(target) { return :everywhere }
  @ellipse.choose_nearest(target, @candidates(target))
}

pub fn Arc.distance_to(self, target: Point) -> F64 fails Problem {
  plane.check_point(target)
  @gap_to(target)
}

fn Arc.gap_to(self, target: Point) -> F64 {
  gaps = @candidates(target).map(candidate => plane.norm(candidate.point - target))
  gaps.min_by(gap => gap) else panic("the ends are candidates")
}

fn Arc.candidates(self, target: Point) -> List<Candidate> {
  feet =
    @ellipse.feet(target).filter(angle => @covers_angle(angle)).sorted_by(angle => @sweep_to(angle))
  var candidates: List<Candidate> = [Candidate { point: @start, is_end: true }]
  for angle in feet {
    candidates.push(Candidate { point: @ellipse.point_at(angle) })
  }

  candidates.push(Candidate { point: @end, is_end: true })
  candidates
}

// Whether it's a whole turn but for rounding.
fn Arc.is_closed(self) -> Bool {
  (tau - @sweep.abs()) * @ellipse.major_radius() <= @ellipse.tolerance()
}
