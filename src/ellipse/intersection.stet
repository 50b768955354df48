// Where two ellipses meet.
//
// One of them, the walker, is traced in coordinates where the other, the host, is the unit circle.
// Its distance from the origin has at most four turning points there. Between two of those it can
// cross the host only once, and it can only touch the host at one of them. So with no tolerance,
// the side that each turning point is on would settle how many meetings there are, and their kinds.
//
// But the tolerance is a distance in the plane, and a thin host's coordinates distort it. So the
// walk also stops at some tips and flanks. All of its stops are called stations, and their sides
// settle the meetings before any is located.

part of ellipse

pub type EllipseIntersection =
  | meets(List<Meeting>)  // There are one to four, in order round the outline.
  | apart
  | inside     // The first ellipse is inside the second.
  | surrounds  // The second is inside the first.
  | same

// A stretch where the outlines stay within their tolerance of each other counts as one meeting.
pub fn Ellipse.intersect(self, other: Ellipse) -> EllipseIntersection {
  claim if result is :meets(meetings) { 1 <= meetings.size <= 4 }

  tolerance = max(@tolerance(), other.tolerance())
  (walker, host) = if @walks_round(other) { (self, other) } else { (other, self) }
  match walker.encounter(host, tolerance) {
    :meets(contacts) => :meets(contacts.map(contact => contact.meeting))
    :apart => :apart
    :inside => if @walks_round(other) { :inside } else { :surrounds }
    :same => :same
  }
}

// What the walker finds of the host. The angles are the walker's.
internal type Encounter = meets(List<Contact>) | apart | inside | same

internal fn Ellipse.encounter(self, host: Ellipse, tolerance: F64) -> Encounter {
  claim if result is :meets(contacts) { 1 <= contacts.size <= 4 }

  Walk(self, host, tolerance).outcome()
}

// The wider one is the host, since shrinking it magnifies errors less, and it can't be inside the
// other. The rest of the key makes the meetings the same whichever ellipse is given first.
internal fn Ellipse.walks_round(self, other: Ellipse) -> Bool { @order_key() <= other.order_key() }

fn Ellipse.order_key(self) -> (F64, F64, F64, F64, F64, F64) {
  (@minor_radius(), @radius_x, @radius_y, @rotation, @center.x, @center.y)
}

// In the host's coordinates, the walker is the curve center + first cos t + second sin t.
type Walk {
  walker: Ellipse,
  host: Ellipse,
  tolerance: F64,
  center: Point,
  first: Point,
  second: Point,
}

type Side = inside | on_outline | outside

// An angle on the walker, and the side of the host that its point is on.
type Station { angle: F64, side: Side, is_turning_point: Bool = false }

fn Station.is_clear(self) -> Bool { @side is not :on_outline }

fn Station.a_lap_later(self) -> Station { Station { ..self, angle: @angle + tau } }

// The angle at which a walk from here next passes the given one.
fn Station.next_pass(self, angle: F64) -> F64 { @angle + (angle - @angle).floor_mod(tau) }

const vertex_angles: [F64; 4] = [0.0, 0.5 * pi, pi, 1.5 * pi]

fn Walk.new(walker: Ellipse, host: Ellipse, tolerance: F64) -> Walk {
  (first, second) = walker.half_axes()
  Walk {
    walker,
    host,
    tolerance,
    center: host.shrink(walker.center - host.center),
    first: host.shrink(first),
    second: host.shrink(second),
  }
}

fn Walk.outcome(self) -> Encounter {
  claim if result is :meets(contacts) { 1 <= contacts.size <= 4 }

  stations = @stations()
  if not stations.any(Station.is_clear) {
    is_mutual = vertex_angles.all(angle => @walker.gap_to(@host.point_at(angle)) <= @tolerance)
    if is_mutual { return :same }

    // The walker is a speck or a sliver that lies on the host's outline.
    others = @shared_angles(stations + [stations[0].a_lap_later()])
    return :meets([Contact { meeting: :touching(@walker.point_at(0)), angle: 0, others }])
  }

  contacts = @contacts(stations)
  if not contacts.is_empty() { return :meets(contacts) }
  if stations[0].side is :inside { :inside } else { :apart }
}

// Two ellipses meet at most this many times, and each clear station could begin a meeting.
const most_meetings = 4

// The turning points, and up to four corrections. Their angles rise, and span no more than a turn.
fn Walk.stations(self) -> List<Station> {
  claim result.count(Station.is_clear) <= 4

  turns = @turning_angles()
  var stations = turns.map(angle => Station { ..@station(angle), is_turning_point: true })

  // At first a tip only counts in place of a turning point that's on the outline.
  @add_walker_tips(edit stations, turns.size)

  // A flank that's on the outline can leave a tip between two stretches that are. That tip stands
  // for no turning point, so only the count of meetings limits it.
  if @add_flanks(edit stations) { @add_walker_tips(edit stations, most_meetings) }
  if stations.all(Station.is_clear) { @add_host_tips(edit stations) }
  stations
}

// A thin host's coordinates hide distances along it. So a turning point can be on the outline while
// a tip beside it is well clear, and then the tip has to count in its place. This stops once
// `most_clear` stations are clear.
fn Walk.add_walker_tips(self, edit stations: List<Station>, most_clear: Int) {
  claim stations.count(Station.is_clear) <= max((old stations).count(Station.is_clear), most_clear)

  for vertex in vertex_angles {
    if stations.count(Station.is_clear) >= most_clear { break }
    tip = @station(stations[0].next_pass(vertex))
    place = stations.partition_point(station => station.angle <= tip.angle)
    next = stations.get(place) else stations[0].a_lap_later()
    if tip.is_clear() and tip.side != stations[place - 1].side and tip.side != next.side {
      stations.insert(place, tip)
    }
  }
}

// They also magnify distances across it. So the middle of a flat side can be on the outline while
// the turning points, out at the tips, are clear. Returns whether there was such a flank.
fn Walk.add_flanks(self, edit stations: List<Station>) -> Bool {
  claim stations.count(Station.is_clear) == (old stations).count(Station.is_clear)

  // The sides of a walker that's thinner than the tolerance touch as one, so one station is enough.
  if @walker.minor_radius() <= @tolerance and not stations.all(Station.is_clear) { return false }

  var has_added = false
  for vertex in tips.flank_angles(@walker.radii()) {
    // The true gap is at least this, which is quicker to find.
    if @height(vertex).value.abs() * @host.minor_radius() > 2.0 * @tolerance { continue }
    if @add_if_on_outline(edit stations, vertex) { has_added = true }
  }

  has_added
}

// And a walker can pass through the host's tip while its turning point is clear, out beyond that.
fn Walk.add_host_tips(self, edit stations: List<Station>) {
  claim stations.count(Station.is_clear) == (old stations).count(Station.is_clear)

  for vertex in tips.angles(@host.radii()) {
    tip = @host.point_at(vertex)
    if @walker.least_gap_to(tip) > 2.0 * @tolerance { continue }
    if @add_if_on_outline(edit stations, @walker.nearest_foot(tip)) { return }
  }
}

// Returns whether it added a station.
fn Walk.add_if_on_outline(self, edit stations: List<Station>, angle: F64) -> Bool {
  claim stations.count(Station.is_clear) == (old stations).count(Station.is_clear)

  added = @station(stations[0].next_pass(angle))
  if added.is_clear() { return false }
  stations.insert(stations.partition_point(station => station.angle <= added.angle), added)
  true
}

fn Walk.turning_angles(self) -> List<F64> {
  claim 2 <= result.size <= 4

  axes = transform.principal_axes(@first, @second) else panic("a ratio of radii can't underflow")

  // A negative minor radius mirrors the curve, which is the same as mirroring the origin.
  origin = plane.resolve(-@center, axes.direction) * point(1, 1.0.copysign(axes.minor))
  feet = normals.feet(point(axes.major, axes.minor.abs()), origin)
  feet.map(angle => angle + axes.phase).sorted_by(angle => angle)
}

fn Walk.station(self, angle: F64) -> Station {
  if @host.gap_to(@walker.point_at(angle)) <= @tolerance {
    return Station { angle, side: :on_outline }
  }

  Station { angle, side: if @is_inside(angle) { :inside } else { :outside } }
}

// Finds the meeting, if any, between each station that's clear of the host and the next such.
fn Walk.contacts(self, stations: [Station]) -> List<Contact> {
  claim result.size <= stations.count(Station.is_clear)

  two_laps = stations + stations.map(Station.a_lap_later)
  var contacts = List<Contact>()
  for index, from in stations {
    invariant contacts.size <= stations[..index].count(Station.is_clear)

    if not from.is_clear() { continue }
    ahead = two_laps[index + 1..]
    passed = ahead.find_where(Station.is_clear) else panic("`from` comes round again")
    others = @shared_angles(two_laps[index..index + passed + 2])
    if ahead[passed].side != from.side {
      angle = @crossing_between(from, ahead[passed])
      contacts.push(Contact {
        meeting: :crossing(@walker.point_at(angle)),
        angle,
        others,
        after: from.angle,
      })
    } else if passed > 0 {
      // Both sides of a walker that's thinner than the tolerance can touch in one place.
      angle = touch_angle(ahead[..passed])
      touch = @walker.point_at(angle)
      same_place = contacts.find_where(
        earlier => plane.norm(earlier.meeting.point() - touch) <= 2.0 * @tolerance
      )
      if same_place is some(earlier) {
        contacts[earlier].others.append(others)
      } else {
        contacts.push(Contact { meeting: :touching(touch), angle, others, after: from.angle })
      }
    }
  }

  contacts
}

// Those of these stations that are on the outline, and each true crossing next to one.
fn Walk.shared_angles(self, stations: [Station]) -> List<F64> {
  var angles = List<F64>()
  for index in 1..stations.size {
    (from, to) = (stations[index - 1], stations[index])
    if from.is_clear() and to.is_clear() { continue }
    if @is_inside(from.angle) != @is_inside(to.angle) { angles.push(@crossing_between(from, to)) }
    if not to.is_clear() { angles.push(to.angle) }
  }

  angles
}

// A turning point is where the curves are parallel, so no other station places a touch as well.
fn touch_angle(stretch: [Station]) -> F64 {
  turns = stretch.filter(station => station.is_turning_point)
  if turns.is_empty() { stretch[0].angle } else { turns[turns.size / 2].angle }
}

fn Walk.crossing_between(self, from: Station, to: Station) -> F64 {
  sign = if @is_inside(from.angle) { 1.0 } else { -1.0 }
  rising_root(from.angle, to.angle, angle => @height(angle) * sign)
}

fn Walk.is_inside(self, angle: F64) -> Bool { @height(angle).value < 0.0 }

// How far the walker is outside the unit circle.
fn Walk.height(self, angle: F64) -> Sample {
  turn = direction_at(angle)
  position = @center + @first * turn.x + @second * turn.y
  length = plane.norm(position)
  Sample { value: length - 1.0, slope: (position / length).dot(@second * turn.x - @first * turn.y) }
}
