// Plain ways to judge the pieces that a curve was cut into.

import conics { Arc, Meeting, Point }
import math { pi, tau }
import ./model
import ./samples { distance }

pub fn joints(pieces: [Arc]) -> List<Point> { pieces[1..].map(piece => piece.start) }

// The expected numbers have six decimal places.
pub fn has_lengths(pieces: [Arc], expected: [F64]) -> Bool {
  pieces.map(piece => piece.length().round_to(6)) == expected
}

pub fn has_joints(pieces: [Arc], expected: [Point]) -> Bool {
  joints(pieces).map(joint => joint.map(coordinate => coordinate.round_to(6))) == expected
}

pub fn expect_to_make_up(arc: Arc, pieces: [Arc], tolerance: F64) {
  expect pieces[0].start == arc.start and pieces[pieces.size - 1].end == arc.end
  expect pieces.size > 1 or pieces[0] == arc
  expect_to_trace(arc, pieces, tolerance)
}

// Nothing is lost or repeated, there's no sliver, and each piece is an ordinary arc.
pub fn expect_to_trace(arc: Arc, pieces: [Arc], tolerance: F64) {
  slack = 20.0 * model.rounding(arc.ellipse)
  var reached = pieces[0].start, swept = 0.0, length = 0.0
  for piece in pieces {
    expect piece.start == reached and piece.ellipse == arc.ellipse
    expect piece.sweep.sign() == arc.sweep.sign()
    expect piece.start_angle.abs() <= pi and piece.sweep.abs() <= tau
    expect pieces.size == 1 or piece.length() > tolerance - slack

    // Comparing angles tells the two sides of a needle apart.
    expect ((piece.start_angle - arc.start_angle - swept) / 2.0).sin().abs() <= 1e-14
    expect distance(piece.start, model.place(piece, 0)) <= 2.0 * tolerance + slack
    (reached, swept, length) = (piece.end, swept + piece.sweep, length + piece.length())
  }

  expect swept.is_near(arc.sweep, 1e-14 * arc.sweep.abs())
  expect length.is_near(arc.length(), F64(pieces.size) * slack)
}

// Each joint is exactly one of the places, and each place is at a joint or an end. One that was
// dropped may be a tolerance along from there, and each of the two may be a tolerance off the arc.
pub fn expect_cut_at(places: [Point], pieces: [Arc], tolerance: F64) {
  expect joints(pieces).all(joint => places.has(joint))
  corners = pieces.flat_map(piece => [piece.start, piece.end])
  expect places.all(place => corners.any(corner => distance(corner, place) <= 2.5 * tolerance))
}

// Each point that intersecting reports, and the ends of each shared part.
pub fn reported(first: Arc, second: Arc) -> List<Point> {
  match first.intersect(second) {
    :apart => []
    :meets(meetings) => meetings.map(Meeting.point)
    :overlaps(shared, lone) => lone + shared.flat_map(piece => [piece.start, piece.end])
  }
}
