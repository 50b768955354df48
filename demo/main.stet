// A tour of the package. It plans a garden with an oval pond and a curved path.

import conics { Arc, Ellipse, EndpointArc, Equation, Point, Transform, point }
import math

fn show(position: Point) -> Text { "({position.x.to_fixed(2)}, {position.y.to_fixed(2)})" }

fn show_radii(ellipse: Ellipse) -> Text {
  "{ellipse.radius_x.to_fixed(2)} and {ellipse.radius_y.to_fixed(2)}"
}

fn survey_pond() -> Ellipse {
  stakes = [point(5, 0), point(-5, 0), point(3, 2), point(-3, 2), point(4, -1.5)]
  :unique(equation) = Equation.through(stakes) else panic("no four of these stakes are in line")
  :ellipse(pond) = equation.shape() else panic("these stakes are on an ellipse")
  Console.print("The pond's edge is {equation}, with radii {show_radii(pond)}.")
  pond
}

fn lay_path() -> Arc? {
  plan = EndpointArc { start: point(0, -6), end: point(0, 6), radius_x: 2, radius_y: 4 }
  match plan.fit() {
    :fits(path) => path
    :enlarged(path, factor) => {
      Console.print("The path's radii had to grow {factor} times to reach both gates.")
      path
    }
    :straightened(_, _, _) | :segment(_, _) | :point(_) => none
  }
}

fn main() {
  pond = survey_pond()
  bench = point(7, 4)
  if pond.nearest(bench) is :single(edge) {
    Console.print("The water nearest to the bench is at {show(edge)}.")
  }

  if pond.tangents_from(bench) is :outside(first, second) {
    Console.print(
      "From there, the pond fills the view from {show(first.point)} to {show(second.point)}."
    )
  }

  if pond.transformed(Transform.shear(1, 0)) is :ellipse(drawn) {
    Console.print("In a slanted drawing, its radii are {show_radii(drawn)}.")
  }

  path = lay_path() else return
  Console.print("It stays between {show(path.bounds().min)} and {show(path.bounds().max)}.")
  if path.intersect(Arc(pond, 0, math.tau)) is :meets(meetings) {
    for meeting in meetings { Console.print("A bridge ends at {show(meeting.point())}.") }
  }
}
