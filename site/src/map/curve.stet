// Points and smooth curves on the map, with y pointing down.
import math { pi }

pub data Point { x: F64, y: F64 }
pub Point is vector

pub fn Point.length(self) -> F64 { (@x * @x + @y * @y).sqrt() }
pub fn Point.degrees(self) -> F64 { @y.atan2(@x) * 180.0 / pi }

// As it's written in an SVG path.
pub fn Point.written(self) -> Text { "{@x.to_fixed(1)} {@y.to_fixed(1)}" }

// A cubic Bézier curve.
pub data Curve { from: Point, pull_from: Point, pull_to: Point, to: Point }

// One curve between each stop and the next, which join without a kink.
pub fn curves_through(stops: [Point]) -> List<Curve> {
  var curves = List<Curve>()
  for at in 1..stops.size {
    (from, to) = (stops[at - 1], stops[at])
    (behind, ahead) = (stops[max(at - 2, 0)], stops[min(at + 1, stops.size - 1)])
    (pull_from, pull_to) = (from + (to - behind) / 6.0, to - (ahead - from) / 6.0)
    curves.push(Curve { from, pull_from, pull_to, to })
  }

  curves
}

// `along` goes from 0 at the curve's start to 1 at its end.
pub fn Curve.at(self, along: F64) -> Point {
  rest = 1.0 - along
  @from * (rest * rest * rest)
    + @pull_from * (3.0 * rest * rest * along)
    + @pull_to * (3.0 * rest * along * along)
    + @to * (along * along * along)
}

pub fn Curve.heading(self, along: F64) -> Point {
  step = @at(along + 0.01) - @at(along - 0.01)
  step / step.length()
}

// The point that's `offset` to the right of the curve.
pub fn Curve.beside(self, along: F64, offset: F64) -> Point {
  heading = @heading(along)
  @at(along) + Point { x: -heading.y, y: heading.x } * offset
}

pub fn Curve.samples(self) -> List<Point> { List.filled_by(17, step => @at(F64(step) / 16.0)) }

pub fn Curve.length(self) -> F64 {
  points = @samples()
  var length = 0.0
  for at in 1..points.size { length += (points[at] - points[at - 1]).length() }

  length
}

// The SVG path of curves that follow on from each other.
pub fn path_of(curves: [Curve]) -> Text {
  first = curves.first() else return ""
  pieces = curves.map(it => "C{it.pull_from.written()} {it.pull_to.written()} {it.to.written()}")
  "M{first.from.written()}{pieces.join("")}"
}

expect curves_through([Point { x: 0.0, y: 0.0 }, Point { x: 30.0, y: 40.0 }])[0].length().round()
  == 50.0
