// Points and lines on the page. As in SVG, y grows downward.
import vectors { Vec2, vec2 }

pub type Point = Vec2<F64>

pub fn on_circle(angle: F64, radius: F64) -> Point { vec2(angle.cos(), angle.sin()) * radius }

pub fn distance(a: Point, b: Point) -> F64 { (a - b).length() }

pub fn average(points: [Point]) -> Point {
  require points.size > 0

  var total: Point = vec2(0.0, 0.0)
  for point in points { total += point }
  total / F64(points.size)
}

pub data Square { center: Point, side: F64 }

pub fn bounding_square(points: [Point]) -> Square {
  require points.size > 0

  var low = points[0], high = points[0]
  for point in points {
    low = low.min(point)
    high = high.max(point)
  }

  Square { center: low.mix(high, 0.5), side: (high - low).max_abs_component() }
}

pub data Circle { center: Point, radius: F64 }

// How far a point is outside the circle. It's negative inside.
pub fn Circle.distance_to(self, point: Point) -> F64 { distance(@center, point) - @radius }

pub data Segment { from: Point, to: Point }

pub fn Segment.vector(self) -> Point { @to - @from }

// How far along the segment, from 0 to 1, it comes nearest to a point.
pub fn Segment.nearest(self, point: Point) -> F64 {
  ((point - @from).dot(@vector()) / @vector().length_squared()).clamp(0.0, 1.0)
}

// How far along each of two segments they meet, from 0 up to but not including 1. So a meeting at a
// joint belongs to just one segment. Whether they meet is exact for whole coordinates.
pub fn Segment.meeting(self, other: Segment) -> (F64, F64)? {
  turn = @vector().cross(other.vector())
  if turn == 0.0 { return none }

  offset = other.from - @from
  (mine, theirs) = (offset.cross(other.vector()) / turn, offset.cross(@vector()) / turn)
  if 0.0 <= mine < 1.0 and 0.0 <= theirs < 1.0 { (mine, theirs) } else { none }
}

// A line through some points, in which a place is named by its distance from the start.
pub type Polyline {
  pub readonly points: List<Point>,
  pub readonly places: List<F64>,  // of each point
}

pub fn Polyline.new(take points: List<Point>) -> Polyline {
  require points.size >= 2

  var places: List<F64> = [0.0]
  for i in 1..points.size {
    places.push(places[i - 1] + distance(points[i - 1], points[i]))
  }

  Polyline { points, places }
}

pub fn Polyline.length(self) -> F64 { @places[@places.size - 1] }

pub fn Polyline.segment_count(self) -> Size { @points.size - 1 }

pub fn Polyline.segment(self, i: Size) -> Segment {
  Segment { from: @points[i], to: @points[i + 1] }
}

// The point at a place that's at least 0 and less than the length.
pub fn Polyline.point_at(self, place: F64) -> Point {
  i = @places.partition_point(it => it <= place) - 1
  @points[i].mix(@points[i + 1], (place - @places[i]) / (@places[i + 1] - @places[i]))
}

// The part of a closed line that runs forward from one place to another, perhaps past the start.
// Either place may be a lap out.
pub fn Polyline.stretch(self, from: F64, to: F64) -> List<Point> {
  (start, end) = (@wrapped(from), @wrapped(to))
  first = @places.partition_point(it => it <= start)
  last = @places.partition_point(it => it < end)

  var points: List<Point> = [@point_at(start)]
  if start < end {
    points.extend(@points[first..last])
  } else {
    points.extend(@points[first..@segment_count()])
    points.extend(@points[..last])
  }

  points + [@point_at(end)]
}

pub fn Polyline.wrapped(self, place: F64) -> F64 { (place + @length()) % @length() }

// The shorter way between two places on a closed line.
pub fn Polyline.separation(self, a: F64, b: F64) -> F64 {
  min((a - b).abs(), @length() - (a - b).abs())
}
