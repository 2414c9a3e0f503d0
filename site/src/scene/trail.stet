// Points in the picture, and lines to walk along.
pub data Point { x: F64 = 0.0, y: F64 = 0.0 }
pub Point is vector

pub fn Point.distance_to(self, other: Point) -> F64 { (other.x - @x).hypot(other.y - @y) }
pub fn Point.toward(self, other: Point, share: F64) -> Point { self + (other - self) * share }

// The form that SVG's paths and transforms take.
pub fn Point.pair(self) -> Text { "{@x.to_fixed(1)} {@y.to_fixed(1)}" }

pub data Trail { points: List<Point> } where points.size >= 2

// A curve that leans toward `corner` without touching it.
pub fn Trail.curve(start: Point, corner: Point, end: Point) -> Trail {
  steps = 12
  points = List.filled_by(steps + 1, step => {
    share = F64(step) / F64(steps)
    start.toward(corner, share).toward(corner.toward(end, share), share)
  })

  Trail { points }
}

pub fn Trail.start(self) -> Point { @points[0] }
pub fn Trail.end(self) -> Point { @points[@points.size - 1] }
pub fn Trail.reversed(self) -> Trail { Trail { points: @points.reversed() } }
pub fn Trail.svg_path(self) -> Text { "M " + @points.map(point => point.pair()).join(" L ") }

pub fn Trail.length(self) -> F64 {
  var total = 0.0
  for i in 1..@points.size { total += @points[i - 1].distance_to(@points[i]) }
  total
}

// The point that's this share of the way along, by distance.
pub fn Trail.at(self, share: F64) -> Point {
  var left = share * @length()
  for i in 1..@points.size {
    distance = @points[i - 1].distance_to(@points[i])
    if left < distance { return @points[i - 1].toward(@points[i], left / distance) }
    left -= distance
  }

  @end()
}
