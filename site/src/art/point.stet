// Plane geometry for the pictures.

pub data Point { x: F64, y: F64 }

pub fn Point.new(x: F64, y: F64) -> Point { Point { x, y } }

pub fn mix(from: F64, to: F64, share: F64) -> F64 { from + (to - from) * share }

// Rises smoothly from 0 to 1 as `time` goes from `start` to `end`.
pub fn ease(time: F64, start: F64, end: F64) -> F64 {
  share = ((time - start) / (end - start)).clamp(0.0, 1.0)
  share * share * (3.0 - 2.0 * share)
}

pub fn Point.toward(self, other: Point, share: F64) -> Point {
  Point(mix(@x, other.x, share), mix(@y, other.y, share))
}

pub fn Point.plus(self, x: F64, y: F64) -> Point { Point(@x + x, @y + y) }

// The point as SVG writes it.
pub fn Point.svg(self) -> Text { "{@x.to_fixed(1)},{@y.to_fixed(1)}" }

pub fn polygon(points: [Point]) -> Text { "M{points.map(point => point.svg()).join(" ")}Z" }
