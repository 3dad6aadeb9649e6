// A place in the picture. As in SVG, y grows downward.
pub data Point { x: F64, y: F64 }

pub fn Point.new(x: F64, y: F64) -> Point { Point { x, y } }

pub fn Point.plus(self, other: Point) -> Point { Point(@x + other.x, @y + other.y) }

pub fn Point.minus(self, other: Point) -> Point { Point(@x - other.x, @y - other.y) }

pub fn Point.times(self, factor: F64) -> Point { Point(@x * factor, @y * factor) }

pub fn Point.distance_to(self, other: Point) -> F64 { (other.x - @x).hypot(other.y - @y) }

// The point that's `share` of the way from here to `other`.
pub fn Point.toward(self, other: Point, share: F64) -> Point {
  @plus(other.minus(self).times(share))
}

// A point of the cubic Bézier curve that runs from `a` to `d` as `t` runs from 0 to 1.
pub fn bezier(a: Point, b: Point, c: Point, d: Point, t: F64) -> Point {
  middle = b.toward(c, t)
  a.toward(b, t).toward(middle, t).toward(middle.toward(c.toward(d, t), t), t)
}
