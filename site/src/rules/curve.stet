// The shape of a slide, and whether a bead can get to the end of it.
import ./point { Point, bezier }

// Every slide starts at (0, 0), and ends this far across and this far down.
pub const span = 330
pub const fall = 150

// These limits keep a slide inside its own bay.
const leftmost = -30
const rightmost = 390
const highest = -180
const lowest = 240

pub type Across = Int where leftmost <= it <= rightmost
pub type Down = Int where highest <= it <= lowest

// A control point pulls the curve toward itself. Its numbers are whole, so that the test for
// stranding is exact.
pub data Control { x: Across, y: Down }

// A cubic Bézier curve between the two fixed ends.
pub data Curve { upper: Control, lower: Control }

// The handles sit on the curve itself, and each moves the control point that has its name.
pub table Handle | along: F64 {
  upper          | 1.0 / 3.0
  lower          | 2.0 / 3.0
}

// At a handle, the curve moves 4/9 as far as that handle's control point does.
const leverage = 9.0 / 4.0

pub const start: Point = Point(0.0, 0.0)
pub const finish: Point = Point(F64(span), F64(fall))

pub fn Curve.new(upper_x: Across, upper_y: Down, lower_x: Across, lower_y: Down) -> Curve {
  Curve { upper: Control { x: upper_x, y: upper_y }, lower: Control { x: lower_x, y: lower_y } }
}

pub fn Control.point(self) -> Point { Point(F64(@x), F64(@y)) }

pub fn Curve.at(self, t: F64) -> Point { bezier(start, @upper.point(), @lower.point(), finish, t) }

// This is good to a few units, which is enough for a pointer.
pub fn Curve.distance_to(self, place: Point) -> F64 {
  var nearest = F64.infinity()
  for step in 0..=60 {
    nearest = min(nearest, @at(F64(step) / 60.0).distance_to(place))
  }

  nearest
}

// The curve with one handle pulled to `target`, or as near to it as the bay allows.
pub fn Curve.pulled(self, handle: Handle, target: Point) -> Curve {
  shift = target.minus(@at(handle.along)).times(leverage)
  match handle {
    :upper => Curve { ..self, upper: @upper.shifted(shift) }
    :lower => Curve { ..self, lower: @lower.shifted(shift) }
  }
}

fn Control.shifted(self, shift: Point) -> Control {
  moved = @point().plus(shift)
  Control {
    x: moved.x.round().to_int_clamped(leftmost, rightmost),
    y: moved.y.round().to_int_clamped(highest, lowest),
  }
}

// A bead starts at rest, so it has speed only where it's lower than the start. The curve has to set
// off downhill, and any hump has to stay under that height, which the discriminant tells.
pub fn Curve.would_strand(self) -> Bool {
  @upper.y <= 0 or (@lower.y < 0 and 3 * @lower.y * @lower.y >= 4 * @upper.y * fall)
}

// How far the curve is below its start at t = done / (done + left), times (done + left)³.
pub spec fn depth(curve: Curve, done: Int, left: Int) -> Int {
  3 * left * left * done * curve.upper.y
    + 3 * left * done * done * curve.lower.y
    + done * done * done * fall
}

// On a curve that passes the test, there's no place after the start where a bead could stop.
pub proof fn keeps_a_bead_moving(curve: Curve, done: Int, left: Int) {
  require not curve.would_strand() and done > 0 and left >= 0
  claim depth(curve, done, left) > 0
}

// A curve that sets off downhill fails the test only if it really climbs back to the start's
// height.
pub proof fn refuses_only_real_humps(curve: Curve) {
  require curve.would_strand() and curve.upper.y > 0
  claim curve.lower.y < 0 and depth(curve, 2 * curve.upper.y, -curve.lower.y) <= 0
}

// `depth` is the depth of the curve that's ridden, but for rounding, at every millionth of the way.
pub proof fn depth_agrees_with_at(curve: Curve, millionths: Int) {
  require 0 <= millionths <= 1_000_000

  spec trillionths = depth(curve, millionths, 1_000_000 - millionths) / 1_000_000
  claim (curve.at(F64(millionths) / 1e6).y - F64(trillionths) / 1e12).abs() <= 1e-10
}

// Rounding never lifts a curve that passes the test as high as its start.
pub proof fn stays_below_its_start(curve: Curve, millionths: Int) {
  require not curve.would_strand() and 0 < millionths <= 1_000_000
  claim curve.at(F64(millionths) / 1e6).y >= 5e-10

  // Rounding is off by at most 1e-10, and the margin is at least ten times that.
  depth_agrees_with_at(curve, millionths)
  clears_by_a_margin(curve, millionths, 1_000_000 - millionths)
}

// At t, such a curve is at least t / 1000 below its start, since its control points are whole.
proof fn clears_by_a_margin(curve: Curve, done: Int, left: Int) {
  require not curve.would_strand() and done > 0 and left >= 0
  claim depth(curve, done, left) * 1000 >= done * (done + left) * (done + left)

  spec upper = curve.upper.y
  spec lower = curve.lower.y
  spec quadratic = 3 * upper * left * left + 3 * lower * left * done + 150 * done * done
  if lower >= 0 {
    prove quadratic >= 3 * left * left + 150 * done * done
    prove quadratic * 1000 >= (done + left) * (done + left)
  } else {
    // Complete the square. What's left over is the discriminant, which is at least 1.
    spec root = 100 * done + lower * left
    prove 200 * upper - lower * lower >= 1
    prove 200 * quadratic == 3 * root * root + 3 * (200 * upper - lower * lower) * left * left
    prove 200 * quadratic >= 3 * root * root + 3 * left * left

    // Those two squares can't both be small beside `done + left`, by Cauchy and Schwarz.
    prove 100 * (done + left) <= root + 280 * left
    prove 10000 * (done + left) * (done + left) <= (root + 280 * left) * (root + 280 * left)
    prove (root + 280 * left) * (root + 280 * left) <= (1 + 280 * 280) * (root * root + left * left)
    prove quadratic * 1000 >= (done + left) * (done + left)
  }

  prove depth(curve, done, left) == done * quadratic
}
