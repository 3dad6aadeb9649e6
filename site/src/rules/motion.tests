import math { pi }

const straight = Curve(110, 50, 220, 100)
const straight_length: F64 = (330.0 * 330.0 + 150.0 * 150.0).sqrt()

// On an inclined plane, a bead speeds up by gravity times the sine of the slope.
const straight_acceleration: F64 = gravity * 150.0 / straight_length

test "a straight slide takes the time of an inclined plane" {
  expected = (2.0 * straight_length / straight_acceleration).sqrt()
  expect Motion(straight).total_seconds().is_near(expected, 1e-6)
}

test "on a straight slide, the distance grows with the square of the time" {
  seconds = each(0.0, 0.01, 0.5, 1.0, 2.0, 3.5)
  distance = Motion(straight).place_after(seconds).distance_to(curve.start)
  expect distance.is_near(straight_acceleration * seconds * seconds / 2.0, 1e-6)
}

test "a bead is at the start until it's let go" {
  expect Motion(straight).place_after(each(-10.0, -0.001, 0.0)) == curve.start
}

test "a swoop beats the shorter straight run, and a shallow start is slower than both" {
  direct = Motion(straight).total_seconds()
  expect Motion(Curve(5, 140, 170, 205)).total_seconds() < direct - 0.7
  expect Motion(Curve(140, 14, 250, 45)).total_seconds() > direct + 2.0
}

// The quickest of all curves is a cycloid. This finds the one through both ends, by bisection.
fn brachistochrone_seconds() -> F64 {
  var low = 0.1, high = 2.0 * pi
  for _ in 0..50 {
    angle = (low + high) / 2.0
    if (angle - angle.sin()) / (1.0 - angle.cos()) < 330.0 / 150.0 {
      low = angle
    } else {
      high = angle
    }
  }

  low * (150.0 / (1.0 - low.cos()) / gravity).sqrt()
}

test "no curve beats the cycloid" (shape: Curve) {
  if shape.would_strand() { return }
  expect Motion(shape).total_seconds() > brachistochrone_seconds()
}

test "a bead reaches the end just as its time is up" (shape: Curve) {
  if shape.would_strand() { return }
  motion = Motion(shape)
  expect motion.place_after(motion.total_seconds()) == curve.finish
  expect 0.0 < motion.place_after(motion.total_seconds() - 0.01).distance_to(curve.finish) < 2.1
}
