import ./motion { gravity }

fn straight() -> Slide {
  Slide.along(Curve(110, 50, 220, 100)) else panic("it's downhill")
}

// A slow model that shares no method with Motion: it steps Newton's second law along the wire,
// where Motion uses the conservation of energy. It gives where the bead is at each millisecond.
fn simulated_path(shape: Curve) -> List<Point> {
  var path = List<Point>(), speed = 0.0, ahead = 0.0, ticks = 0
  for piece in 0..2000 {
    from = shape.at((F64(piece) / 2000.0).powi(2))
    to = shape.at((F64(piece + 1) / 2000.0).powi(2))
    length = from.distance_to(to)
    while ahead < length {
      if ticks % 100 == 0 { path.push(from.toward(to, ahead / length)) }
      speed += gravity * (to.y - from.y) / length / 100_000.0
      ahead += speed / 100_000.0
      ticks += 1
      if speed <= 0.0 { panic("the bead is stranded") }
    }

    ahead -= length
  }

  path
}

test "a bead gets down every slide when and where Newton's law says" (shape: Curve) {
  set_time_limit(120s)
  expect_newtonian(shape)
}

fn expect_newtonian(shape: Curve) {
  if shape.would_strand() { return }
  path = simulated_path(shape)
  slide = Slide.along(shape) else {
    expect path.size > 15_000 - 15_000 / 200
    return
  }

  expect (path.size - slide.ride_ms).abs() <= slide.ride_ms / 200
  for ms in 0..path.size by 250 { expect slide.place_after(ms).distance_to(path[ms]) < 4.0 }
}

test "there's no slide that goes uphill, has too high a hump, or is all but level" {
  expect Slide.along(Curve(110, -5, 220, 100)) is none
  expect Slide.along(Curve(110, 50, 220, -120)) is none
  expect Slide.along(Curve(390, 1, 390, 1)) is none
}

// Integrating ds / √(2gy) gives 15.0000 s for the first of these, and 15.0011 s for the second.
test "a ride may last 15 seconds, and not a millisecond more" {
  expect Slide.along(Curve(155, 1, 295, 15))?.ride_ms == 15_000
  expect Slide.along(Curve(160, 1, 295, 17)) is none
}

test "a slide may dip below its end, and may have a hump" {
  expect Slide.along(Curve(0, 240, 200, 240)) is not none
  expect Slide.along(Curve(60, 240, 220, -150)) is not none
}

test "a handle that's pulled too far stops at the last shape that works" {
  bent = straight().bent_toward(:lower, Point(220.0, -60.0))
  expect bent.shape == Curve(110, 50, 220, -99)
}

test "a handle stops at that shape however far it's pulled, even across a phone's whole board" {
  for y in -1400..=-60 by 20 {
    expect straight().bent_toward(:lower, Point(220.0, F64(y))).shape == Curve(110, 50, 220, -99)
    expect straight().bent_toward(:upper, Point(110.0, F64(y))).shape == Curve(110, 1, 220, 100)
  }
}

// A bead all but stops on top of these, so their times are the hardest to get right.
test "the highest humps that are allowed follow Newton's law too" {
  set_time_limit(120s)
  (upper_x, lower_x) = each((110, 220), (390, -30), (-30, 390), (390, 390), (-30, -30))
  for upper_y in 1..=162 {
    var shape = Curve(upper_x, upper_y, lower_x, -180)
    while shape.would_strand() { shape.lower.y += 1 }
    expect_newtonian(shape)
  }
}
