const straight = Curve(110, 50, 220, 100)

test "a curve that sets off level or uphill strands a bead" {
  expect Curve(110, 0, 220, 100).would_strand()
  expect Curve(110, -20, 220, 240).would_strand()
  expect not Curve(110, 1, 220, 100).would_strand()
}

test "a hump strands a bead once it's as high as the start" {
  expect Curve(110, 50, 220, -100).would_strand()
  expect not Curve(110, 50, 220, -99).would_strand()
}

test "a curve that's allowed is drawn below its start all the way" (curve: Curve) {
  if curve.would_strand() { return }
  for step in 1..=200 { expect curve.at(F64(step) / 200.0).y > 0.0 }
}

test "the curve that's ridden is the cubic that SVG draws" (curve: Curve) {
  for step in 0..=20 {
    t = F64(step) / 20.0
    drawn = curve.upper.point()
      .times(3.0 * (1.0 - t).powi(2) * t)
      .plus(curve.lower.point().times(3.0 * (1.0 - t) * t.powi(2)))
      .plus(Point(330.0, 150.0).times(t.powi(3)))
    expect curve.at(t).distance_to(drawn) < 1e-9
  }
}

test "a handle goes where it's pulled" {
  handle = each(Handle.upper, Handle.lower)
  target = straight.at(handle.along).plus(Point(-25.0, 40.0))
  expect straight.pulled(handle, target).at(handle.along).distance_to(target) < 0.5
}

test "a handle stops at the edge of the bay" {
  expect straight.pulled(:upper, Point(-9000.0, 9000.0)) == Curve(-30, 240, 220, 100)
}
