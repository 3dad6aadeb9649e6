const straight = Curve(110, 50, 220, 100)

test "a curve that sets off level or uphill strands a bead" {
  expect Curve(110, 0, 220, 100).would_strand()
  expect Curve(110, -20, 220, 240).would_strand()
  expect not Curve(110, 1, 220, 100).would_strand()
}

test "a hump strands a bead once it's as high as the start" {
  expect Curve(110, 50, 220, -100).would_strand()
  expect not Curve(110, 50, 220, -99).would_strand()
}

test "a curve that's allowed is drawn below its start all the way" (curve: Curve) {
  if curve.would_strand() { return }
  for step in 1..=200 { expect curve.at(F64(step) / 200.0).y > 0.0 }
}

test "a handle goes where it's pulled" {
  handle = each(Handle.upper, Handle.lower)
  target = straight.at(handle.along).plus(Point(-25.0, 40.0))
  expect straight.pulled(handle, target).at(handle.along).distance_to(target) < 0.5
}

test "a handle stops at the edge of the bay" {
  expect straight.pulled(:upper, Point(-9000.0, 9000.0)) == Curve(-30, 240, 220, 100)
}
