import ./plan { planned, shape_taking }
import ./run { par_in_five }

test "a plan comes back from its text with the same slides and times" {
  text = json.encode(Sketch.of(par_in_five()))
  expect json.decode<Sketch>(text).plan_for(:five) == par_in_five()
}

test "a sketch that breaks any rule gives no plan" {
  good = Sketch.of(planned(:two, [:silver], [(:gold, 3700)]))
  expect good.plan_for(:two) is not none
  for bad in [
    Sketch { ..good, lanes: [:silver, :gold, :copper] },
    Sketch { ..good, lanes: [:silver, :gold] },
    Sketch { ..good, lanes: [:silver, :gold, :gold, :gold] },
    Sketch { ..good, lanes: [] },
    Sketch { ..good, silver: shape_taking(6800) },
    Sketch { ..good, copper: shape_taking(3400) },
    Sketch { ..good, gold: Curve(110, 50, 220, -120) },
    Sketch { ..good, gold: Curve(160, 1, 295, 17) },
  ] {
    expect bad.plan_for(:two) is none
  }
}
