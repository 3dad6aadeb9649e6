// Small helpers for SVG's attributes and for movement.
import ../rules/curve { Curve }
import ../rules/point { Point }

pub fn pair(place: Point) -> Text { "{place.x.round_to(2)} {place.y.round_to(2)}" }

pub fn move_to(place: Point) -> Text { "translate({pair(place)})" }

pub fn path_of(shape: Curve) -> Text {
  "M {pair(curve.start)} C {pair(shape.upper.point())} {pair(shape.lower.point())} {pair(curve.finish)}"
}

pub fn seconds(ms: Int) -> Text { "{(F64(ms) / 1000.0).to_fixed(1)} s" }

// It's rounded up, so that a time which is over par never looks as if it were at par.
pub fn hundredths(ms: Int) -> Text { (F64(ms.ceil_div(10)) / 100.0).to_fixed(2) }

// How far along a movement of `length_ms` is, from 0 to 1.
pub fn progress(elapsed_ms: Int, length_ms: Int) -> F64 {
  (F64(elapsed_ms) / F64(length_ms)).clamp(0.0, 1.0)
}

pub fn ease_out(share: F64) -> F64 { share * (2.0 - share) }
