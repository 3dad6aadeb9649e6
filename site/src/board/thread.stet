// The thread that leads from the foot of a bay's slides, and sags across the bay to a knot.
import ../rules/curve
import ../rules/point { Point, bezier }
import ./drawing { pair }

// How long a bead that has landed is shown running along the thread to its place.
pub const run_ms = 450

pub const knot: Point = Point(-18.0, 258.0)

const lead: [Point; 4] = [
  curve.finish,
  Point(374.0, 168.0),
  Point(376.0, 241.0),
  Point(333.0, 258.0),
]

const swag: [Point; 4] = [lead[3], Point(216.0, 300.0), Point(99.0, 300.0), knot]

// The lead is about this long, as a share of the swag.
const lead_length = 0.4

pub fn path() -> Text {
  "M {pair(lead[0])} C {lead[1..].map(pair).join(" ")} C {swag[1..].map(pair).join(" ")}"
}

// The first bead runs all the way to the knot, so a pattern reads from left to right.
pub fn spot(place: Int, length: Int) -> Point { on_way_to(place, length, 1.0) }

pub fn on_way_to(place: Int, length: Int, share: F64) -> Point {
  resting = 1.0 - (F64(place) + 0.75) / (F64(length) + 0.25)
  distance = (lead_length + resting) * share
  if distance < lead_length {
    along(lead, distance / lead_length)
  } else {
    along(swag, distance - lead_length)
  }
}

fn along(part: [Point; 4], t: F64) -> Point { bezier(part[0], part[1], part[2], part[3], t) }
