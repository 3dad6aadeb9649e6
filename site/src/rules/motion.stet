// How a bead moves along a curve, from rest, under gravity and with no friction.
import ./curve { Curve }
import ./point { Point }

// In the picture's units a second, each second. It's low, so that there's time to watch a race.
pub const gravity = 130.0

// Most curves need far fewer, but a bead that barely clears a hump lingers on a very short stretch.
const pieces = 1000

// A place on the curve, with a bead's speed there and how long it takes to get there.
data Station { place: Point, speed: F64, seconds: F64 }

pub type Motion { stations: List<Station> }

// Each station after the start is on the curve, and there a bead is moving, at the speed that its
// fall has given it.
pub spec fn Motion.rides(self, shape: Curve) -> Bool {
  @stations.size == pieces + 1
    and every piece in 1..=pieces { is_passed(@stations[piece], shape, piece) }
}

spec fn is_passed(station: Station, shape: Curve, piece: Int) -> Bool {
  require 1 <= piece <= pieces

  identical(station.place, shape.at(F64(piece * piece) / 1e6))
    and station.speed > 0.0
    and (station.speed * station.speed / 2.0 - gravity * station.place.y).abs() <= 1e-6
}

// The curve is cut into short straight pieces. A bead's speed at each end comes from how far it has
// fallen, and it speeds up evenly in between, so it crosses a piece at the mean of the two speeds.
pub fn Motion.new(shape: Curve) -> Motion {
  require not shape.would_strand()
  claim result.rides(shape)

  var last = Station { place: curve.start, speed: 0.0, seconds: 0.0 }
  var stations: List<Station> = [last]
  for piece in 1..=pieces {
    invariant stations.size == piece
      and every earlier in 1..piece { is_passed(stations[earlier], shape, earlier) }

    place = end_of_piece(shape, piece)
    speed = speed_after_falling(place.y)
    seconds = last.seconds + last.place.distance_to(place) * 2.0 / (last.speed + speed)
    last = Station { place, speed, seconds }
    stations.push(last)
  }

  Motion { stations }
}

// The pieces are shortest at the top, where the bead is slow and the shape matters most.
fn end_of_piece(shape: Curve, piece: Int) -> Point {
  proved require not shape.would_strand() and 1 <= piece <= pieces
  claim identical(result, shape.at(F64(piece * piece) / 1e6))
  claim 5e-10 <= result.y <= 1e5

  proof curve.stays_below_its_start(shape, piece * piece)
  shape.at(F64(piece * piece) / F64(pieces * pieces))
}

fn speed_after_falling(drop: F64) -> F64 {
  proved require 5e-10 <= drop <= 1e5
  claim result > 0.0 and (result * result / 2.0 - gravity * drop).abs() <= 1e-6

  (2.0 * gravity * drop).sqrt()
}

pub fn Motion.total_seconds(self) -> F64 { @stations[pieces].seconds }

// Where a bead is this long after it was let go.
pub fn Motion.place_after(self, seconds: F64) -> Point {
  next = @stations.partition_point(station => station.seconds <= seconds)
  if next == 0 { return curve.start }
  if next == @stations.size { return curve.finish }

  (from, to) = (@stations[next - 1], @stations[next])
  time_share = (seconds - from.seconds) / (to.seconds - from.seconds)
  speed = from.speed + (to.speed - from.speed) * time_share
  from.place.toward(to.place, time_share * (from.speed + speed) / (from.speed + to.speed))
}
