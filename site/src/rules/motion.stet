// How a bead moves along a curve, from rest, under gravity and with no friction.
import ./curve { Curve }
import ./point { Point }

// In the picture's units a second, each second. It's low, so that there's time to watch a race.
pub const gravity = 130.0

// Most curves need far fewer, but a bead that barely clears a hump lingers on a very short stretch.
const pieces = 1000

// A place on the curve, with a bead's speed there and how long it takes to get there.
data Station { place: Point, speed: F64, seconds: F64 }

pub type Motion { stations: List<Station> }

// The curve is cut into short straight pieces. A bead's speed at each end comes from how far it has
// fallen, and it speeds up evenly in between, so it crosses a piece at the mean of the two speeds.
pub fn Motion.new(shape: Curve) -> Motion {
  require not shape.would_strand()

  var last = Station { place: curve.start, speed: 0.0, seconds: 0.0 }
  var stations: List<Station> = [last]
  for piece in 1..=pieces {
    // The pieces are shortest at the top, where the bead is slow and the shape matters most.
    place = shape.at((F64(piece) / F64(pieces)).powi(2))
    speed = (2.0 * gravity * place.y).sqrt()
    seconds = last.seconds + last.place.distance_to(place) * 2.0 / (last.speed + speed)
    last = Station { place, speed, seconds }
    stations.push(last)
  }

  Motion { stations }
}

pub fn Motion.total_seconds(self) -> F64 { @stations[pieces].seconds }

// Where a bead is this long after it was let go.
pub fn Motion.place_after(self, seconds: F64) -> Point {
  next = @stations.partition_point(station => station.seconds <= seconds)
  if next == 0 { return curve.start }
  if next == @stations.size { return curve.finish }

  (from, to) = (@stations[next - 1], @stations[next])
  time_share = (seconds - from.seconds) / (to.seconds - from.seconds)
  speed = from.speed + (to.speed - from.speed) * time_share
  from.place.toward(to.place, time_share * (from.speed + speed) / (from.speed + to.speed))
}
