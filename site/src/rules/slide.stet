// A slide is a curve that a bead is sure to get down, and the time that it takes.
import ./curve { Curve, Handle }
import ./motion { Motion }
import ./point { Point }

// A bead that would take longer than this is as good as stranded.
pub const longest_ride_ms = 15_000

pub type RideMs = Int where 1 <= it <= longest_ride_ms

pub type Slide { pub readonly shape: Curve, pub readonly ride_ms: RideMs, motion: Frozen<Motion> }
  claim not @shape.would_strand()
  // The ride that's drawn is along this shape, and takes this time.
  claim @motion.rides(@shape)
  claim (@motion.total_seconds() * 1000.0).round().to_int() == some(@ride_ms)
  // The shape alone settles the ride.
  claim identical(@motion, Frozen.of(Motion(@shape)))

// The only way to make a slide. It's none if the shape would strand a bead.
pub fn Slide.along(shape: Curve) -> Slide? {
  claim if result is some(slide) { slide.shape == shape }

  // The limit is written out as README.md gives it, so that a slip in the constant is noticed.
  claim (result is none) == (shape.would_strand() or not lasts_up_to(shape, 15_000))

  if shape.would_strand() { return none }
  motion = Motion(shape)
  ms = try (motion.total_seconds() * 1000.0).round().to_int()
  Slide { shape, ride_ms: try RideMs.of(ms), motion: Frozen.of(motion) }
}

// Undo remembers only a slide's shape, which gives back that very slide, with its time.
pub proof fn comes_back_from_its_shape(slide: Slide) {
  claim Slide.along(slide.shape) is some(again) and identical(again, slide)
}

spec fn lasts_up_to(shape: Curve, limit_ms: Int) -> Bool {
  require not shape.would_strand()

  (Motion(shape).total_seconds() * 1000.0).round().to_int() is some(ms) and 1 <= ms <= limit_ms
}

pub fn Slide.place_after(self, ms: Int) -> Point { @motion.place_after(F64(ms) / 1000.0) }

// The slide with a handle pulled as far toward `target` as it can go without stranding a bead.
pub fn Slide.bent_toward(self, handle: Handle, target: Point) -> Slide {
  if Slide.along(@shape.pulled(handle, target)) is some(slide) { return slide }

  from = @shape.at(handle.along)
  var best = self, allowed = 0.0, refused = 1.0

  // This many halvings narrow a pull across the whole board to less than a control point's step.
  for _ in 0..13 {
    share = (allowed + refused) / 2.0
    if Slide.along(@shape.pulled(handle, from.toward(target, share))) is some(slide) {
      best = slide
      allowed = share
    } else {
      refused = share
    }
  }

  best
}
