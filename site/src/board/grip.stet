// A slide's handles, and which of them a pointer is on.
import ../rules/curve { Handle }
import ../rules/game { SlideId }
import ../rules/point { Point }
import ../rules/slide { Slide }

// One handle of one slide. A puzzle's slides go by the family of its bay.
pub data Grip { slide: SlideId, handle: Handle }

// Where it is in its bay, if its slide is `ride`.
pub fn Grip.place_on(self, ride: Slide) -> Point { ride.shape.at(@handle.along) }

// The nearest of these slides' handles within reach. A locked one never hides one that can be
// moved.
pub fn nearest_grip(
  slides: [SlideId],
  reach: F64,
  distance_to: fn(Grip) -> F64,
  is_locked: fn(SlideId) -> Bool,
) -> Grip? {
  slides
    .flat_map(slide => Handle.all.map(handle => Grip { slide, handle }))
    .filter(grip => distance_to(grip) < reach)
    .min_by(grip => (is_locked(grip.slide), distance_to(grip)))
}
