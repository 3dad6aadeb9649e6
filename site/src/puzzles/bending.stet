// The handle that the player is pointing at or holding. Places are measured from the top of the
// slides.
import ../modal
import ../rules/bay { Lane }
import ../rules/curve { Curve, Handle }
import ../rules/point { Point }
import ../rules/puzzle { limit_on }
import ../rules/slide { Slide }
import ./workshop

// How near the pointer has to be to a handle, to be on it.
const reach = 26.0

pub data Grip { lane: Lane, handle: Handle }

const all_grips: List<Grip> =
  Lane.all.flat_map(lane => Handle.all.map(handle => Grip { lane, handle }))

// `offset` leads from the pointer to the handle, so the handle doesn't jump.
data Hold { pointer_id: Int, grip: Grip, offset: Point }

var held: Hold? = none

// The latest drag's number, by which its changes make one step.
var drag_number = 0

pub var gripped: Grip? = none

// The shape that a handle is being pulled toward, if it would strand a bead.
pub var refused: Curve? = none

pub fn Grip.place(self) -> Point { workshop.plan.slide(@lane).shape.at(@handle.along) }

pub fn Grip.is_locked(self) -> Bool {
  workshop.has_run or limit_on(workshop.puzzle, @lane) is not none
}

// The nearest handle within reach. A locked one never hides one that can be moved.
fn grip_at(place: Point) -> Grip? {
  all_grips
    .filter(grip => grip.place().distance_to(place) < reach)
    .min_by(grip => (grip.is_locked(), grip.place().distance_to(place)))
}

pub fn look_at(grip: Grip?) {
  if @held is not none { return }
  @gripped = grip
  @refused = none
}

pub fn press(pointer_id: Int, place: Point) {
  if @held is not none { return }
  grip = grip_at(place) else return
  @held = Hold { pointer_id, grip, offset: grip.place().minus(place) }
  @drag_number += 1

  // A locked handle says so as soon as it's pressed.
  pull(grip, grip.place(), @drag_number)
}

pub fn move(pointer_id: Int, place: Point) {
  hold = @held else return look_at(grip_at(place))
  if hold.pointer_id == pointer_id { pull(hold.grip, place.plus(hold.offset), @drag_number) }
}

pub fn release(pointer_id: Int) {
  if @held?.pointer_id != pointer_id { return }
  @held = none
  @refused = none
}

pub fn nudge(grip: Grip, step: Point) { pull(grip, grip.place().plus(step), none) }

// A handle that's being held is let go, or else it would bend the slide straight back.
pub fn undo() {
  if workshop.undo() { @held = none }
  @refused = none
}

fn pull(grip: Grip, to: Point, drag: Int?) {
  before = workshop.plan.slide(grip.lane)
  wanted = before.shape.pulled(grip.handle, to)
  was_free = workshop.apply(:bend(grip.lane, before.bent_toward(grip.handle, to)), drag: drag)
  @gripped = grip
  @refused = if was_free and Slide.along(wanted) is none { wanted } else { none }
}

// The pointer's release may be lost when a dialog opens or the bay goes, so the gesture ends then.
task let_go {
  restart on modal.is_open, workshop.puzzle, workshop.is_open

  @held = none
  look_at(none)
}
