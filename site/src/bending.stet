// Bending a slide by its handles, in whichever game is on show.
// hand.stet and puzzles/puzzle_hand.stet say when each game's pointer takes hold and lets go.
import ./board/grip { Grip }
import ./puzzles/workshop
import ./rules/curve { Curve }
import ./rules/game { SlideId }
import ./rules/point { Point }
import ./rules/puzzle { limit_on }
import ./rules/slide { Slide }
import ./session

// `offset` leads from the pointer to the handle's place in its bay, so the handle doesn't jump.
data Hold { pointer_id: Int, grip: Grip, offset: Point }

var held: Hold? = none

// The latest drag's number, by which its bends make one step.
var drag_number = 0

// The handle that's lit up.
pub var gripped: Grip? = none

// The shape that a handle is being pulled toward, if it would strand a bead.
pub var refused: Curve? = none

// The pointer that's holding a handle.
pub live holder: Int? = @held?.pointer_id

pub fn handle_place(grip: Grip) -> Point { grip.place_on(slide_of(grip.slide)) }

pub fn look_at(grip: Grip?) {
  // Setting it again at every move of the pointer would wake all that reads it.
  if grip != @gripped { @gripped = grip }
  @refused = none
}

pub fn take_hold(pointer_id: Int, grip: Grip, pointer: Point) {
  @held = Hold { pointer_id, grip, offset: handle_place(grip).minus(pointer) }
  @drag_number += 1
}

pub fn drag_to(pointer: Point) {
  if @held is some(hold) { pull(hold.grip, pointer.plus(hold.offset), @drag_number) }
}

pub fn release() {
  @held = none
  @refused = none
}

pub fn nudge(grip: Grip, step: Point) { pull(grip, handle_place(grip).plus(step), none) }

// A handle that's being held is let go, or else it would bend the slide straight back.
pub fn undo() {
  if take_back_step() { @held = none }
  @refused = none
}

fn pull(grip: Grip, to: Point, drag: Int?) {
  look_at(grip)
  before = slide_of(grip.slide)
  wanted = before.shape.pulled(grip.handle, to)
  was_free = bend(grip.slide, before.bent_toward(grip.handle, to), drag)
  if was_free and Slide.along(wanted) is none { @refused = wanted }
}

// Each game has its own slides and steps, which only the four functions below reach.

fn slide_of(id: SlideId) -> Slide {
  if workshop.is_open { workshop.plan.slide(id.lane) } else { session.current.slide(id) }
}

pub fn is_locked(id: SlideId) -> Bool {
  if workshop.is_open {
    workshop.has_run or limit_on(workshop.puzzle, id.lane) is not none
  } else {
    session.current.is_occupied(id)
  }
}

fn bend(id: SlideId, take bent: Slide, drag: Int?) -> Bool {
  if workshop.is_open {
    workshop.apply(:bend(id.lane, bent), drag: drag)
  } else {
    session.bend(id, bent, drag)
  }
}

fn take_back_step() -> Bool {
  if workshop.is_open { workshop.undo() } else { session.undo() }
}
