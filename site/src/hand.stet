// What the player is pointing at or holding in the hopper game, and whether a press flicks. Places
// are in the board's units.
import ./board/layout { Grip }
import ./board/screen { is_plain_press, place_of }
import ./modal
import ./puzzles/workshop
import ./rules/curve { Curve }
import ./rules/game { SlideId }
import ./rules/outlook { Outlook, outlook_for }
import ./rules/point { Point }
import ./rules/slide { Slide }
import ./session

// Aiming is about one bead, which is known by how many were taken from the hopper before it.
data Aiming { bead_number: Int, is_carrying: Bool }

// `offset` leads from the pointer to the handle's place in its bay, so the handle doesn't jump.
data Bending { grip: Grip, offset: Point }

type Gesture = aiming(Aiming) | bending(Bending)
data Press { pointer_id: Int, gesture: Gesture }
pub type Target = nothing | slide(SlideId) | handle(Grip)

var held: Press? = none
var pointer = Point(0.0, 0.0)
var target = Target.nothing

// The buttons that a mouse or a pen has pressed, and hasn't yet clicked.
var awaiting_click: List<SlideId> = []

// The latest drag's number, by which its bends make one step.
var drag_number = 0

// The shape that a handle is being pulled toward, if it would strand a bead.
pub var refused: Curve? = none

pub live aim: SlideId? = if @target is :slide(id) { id } else { none }
pub live gripped: Grip? = if @target is :handle(grip) { grip } else { none }
pub live preview: Outlook? = if @aim is some(id) { outlook_for(session.current, id) } else { none }

// Where the front bead has been dragged to.
pub live carried_to: Point? = match @held?.gesture {
  some(:aiming(aiming)) if aiming.is_carrying and is_still_in_front(aiming) => @pointer
  else => none
}

fn is_still_in_front(aiming: Aiming) -> Bool { aiming.bead_number == session.current.hopper.taken }

fn is_another_pointer(pointer_id: Int) -> Bool {
  @held is some(first) and first.pointer_id != pointer_id
}

pub fn look_at(next: Target) {
  if next != @target and next != :nothing { session.dismiss_refusal() }
  @target = next
  @refused = none
}

pub fn look_away() {
  if @held is none { look_at(:nothing) }
}

// A press anywhere on the board but a slide's button.
pub fn press(event: PointerEvent) {
  place = place_of(event)
  if event.touch and button_touched(place) is some(id) {
    session.flick(id)
  } else if event.touch or is_plain_press(event) {
    take_hold(event.id, place)
  }
}

// A mouse or a pen flicks by its click. A browser sends no click for a second finger, so a finger
// flicks as soon as it comes down.
pub fn press_button(pressed: SlideId, event: PointerEvent) {
  event.stop_propagation()
  @awaiting_click.retain(id => id != pressed)
  if not event.touch { return @awaiting_click.push(pressed) }

  place = place_of(event)
  if button_touched(place, grazed: pressed) is some(id) {
    session.flick(id)
  } else {
    // A touch that only grazes the button mustn't give it the focus.
    event.prevent_default()
    take_hold(event.id, place)
  }
}

// A tap has acted already, and its click may come from a handle nearby. A screen reader's click has
// no press before it, and a count of 0.
pub fn click_button(clicked: SlideId, event: PointerEvent) {
  if @awaiting_click.has(clicked) or event.click_count == 0 { session.flick(clicked) }
  @awaiting_click.retain(id => id != clicked)
}

// The button that's pressed by a finger whose center is at `place`. A browser gives a touch to any
// button that the fingertip overlaps. That's `grazed`, and it counts only if nothing else was
// meant.
fn button_touched(place: Point, grazed: SlideId? = none) -> SlideId? {
  if grip_at(place) is not none or screen.layout.is_on_tray(place) { return none }
  screen.layout.button_at(place) else grazed
}

// Takes the handle that's at `place`, or else aims the front bead until the release flicks it.
fn take_hold(pointer_id: Int, place: Point) {
  if is_another_pointer(pointer_id) { return }
  @pointer = place
  if grip_at(place) is some(grip) {
    offset = grip.place(session.current).minus(place)
    @held = Press { pointer_id, gesture: :bending(Bending { grip, offset }) }
    @drag_number += 1
    look_at(:handle(grip))
  } else {
    aiming = Aiming {
      bead_number: session.current.hopper.taken,
      is_carrying: screen.layout.is_on_tray(place),
    }

    @held = Press { pointer_id, gesture: :aiming(aiming) }
    look_at(slide_at(place))
  }
}

pub fn move(event: PointerEvent) {
  if is_another_pointer(event.id) { return }
  place = place_of(event)
  @pointer = place
  match @held?.gesture {
    some(:bending(bending)) => pull(bending.grip, place.plus(bending.offset), @drag_number)
    some(:aiming(_)) => look_at(slide_at(place))
    none => look_at(anything_at(place))
  }
}

fn grip_at(place: Point) -> Grip? { screen.layout.grip_at(session.current, place) }

fn slide_at(place: Point) -> Target {
  if screen.layout.slide_at(session.current, place) is some(id) { :slide(id) } else { :nothing }
}

fn anything_at(place: Point) -> Target {
  if grip_at(place) is some(grip) { :handle(grip) } else { slide_at(place) }
}

pub fn release(event: PointerEvent) {
  if is_another_pointer(event.id) { return }

  // If the bead spilled while it was held, the one behind it mustn't go in its place.
  if @held?.gesture is some(:aiming(aiming)) and is_still_in_front(aiming) and @aim is some(id) {
    session.flick(id)
  }

  @held = none
  @refused = none
}

pub fn let_go() {
  @held = none
  look_away()
}

pub fn nudge(grip: Grip, step: Point) { pull(grip, grip.place(session.current).plus(step), none) }

// A handle that's being held is let go, or else it would bend the slide straight back.
pub fn undo() {
  if session.undo() and @held?.gesture is some(:bending(_)) { @held = none }
  @refused = none
}

fn pull(grip: Grip, to: Point, drag: Int?) {
  look_at(:handle(grip))
  before = session.current.slide(grip.slide)
  wanted = before.shape.pulled(grip.handle, to)
  was_free = session.bend(grip.slide, before.bent_toward(grip.handle, to), drag)
  if was_free and Slide.along(wanted) is none { @refused = wanted }
}

// A dialog may take the pointer's release, so a gesture ends as soon as one opens.
task let_go_for_dialog {
  run while modal.is_open

  let_go()
}

// Once the board has gone, it won't hear a finger that was still on it lift.
task let_go_for_puzzles {
  run while workshop.is_open

  let_go()
  @awaiting_click.clear()
}
