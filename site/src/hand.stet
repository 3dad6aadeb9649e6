// What the player is pointing at or holding in the hopper game, and whether a press flicks. Places
// are in the board's units.
import ./bending
import ./board/grip { Grip }
import ./board/screen { is_plain_press, place_of }
import ./modal
import ./puzzles/workshop
import ./rules/game { SlideId }
import ./rules/outlook { Outlook, outlook_for }
import ./rules/point { Point }
import ./session

// Aiming is about one bead, which is known by how many were taken from the hopper before it.
data Aiming { pointer_id: Int, bead_number: Int, is_carrying: Bool }

pub type Target = nothing | slide(SlideId) | handle(Grip)

var aiming: Aiming? = none
var pointer = Point(0.0, 0.0)
var pointed_slide: SlideId? = none

// The buttons that a mouse or a pen has pressed, and hasn't yet clicked.
var awaiting_click: List<SlideId> = []

// One pointer at a time aims a bead or holds a handle.
live holder: Int? = @aiming?.pointer_id else bending.holder

// An arrow key lights its handle, even while the pointer rests on a slide.
live target: Target = match (bending.gripped, @pointed_slide) {
  (some(grip), _) => :handle(grip)
  (none, some(id)) => :slide(id)
  (none, none) => :nothing
}

pub live aim: SlideId? = if @target is :slide(id) { id } else { none }
pub live preview: Outlook? = if @aim is some(id) { outlook_for(session.current, id) } else { none }

// Where the front bead has been dragged to.
pub live carried_to: Point? = match @aiming {
  some(aimed) if aimed.is_carrying and is_still_in_front(aimed) => @pointer
  else => none
}

fn is_still_in_front(aimed: Aiming) -> Bool { aimed.bead_number == session.current.hopper.taken }

fn is_another_pointer(pointer_id: Int) -> Bool { @holder is some(first) and first != pointer_id }

pub fn look_at(next: Target) {
  if next != @target and next != :nothing { session.dismiss_refusal() }
  @pointed_slide = if next is :slide(id) { id } else { none }
  bending.look_at(if next is :handle(grip) { grip } else { none })
}

pub fn look_away() {
  if @holder is none { look_at(:nothing) }
}

// A press anywhere on the board but a slide's button.
pub fn press(event: PointerEvent) {
  place = place_of(event)
  if event.touch and button_touched(place) is some(id) {
    session.flick(id)
  } else if event.touch or is_plain_press(event) {
    take_hold(event.id, place)
  }
}

// A mouse or a pen flicks by its click. A browser sends no click for a second finger, so a finger
// flicks as soon as it comes down.
pub fn press_button(pressed: SlideId, event: PointerEvent) {
  event.stop_propagation()
  @awaiting_click.retain(id => id != pressed)
  if not event.touch { return @awaiting_click.push(pressed) }

  place = place_of(event)
  if button_touched(place, grazed: pressed) is some(id) {
    session.flick(id)
  } else {
    // A touch that only grazes the button mustn't give it the focus.
    event.prevent_default()
    take_hold(event.id, place)
  }
}

// A tap has acted already, and its click may come from a handle nearby. A screen reader's click has
// no press before it, and a count of 0.
pub fn click_button(clicked: SlideId, event: PointerEvent) {
  if @awaiting_click.has(clicked) or event.click_count == 0 { session.flick(clicked) }
  @awaiting_click.retain(id => id != clicked)
}

// The button that's pressed by a finger whose center is at `place`. A browser gives a touch to any
// button that the fingertip overlaps. That's `grazed`, and it counts only if nothing else was
// meant.
fn button_touched(place: Point, grazed: SlideId? = none) -> SlideId? {
  if grip_at(place) is not none or screen.layout.is_on_tray(place) { return none }
  screen.layout.button_at(place) else grazed
}

// Takes the handle that's at `place`, or else aims the front bead until the release flicks it.
fn take_hold(pointer_id: Int, place: Point) {
  if is_another_pointer(pointer_id) { return }
  end_gesture()
  @pointer = place
  if grip_at(place) is some(grip) {
    bending.take_hold(pointer_id, grip, place)
    look_at(:handle(grip))
  } else {
    @aiming = Aiming {
      pointer_id,
      bead_number: session.current.hopper.taken,
      is_carrying: screen.layout.is_on_tray(place),
    }

    look_at(slide_at(place))
  }
}

pub fn move(event: PointerEvent) {
  if is_another_pointer(event.id) { return }
  place = place_of(event)
  @pointer = place
  if bending.holder is not none {
    bending.drag_to(place)
  } else {
    look_at(if @aiming is none { anything_at(place) } else { slide_at(place) })
  }
}

pub fn release(event: PointerEvent) {
  if is_another_pointer(event.id) { return }

  // If the bead spilled while it was held, the one behind it mustn't go in its place.
  if @aiming is some(aimed) and is_still_in_front(aimed) and @aim is some(id) { session.flick(id) }
  end_gesture()
}

fn end_gesture() {
  @aiming = none
  bending.release()
}

pub fn let_go() {
  end_gesture()
  look_at(:nothing)
}

fn grip_at(place: Point) -> Grip? { screen.layout.grip_at(session.current, place) }

fn slide_at(place: Point) -> Target {
  if screen.layout.slide_at(session.current, place) is some(id) { :slide(id) } else { :nothing }
}

fn anything_at(place: Point) -> Target {
  if grip_at(place) is some(grip) { :handle(grip) } else { slide_at(place) }
}

// A dialog may take the pointer's release, so a gesture ends as soon as one opens.
task let_go_for_dialog {
  run while modal.is_open

  let_go()
}

// Once the board has gone, it won't hear a finger that was still on it lift.
task let_go_for_puzzles {
  run while workshop.is_open

  let_go()
  @awaiting_click.clear()
}
