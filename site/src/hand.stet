// What the player is pointing at or holding. Places are in the board's units.
import ./board/layout { Layout }
import ./rules/game { SlideId }
import ./rules/outlook { Outlook, outlook_for }
import ./rules/point { Point }
import ./session

// A press is about one bead, which is known by how many were taken from the hopper before it.
data Aiming { bead_number: Int, is_carrying: Bool }
type Gesture = aiming(Aiming)
data Press { pointer_id: Int, gesture: Gesture }

var held: Press? = none
var pointer = Point(0.0, 0.0)
pub var aim: SlideId? = none

pub live preview: Outlook? = if @aim is some(slide) {
  outlook_for(session.current, slide)
} else {
  none
}

// Where the front bead has been dragged to.
pub live carried_to: Point? = match @held?.gesture {
  some(:aiming(aiming)) if aiming.is_carrying and is_still_in_front(aiming) => @pointer
  else => none
}

fn is_still_in_front(aiming: Aiming) -> Bool { aiming.bead_number == session.current.hopper.taken }

fn is_another_pointer(pointer_id: Int) -> Bool {
  @held is some(first) and first.pointer_id != pointer_id
}

pub fn aim_at(slide: SlideId) { @aim = slide }

pub fn look_away() {
  if @held is none { @aim = none }
}

pub fn press(plan: Layout, pointer_id: Int, place: Point) {
  if is_another_pointer(pointer_id) { return }
  aiming = Aiming { bead_number: session.current.hopper.taken, is_carrying: plan.is_on_tray(place) }
  @held = Press { pointer_id, gesture: :aiming(aiming) }
  move(plan, pointer_id, place)
}

pub fn move(plan: Layout, pointer_id: Int, place: Point) {
  if is_another_pointer(pointer_id) { return }
  @pointer = place
  @aim = plan.slide_at(session.current, place)
}

pub fn release(pointer_id: Int) {
  if is_another_pointer(pointer_id) { return }

  // If the bead spilled while it was held, the one behind it mustn't go in its place.
  if @held?.gesture is some(:aiming(aiming)) and is_still_in_front(aiming) and @aim is some(slide) {
    session.flick(slide)
  }

  @held = none
}

pub fn let_go() {
  @held = none
  @aim = none
}
