// What the player is pointing at or holding in a puzzle, which can only be a handle. Places are
// measured from the top of the slides.
import ../bending
import ../board/grip { Grip, nearest_grip }
import ../modal
import ../rules/point { Point }
import ../rules/puzzle { Puzzle }
import ./workshop

// It can be longer than the wide board's, where a press beside a handle is a flick onto its slide.
const handle_reach = 26.0

fn grip_at(place: Point) -> Grip? {
  nearest_grip(
    workshop.slides,
    handle_reach,
    grip => bending.handle_place(grip).distance_to(place),
    id => bending.is_locked(id),
  )
}

// A handle that's held stays lit, wherever the focus goes.
pub fn look_at(grip: Grip?) {
  if bending.holder is none { bending.look_at(grip) }
}

pub fn press(pointer_id: Int, place: Point) {
  if bending.holder is not none { return }
  bending.take_hold(pointer_id, grip_at(place) else return, place)

  // The press counts as a pull, so that a locked handle says at once why it won't move.
  bending.drag_to(place)
}

pub fn move(pointer_id: Int, place: Point) {
  holder = bending.holder else return look_at(grip_at(place))
  if holder == pointer_id { bending.drag_to(place) }
}

pub fn release(pointer_id: Int) {
  if bending.holder == pointer_id { bending.release() }
}

live uncovered: Puzzle? = if workshop.is_open and not modal.is_open {
  workshop.puzzle
} else {
  none
}

// The pointer's release may be lost when a dialog opens or the bay goes, so the gesture ends then.
task let_go {
  restart on @uncovered

  bending.release()
  bending.look_at(none)
}
