import ./advice
import ./bending
import ./hand
import ./session

pub view Coach() {
  live said = if session.undo_refusal is some(refusal)
      and advice.on_undo(session.current, refusal) is some(reason) {
    reason
  } else if hand.preview is some(seen) {
    advice.on_preview(session.current, seen)
  } else if bending.gripped is some(grip) {
    advice.on_bending(session.current, grip.slide, bending.refused is not none)
  } else {
    advice.on_next_bead(session.current)
  }

  <p class="coach {@said.mood.name}" role="status">
    <strong>{@said.headline}</strong>
    <span>{@said.detail}</span>
  </p>
}
