// The handles that bend a slide. They turn into padlocks while it can't be bent.
import ../bending
import ../hand
import ../rules/point { Point }
import ../session
import ./drawing { move_to, seconds }
import ./grip { Grip }

// This moves a control point by a whole number, so that opposite keys undo each other.
const key_step = 16.0 / 9.0

table step_for(key: Str) -> Point? {
  "ArrowUp"    => Point(0.0, -key_step)
  "ArrowDown"  => Point(0.0, key_step)
  "ArrowLeft"  => Point(-2.0 * key_step, 0.0)
  "ArrowRight" => Point(2.0 * key_step, 0.0)
  else         => none
}

pub view GameHandle(grip: Grip) {
  live trip_ms = session.current.trip_ms(grip.slide)

  <HandleView
    grip={grip}
    aria-label="Slide {grip.slide.number()}'s {grip.handle.name} handle"
    aria-valuenow={F64(@trip_ms) / 1000.0}
    aria-valuetext={seconds(@trip_ms)}
    on.focus={hand.look_at(:handle(grip))}
    on.blur={hand.look_away()}
  />
}

pub view HandleView(grip: Grip, ...g) {
  live place = bending.handle_place(grip)
  live is_locked = bending.is_locked(grip.slide)

  <g
    class="handle {grip.slide.lane.name} {grip.handle.name}"
    class.locked={@is_locked}
    class.gripped={bending.gripped == grip}
    transform={move_to(@place)}
    role="slider"
    tabindex="0"
    aria-valuemax="16"
    aria-disabled={@is_locked}
    on.keydown={
      bending.nudge(grip, step_for(event.key) else return)
      event.prevent_default()
    }
    ...
  >
    <circle class="reach" r="16"/>
    if @is_locked {
      <path class="padlock" d="M-6-2H6V7H-6ZM-3.5-2V-4A3.5 3.5 0 0 1 3.5-4V-2"/>
    } else {
      <circle class="knob" r="8"/>
      <circle class="pin" r="3"/>
    }
  </g>
}
