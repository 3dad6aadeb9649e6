// The rest of a double click or tap that has closed a dialog would land on whatever the dialog
// covered. It's stopped at the window, so that no part of the page hears it.
import browser
import ./modal
import ./rules/point { Point }

const quiet_time = 500ms
const quiet_radius_px = 20.0

// Where the open dialog was last clicked or tapped, unless a key has been pressed since.
var last_click: Point? = none

// Where a click or tap has just closed a dialog.
var quiet_spot: Point? = none

// Whether the newest press is being ignored. Its click may come long after it.
var is_ignoring = false

fn place_of(event: browser.PointerEvent) -> Point { Point(event.client_x, event.client_y) }

fn ignore(event: browser.PointerEvent) {
  event.stop_immediate_propagation()
  event.prevent_default()
}

fn press(event: browser.PointerEvent) {
  distance = @quiet_spot?.distance_to(place_of(event))
  @is_ignoring = distance is some(px) and px <= quiet_radius_px
  if @is_ignoring {
    ignore(event)
  } else if distance is not none {
    let_through(event.target?.as<Element>()?.closest("button, input, [role='button']") else return)
  }
}

// Stet has its own guard for controls, which would also drop a tap from further away.
action let_through(control: Element) {
  overlap if running

  control.set_attribute("data-allow-double-press", "")
  await sleep(quiet_time)
  control.remove_attribute("data-allow-double-press")
}

fn lift(event: browser.PointerEvent) {
  if modal.is_open { @last_click = place_of(event) }
}

fn click(event: browser.PointerEvent) {
  // A click that's made by a key has a count of 0.
  if @is_ignoring and event.detail > 0 { ignore(event) }
}

action keep_quiet(spot: Point) {
  restart if running

  @quiet_spot = spot
  await sleep(quiet_time)
  @quiet_spot = none
}

pub view DoublePressGuard() {
  task listen {
    window.on_pointerdown(event => press(event), capture: true)
    window.on_pointerup(event => lift(event), capture: true)
    window.on_click(event => click(event), capture: true)
    window.on_keydown(_ => @last_click = none, capture: true)
  }

  task notice_closing {
    run while not modal.is_open

    if @last_click.take() is some(spot) { keep_quiet(spot) }
  }
}
