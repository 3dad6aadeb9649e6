import test_tabs { BrowserTab, css, open_tab, wait }
import ./reading { flick, tray }
import ./rules/point { Point }

with test_tabs

fn middle_of(tab: BrowserTab, target: Str) -> Point {
  box = tab.bounding_box(target)
  Point(box.x + box.width / 2.0, box.y + box.height / 2.0)
}

// Clicks or taps whatever is at a place in the window.
fn press_at(tab: BrowserTab, place: Point, is_touch: Bool = false) {
  front = css(if tab.count(css("dialog")) > 0 { "dialog" } else { "main" })
  box = tab.bounding_box(front)
  (x, y) = (place.x - box.x, place.y - box.y)
  if is_touch {
    tab.finger_down(front, x, y)
    tab.finger_up()
  } else {
    tab.point_at(front, x, y)
    tab.pointer_down()
    tab.pointer_up()
  }
}

// One bead is sliding, and two are in the tray.
fn paused_game(width: Int, height: Int) -> BrowserTab {
  tab = open_tab("/")
  tab.resize(width, height)
  tab.set_frame_rate(10)
  flick(tab, 1)
  wait(4s)
  tab.click("Pause")
  wait(1s)
  tab
}

fn is_occupied(tab: BrowserTab, slide: Int) -> Bool {
  tab.attribute("Slide {slide}'s upper handle", "aria-disabled") == "true"
}

test "a double click on Carry on flicks nothing, and a later click there does" {
  tab = paused_game(1280, 800)
  spot = middle_of(tab, "Carry on")
  press_at(tab, spot)
  wait(100ms)
  press_at(tab, spot)
  expect tab.count(css("dialog")) == 0 and tab.count(css(".rider")) == 1
  wait(500ms)
  press_at(tab, spot)
  expect tab.count(css(".rider")) == 2 and is_occupied(tab, 7)
}

test "a double tap on Carry on flicks nothing" {
  tab = paused_game(390, 664)
  spot = middle_of(tab, "Carry on")
  press_at(tab, spot, is_touch: true)
  wait(100ms)
  press_at(tab, spot, is_touch: true)
  expect tab.count(css("dialog")) == 0 and tab.count(css(".rider")) == 1 and tray(tab).size == 2
}

test "just after Carry on, a click elsewhere flicks at once, and so does a key" {
  is_key = each(false, true)
  tab = paused_game(1280, 800)
  tab.click("Carry on")
  wait(100ms)
  if is_key { tab.press("3") } else { flick(tab, 3) }
  expect tab.count(css(".rider")) == 2 and is_occupied(tab, 3)
}

// A click outside the pause closes it, so the first press can be put beside anything.
test "a press is ignored just if it's within half a second and 20 px of one that closed a dialog" {
  set_time_limit(120s)
  (target, is_touch) = (each("Flick onto slide 9", "Turn sound off"), each(false, true))
  tab = open_tab("/")
  spot = middle_of(tab, target)
  for (away, delay, is_ignored) in [
    (Point(0.0, 0.0), 0ms, true),
    (Point(-13.0, 14.0), 480ms, true),
    (Point(-15.0, 15.0), 100ms, false),
    (Point(0.0, 0.0), 520ms, false),
  ] {
    tab.press("p")
    wait(1s)
    press_at(tab, spot.plus(away), is_touch: is_touch)
    expect tab.count(css("dialog")) == 0
    before = outcome(tab)
    wait(delay)
    press_at(tab, spot, is_touch: is_touch)
    expect (outcome(tab) == before) == is_ignored
  }
}

// All that a press could change, and that time alone doesn't for a second or so.
fn outcome(tab: BrowserTab) -> Text {
  counts = ["dialog", ".rider", ".welcome", ".carried", "[aria-label='Turn sound on']"].map(
    selector => "{tab.count(css(selector))}"
  )
  figures = tab.texts(css(".trip, .picker .time, h2, [aria-pressed='true']"))
  "{counts.join(" ")} {figures.join(" ")} {tab.stored(:local, "puzzle-plan/1") else ""}"
}

fn open_dialog_with(tab: BrowserTab, closer: Str) {
  if closer is "Stop the run" | "Keep planning" | "Next puzzle" {
    tab.click("Puzzles")
    tab.click("Run")
  }

  match closer {
    "Got it" => tab.click("How to play")
    "Carry on" | "Start over" | "Stop the run" => tab.click("Pause")
    "Play again" => {
      tab.click("Frantic")
      flick(tab, 2)
    }
    else => {}
  }

  for _ in 0..15 {
    if tab.count(css("dialog")) == 0 { wait(10s) }
  }
}

test "whichever button closes whichever dialog, a second press there isn't heard by the page" {
  set_time_limit(120s)
  closer = each(
    "Carry on",
    "Start over",
    "Got it",
    "Play again",
    "Stop the run",
    "Keep planning",
    "Next puzzle",
  )
  tab = open_tab("/")
  tab.resize(844, 390)
  tab.set_frame_rate(4)
  open_dialog_with(tab, closer)
  wait(1s)
  button = css("dialog button", text: closer)
  tab.hover(button)
  spot = middle_of(tab, button)
  press_at(tab, spot)
  before = outcome(tab)

  // It's held past the half second, and dragged.
  tab.point_at(css("main"), spot.x, spot.y)
  tab.pointer_down()
  wait(600ms)
  tab.point_at(css("main"), spot.x, spot.y + 8.0)
  tab.pointer_up()
  expect outcome(tab) == before
}

test "a dialog that's closed by a key holds off no press, even just after a click in it" {
  tab = paused_game(1280, 800)
  spot = middle_of(tab, "Carry on").plus(Point(52.0, 0.0))
  press_at(tab, spot)
  expect tab.count(css("dialog")) == 1
  tab.press("escape")
  press_at(tab, spot)
  expect tab.count(css(".rider")) == 2
}

test "a key presses a button at once, even after a press that was ignored" {
  tab = paused_game(1280, 800)
  spot = middle_of(tab, "Carry on")
  for _ in 0..2 { press_at(tab, spot) }
  tab.press_in("Turn sound off", "enter")
  expect tab.is_visible("Turn sound on")
}
