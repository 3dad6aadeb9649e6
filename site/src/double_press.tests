import test_tabs { BrowserTab, css, open_tab, wait }
import ./reading { flick, tray }
import ./rules/point { Point }

with test_tabs

fn middle_of(tab: BrowserTab, target: Str) -> Point {
  box = tab.bounding_box(target)
  Point(box.x + box.width / 2.0, box.y + box.height / 2.0)
}

// Clicks or taps whatever is at a place in the window.
fn press_at(tab: BrowserTab, place: Point, is_touch: Bool = false) {
  front = css(if tab.count(css("dialog")) > 0 { "dialog" } else { "main" })
  box = tab.bounding_box(front)
  (x, y) = (place.x - box.x, place.y - box.y)
  if is_touch {
    tab.finger_down(front, x, y)
    tab.finger_up()
  } else {
    tab.point_at(front, x, y)
    tab.pointer_down()
    tab.pointer_up()
  }
}

// One bead is sliding, and two are in the tray.
fn paused_game(width: Int, height: Int) -> BrowserTab {
  tab = open_tab("/")
  tab.resize(width, height)
  tab.set_frame_rate(10)
  flick(tab, 1)
  wait(4s)
  tab.click("Pause")
  wait(1s)
  tab
}

fn is_occupied(tab: BrowserTab, slide: Int) -> Bool {
  tab.attribute("Slide {slide}'s upper handle", "aria-disabled") == "true"
}

test "a double click on Carry on flicks nothing, and a later click there does" {
  tab = paused_game(1280, 800)
  spot = middle_of(tab, "Carry on")
  press_at(tab, spot)
  wait(100ms)
  press_at(tab, spot)
  expect tab.count(css("dialog")) == 0 and tab.count(css(".rider")) == 1
  wait(500ms)
  press_at(tab, spot)
  expect tab.count(css(".rider")) == 2 and is_occupied(tab, 7)
}

test "a double tap on Carry on flicks nothing" {
  tab = paused_game(390, 664)
  spot = middle_of(tab, "Carry on")
  press_at(tab, spot, is_touch: true)
  wait(100ms)
  press_at(tab, spot, is_touch: true)
  expect tab.count(css("dialog")) == 0 and tab.count(css(".rider")) == 1 and tray(tab).size == 2
}

test "just after Carry on, a click elsewhere flicks at once, and so does a key" {
  is_key = each(false, true)
  tab = paused_game(1280, 800)
  tab.click("Carry on")
  wait(100ms)
  if is_key { tab.press("3") } else { flick(tab, 3) }
  expect tab.count(css(".rider")) == 2 and is_occupied(tab, 3)
}
