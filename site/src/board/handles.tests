import test_tabs { BrowserTab, css, open_tab, wait }
import ../reading { attribute, coaching, flick, place_of, point_in, straight, threaded, tray }

with test_tabs

fn gold_wire(tab: BrowserTab) -> Text { attribute(tab, ".ember .gold .wire", "d") }

fn grab_gold_handle(tab: BrowserTab) {
  point_in(tab, :ember, 110.0, 50.0)
  tab.pointer_down()
}

test "dragging a handle bends the slide, and a bead then takes the new time" {
  tab = open_tab("/")
  grab_gold_handle(tab)
  point_in(tab, :ember, 70.0, 110.0)
  tab.pointer_up()
  expect gold_wire(tab) == "M 0 0 C 20 185 220 100 330 150" and tray(tab).size == 2
  expect place_of(tab, ".ember .handle.gold.upper").y == 110.0

  // Integrating ds / √(2gy) along that curve gives 2.929 s, and the hop adds 0.4 s.
  expect tab.texts(css(".trip"))[..5] == ["7.1 s", "3.3 s", "3.3 s", "7.1 s", "4.1 s"]
  expect coaching(tab)[0] == "Slide 2 takes 3.3 s."
  flick(tab, 2)
  wait(3280ms)
  expect threaded(tab, :ember).is_empty()
  wait(100ms)
  expect threaded(tab, :ember).size == 1
}

test "an occupied slide won't bend, though its neighbor will, and it frees up afterward" {
  tab = open_tab("/")
  flick(tab, 2)
  grab_gold_handle(tab)
  point_in(tab, :ember, 70.0, 110.0)
  expect coaching(tab)[0] == "Slide 2 is in use." and tab.count(css(".padlock")) == 2
  tab.pointer_up()
  expect gold_wire(tab) == straight and tray(tab).size == 1

  tab.press_in("Slide 1's upper handle", "down")
  expect attribute(tab, ".ember .silver .wire", "d") == "M 0 0 C 140 16 250 30 330 150"

  wait(4200ms)
  grab_gold_handle(tab)
  point_in(tab, :ember, 70.0, 110.0)
  expect gold_wire(tab) != straight
}

test "a handle that's dragged uphill stops short, and a bead still gets down" {
  tab = open_tab("/")
  tab.set_frame_rate(5)
  point_in(tab, :ember, 130.0, 17.0)
  tab.pointer_down()
  point_in(tab, :ember, 130.0, -80.0)
  expect coaching(tab)[0] == "That would strand a bead." and tab.count(css(".refused")) == 1
  tab.pointer_up()
  expect tab.count(css(".refused")) == 0

  flick(tab, 1)
  wait(10s)
  expect tab.count(css(".ember .silver.locked")) == 2
  wait(6s)
  expect tab.count(css(".ember .silver.locked")) == 0
}

test "a slide locks under the hand if a second finger flicks a bead onto it" {
  tab = open_tab("/")
  tab.finger_down(css(".board"), 158.0, 436.0)
  tab.finger_down(css(".board"), 245.0, 350.0, finger: 2)
  tab.finger_up(finger: 2)
  tab.finger_move(css(".board"), 118.0, 496.0)
  tab.finger_up()
  expect tab.count(css(".rider")) == 1 and gold_wire(tab) == straight
}

test "a second finger on the board doesn't take a handle from the first" {
  tab = open_tab("/")
  tab.finger_down(css(".board"), 158.0, 436.0)
  tab.finger_down(css(".board"), 660.0, 421.0, finger: 2)
  tab.finger_move(css(".board"), 640.0, 500.0, finger: 2)
  tab.finger_up(finger: 2)
  expect gold_wire(tab) == straight and tray(tab).size == 2

  tab.finger_move(css(".board"), 118.0, 496.0)
  expect gold_wire(tab) == "M 0 0 C 20 185 220 100 330 150"
}

test "a press on a free handle under a locked one takes the free one, for the arrow keys too" {
  tab = open_tab("/")
  tab.resize(1280, 800)
  point_in(tab, :ember, 130.0, 17.0)
  tab.pointer_down()
  point_in(tab, :ember, 115.0, 50.0)
  tab.pointer_up()
  flick(tab, 2)

  point_in(tab, :ember, 115.0, 50.0)
  tab.pointer_down()
  expect coaching(tab)[0].starts_with("Slide 1 takes")
  tab.pointer_up()
  expect tab.is_focused("Slide 1's upper handle")
}

test "wherever two handles overlap, the one that's pointed at is the one that a click focuses" {
  set_time_limit(120s)
  busy_slide = each(1, 2, 3)
  tab = open_tab("/")
  tab.resize(1280, 800)
  point_in(tab, :ember, 130.0, 17.0)
  tab.pointer_down()
  point_in(tab, :ember, 120.0, 50.0)
  tab.pointer_up()
  flick(tab, busy_slide)
  for x in 98..=132 by 4 {
    point_in(tab, :ember, F64(x), 50.0)
    pointed_at = attribute(tab, ".gripped", "aria-label")
    tab.pointer_down()
    tab.pointer_up()
    expect tab.is_focused(pointed_at) and attribute(tab, ".gripped", "aria-label") == pointed_at
  }
}

test "the arrow keys move a handle, and opposite keys undo each other" {
  tab = open_tab("/")
  for key in ["down", "left"] { tab.press_in("Slide 2's lower handle", key) }
  expect gold_wire(tab) == "M 0 0 C 110 50 212 104 330 150"
  for key in ["up", "right"] { tab.press(key) }
  expect gold_wire(tab) == straight
}
