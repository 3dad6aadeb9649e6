// Dragging a handle, where the two games are alike and where they differ. The handle is gold's
// upper one, in Ember's bay or in puzzle 1, and starts at (110, 50).
import test_tabs { BrowserTab, css, open_tab, wait }
import ./puzzles/playing { choose, notice }
import ./reading {
  attribute, coaching, flick, nothing_to_undo, numbers_in, place_of, point_in, threaded, tray,
}

with test_tabs

type Mode = hopper_game | puzzle

fn open(mode: Mode) -> BrowserTab {
  tab = open_tab("/")
  tab.resize(1280, 800)
  tab.set_frame_rate(10)
  if mode == :puzzle { tab.click("Puzzles") }
  tab
}

// Points straight above or below where the handle starts.
fn point_at_depth(tab: BrowserTab, y: F64) {
  if tab.count(css(".board")) == 1 {
    point_in(tab, :ember, 110.0, y)
  } else {
    tab.point_at(css(".puzzle-bay"), 110.0, y)
  }
}

fn press_at_depth(tab: BrowserTab, y: F64) {
  point_at_depth(tab, y)
  tab.pointer_down()
}

// The depth of the control point that the handle moves, which is all that may have changed.
fn control_depth(tab: BrowserTab) -> Int {
  wire = attribute(tab, ".ember .gold .wire", "d")
  depth = numbers_in(wire)[3].to_int_clamped()
  expect wire == "M 0 0 C 110 {depth} 220 100 330 150"
  depth
}

test "in a puzzle a handle answers from 20 away, and doesn't jump to the pointer" {
  tab = open(:puzzle)
  press_at_depth(tab, 70.0)
  expect control_depth(tab) == 50
  point_at_depth(tab, 90.0)
  expect control_depth(tab) == 95
}

test "in the hopper game a click 20 from a handle flicks onto its slide" {
  tab = open(:hopper_game)
  press_at_depth(tab, 70.0)
  tab.pointer_up()
  expect control_depth(tab) == 50 and tray(tab).size == 1
  expect tab.count(css(".ember .gold.locked")) == 2
}

test "in the hopper game a handle answers from 12 away" {
  tab = open(:hopper_game)
  press_at_depth(tab, 62.0)
  point_at_depth(tab, 82.0)
  tab.pointer_up()
  expect control_depth(tab) == 95 and tray(tab).size == 2
}

test "an arrow press during a drag is a step of its own, and cuts the drag in two" {
  tab = open(each(Mode.hopper_game, :puzzle))
  press_at_depth(tab, 50.0)
  point_at_depth(tab, 70.0)
  tab.press("down")
  expect control_depth(tab) == 99
  point_at_depth(tab, 90.0)
  tab.pointer_up()
  expect control_depth(tab) == 140
  for depth in [99, 95, 50] {
    tab.click("Undo")
    expect control_depth(tab) == depth
  }
}

test "an Undo that can't act leaves the hand its hold" {
  tab = open(each(Mode.hopper_game, :puzzle))
  press_at_depth(tab, 50.0)
  tab.press("ctrl+z")
  expect tab.is_visible(nothing_to_undo)
  point_at_depth(tab, 70.0)
  tab.pointer_up()
  expect control_depth(tab) == 95 and tab.count(css(".rider")) == 0
}

test "an occupied slide shows its strobe, and follows the hand at its first move once it's empty" {
  tab = open(:hopper_game)
  flick(tab, 2)
  press_at_depth(tab, 50.0)
  point_at_depth(tab, 58.0)
  expect coaching(tab)[0] == "Slide 2 is in use." and tab.count(css(".flash")) == 7
  expect control_depth(tab) == 50
  wait(4500ms)
  expect threaded(tab, :ember).size == 1 and control_depth(tab) == 50
  point_at_depth(tab, 70.0)
  expect control_depth(tab) == 95
}

test "a fixed slide says so as soon as its handle is pressed, and shows no strobe" {
  tab = open(:puzzle)
  choose(tab, 2)
  playing.point(tab, place_of(tab, ".handle.silver.upper"))
  tab.pointer_down()
  expect notice(tab) == "Silver is fixed, so it can't be bent." and tab.count(css(".flash")) == 0
}
