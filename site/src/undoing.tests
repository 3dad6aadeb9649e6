import test_tabs { BrowserTab, css, open_tab, wait }
import ./reading {
  attribute, coaching, flick, flick_onto, lit_bay, nothing_to_undo, pick_up_bead, point_in,
  press_up, straight, threaded, tray,
}

with test_tabs

fn time_of(tab: BrowserTab, slide: Int) -> Text { tab.texts(css(".trip"))[slide - 1] }

fn eighth_wire(tab: BrowserTab) -> Text { attribute(tab, ".meadow .gold .wire", "d") }

// Takes slide 8's upper handle, which is at (110, y), through these depths, and keeps hold of it.
fn pull_eighth(tab: BrowserTab, y: F64, depths: [F64]) {
  point_in(tab, :meadow, 110.0, y)
  tab.pointer_down()
  for depth in depths { point_in(tab, :meadow, 110.0, depth) }
}

test "Undo goes back through the bends of any bay, and doesn't begin the game" {
  set_time_limit(120s)
  way = each("button", "ctrl+z", "meta+z")
  tab = open_tab("/")
  press_up(tab)
  pull_eighth(tab, 50.0, [60.0, 90.0, 70.0])
  tab.pointer_up()
  press_up(tab)
  expect time_of(tab, 1) == "9.3 s"

  bent = "M 0 0 C 110 95 220 100 330 150"
  for (first, eighth) in [("7.9 s", bent), ("7.9 s", straight), ("7.1 s", straight)] {
    if way == "button" { tab.click("Undo") } else { tab.press(way) }
    expect time_of(tab, 1) == first and eighth_wire(tab) == eighth
  }

  wait(5s)
  expect time_of(tab, 8) == "4.1 s" and tray(tab).size == 2 and tab.is_visible("Puzzles")
}

test "Undo doesn't stop the hopper or bring a bead back, and a new game has no steps" {
  set_time_limit(120s)
  tab = open_tab("/")
  press_up(tab)
  flick(tab, 6)
  tab.click("Undo")
  expect time_of(tab, 1) == "7.1 s"

  // The picture may be two frames behind. rules/bends.tests has the very millisecond.
  wait(3280ms)
  expect threaded(tab, :ocean).is_empty()
  wait(50ms)
  tab.click("Undo")
  expect coaching(tab)[0] == nothing_to_undo
  expect threaded(tab, :ocean).size == 1 and tray(tab).size == 1

  press_up(tab)
  tab.click("Pause")
  tab.click("Start over")
  expect coaching(tab)[0] != nothing_to_undo
  tab.click("Undo")
  expect coaching(tab)[0] == nothing_to_undo and time_of(tab, 1) == "7.1 s"
}

test "Undo says that a slide is in use for just as long as it is, and then takes its bend back" {
  set_time_limit(120s)
  tab = open_tab("/")
  tab.set_frame_rate(10)
  press_up(tab)
  pull_eighth(tab, 50.0, [70.0])
  tab.pointer_up()
  flick(tab, 8)
  wait(2s)
  tab.click("Undo")
  expect coaching(tab) == ["Slide 8 is in use.", "You can undo its bend once it's empty."]
  expect eighth_wire(tab) != straight and time_of(tab, 1) == "7.9 s"

  wait(2500ms)
  expect coaching(tab)[0] != "Slide 8 is in use."
  tab.click("Undo")
  expect eighth_wire(tab) == straight and time_of(tab, 1) == "7.9 s"
}

test "Undo's reason shows over a preview, and gives way to the player's next move, or in time" {
  set_time_limit(120s)
  tab = open_tab("/")
  point_in(tab, :ember, 190.0, 35.0)
  tab.press("ctrl+z")
  point_in(tab, :ember, 191.0, 35.0)
  wait(3s)
  expect coaching(tab)[0] == nothing_to_undo
  match each(0..3) {
    0 => point_in(tab, :ocean, 190.0, 35.0)
    1 => tab.press("5")
    else => wait(1100ms)
  }

  expect coaching(tab)[0] != nothing_to_undo
}

test "each drag that bends is a step, and Undo during one takes it back and lets go" {
  set_time_limit(120s)
  tab = open_tab("/")
  for (y, depths) in [(50.0, [60.0, 70.0]), (70.0, [80.0, 90.0]), (90.0, [60.0, 90.0])] {
    pull_eighth(tab, y, depths)
    tab.pointer_up()
  }

  pull_eighth(tab, 90.0, [100.0])
  tab.press("ctrl+z")
  point_in(tab, :meadow, 110.0, 105.0)
  tab.pointer_up()
  expect eighth_wire(tab) == "M 0 0 C 110 140 220 100 330 150" and tray(tab).size == 2
  tab.press("ctrl+z")
  expect eighth_wire(tab) == "M 0 0 C 110 95 220 100 330 150"
}

test "Undo leaves the score, and a bead that's being carried" {
  set_time_limit(120s)
  tab = open_tab("/")
  tab.set_frame_rate(10)
  press_up(tab)
  bay = lit_bay(tab)
  flick_onto(tab, bay, :gold)
  flick_onto(tab, bay, :copper)
  wait(4500ms)
  pick_up_bead(tab)
  tab.press("ctrl+z")
  expect time_of(tab, 1) == "7.1 s" and tab.count(css(".carried")) == 1
  expect tab.texts(css("#score")) == ["25"] and threaded(tab, bay).size == 2
}

test "the hopper game's steps outlast a change of pace and a visit to the puzzles" {
  set_time_limit(120s)
  tab = open_tab("/")
  press_up(tab)
  tab.click("Brisk")
  tab.click("Puzzles")
  tab.press("ctrl+z")
  tab.click("Hopper game")
  expect time_of(tab, 1) == "7.9 s"
  tab.press("ctrl+z")
  expect time_of(tab, 1) == "7.1 s" and tab.attribute("Brisk", "aria-pressed") == "true"
}

test "on a phone a finger can press Undo in both games, and it doesn't swell the header" {
  set_time_limit(120s)
  (width, height) = each((320, 640), (390, 760), (760, 390))
  tab = open_tab("/")
  tab.resize(width, height)
  expect tab.bounding_box(css("header")).height < 48.0
  for _ in 0..2 {
    box = tab.bounding_box("Undo")
    expect box.x >= 0.0 and box.x + box.width <= F64(width) and min(box.width, box.height) >= 32.0
    expect not tab.overflows_horizontally(css("html"))
    tab.tap("Undo")
    expect tab.is_visible(nothing_to_undo)
    if tab.count(css(".welcome")) == 1 { tab.tap("Puzzles") }
  }
}
