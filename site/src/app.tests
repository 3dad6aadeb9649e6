import test_tabs { css, open_tab, wait }
import ./reading {
  beads_in, flick, flick_onto, lit_bay, pattern, place_of, threaded, tray, tray_place,
}

with test_tabs

test "each slide's button gives its time" {
  tab = open_tab("/")
  expect tab.texts(css(".ocean .trip")) == ["7.1 s", "4.1 s", "3.3 s"]
}

test "the hopper waits for the first flick, and then drops a bead on each beat" {
  tab = open_tab("/")
  line = beads_in(tab, ".waiting", "data-position")
  wait(10s)
  expect tray(tab) == line[..2]

  flick(tab, 1)
  expect beads_in(tab, ".ember .rider", "data-turn") == line[..1]
  wait(3500ms)
  expect tray(tab) == line[1..2]
  wait(200ms)
  expect tray(tab) == line[1..3]
}

test "a flick with nothing in the tray sends nothing" {
  tab = open_tab("/")
  for _ in 0..3 { flick(tab, 4) }
  expect tab.count(css(".rider")) == 2
}

test "a bead is drawn where gravity puts it" {
  tab = open_tab("/")
  flick(tab, 2)
  wait(2400ms)

  // After the hop it has had two seconds on a slope of 150 in 330, so it's gone 130 · sin · cos · 2
  // across, which is 98. The picture may be two frames behind.
  place = place_of(tab, ".rider")
  expect 94.5 < place.x < 98.5 and place.y.is_near(place.x * 150.0 / 330.0, 0.02)
}

test "a bead hops from the tray to the top of its slide in 0.4 s" {
  tab = open_tab("/")
  flick(tab, 2)
  tray_x = tray_place.x - place_of(tab, ".bay.ember").x
  expect place_of(tab, ".rider").x == tray_x
  for ms_left in [200.0, 0.0] {
    wait(200ms)

    // The picture may be two frames behind.
    expect ms_left <= place_of(tab, ".rider").x / tray_x * 400.0 <= ms_left + 34.0
  }
}

test "a full tray gives a warning, and then spills" {
  set_time_limit(120s)
  tab = open_tab("/")
  flick(tab, 3)
  wait(7s)
  expect tab.count(css(".jammed")) == 0
  wait(1s)
  expect tab.count(css(".jammed")) == 1 and tab.count(css(".rider")) == 0
  front = tray(tab)[..1]
  wait(3s)
  expect beads_in(tab, ".rider", "data-turn") == front
}

test "a bead on the swoop overtakes one on the straight slide, and both land right" {
  tab = open_tab("/")
  bay = lit_bay(tab)
  wanted = pattern(tab, bay)[..2]
  expect tray(tab) == wanted.reversed()
  flick_onto(tab, bay, :gold)
  wait(500ms)
  flick_onto(tab, bay, :copper)
  wait(4s)
  expect threaded(tab, bay) == wanted and tab.count(css(".mistake")) == 0
  expect tab.texts(css("#score")) == ["25"]
  expect place_of(tab, ".threaded[data-place='0']")
    == place_of(tab, ".{bay.name} .slot[data-place='0']")
}

test "beads that share a slide keep the hopper's order, and are marked as mistakes" {
  tab = open_tab("/")
  (bay, sent) = (lit_bay(tab), tray(tab))
  flick_onto(tab, bay, :copper)
  flick_onto(tab, bay, :copper)
  wait(4s)
  expect threaded(tab, bay) == sent and tab.count(css(".mistake")) == 2
  expect tab.texts(css("#score")) == ["0"]
}

test "the hopper's rate climbs" {
  tab = open_tab("/")
  tab.set_frame_rate(5)
  expect tab.texts(css("#rate")) == ["17"]
  flick(tab, 1)
  wait(40s)
  expect tab.texts(css("#rate")) == ["20"]
}

test "the whole board fits the window on a phone, a tablet and a laptop" {
  (width, height) = each((390, 760), (760, 390), (820, 1180), (1366, 650))
  tab = open_tab("/")
  tab.resize(width, height)
  expect not tab.overflows_horizontally(css("html"))
  for box in tab.bounding_boxes(css(".board, .coach")) { expect box.y + box.height <= F64(height) }
}

test "on a phone the bays are stacked, and a finger can bend and flick" {
  tab = open_tab("/")
  tab.resize(390, 760)
  origin = place_of(tab, ".bay.meadow")
  expect origin.x == place_of(tab, ".bay.ember").x
  tab.finger_down(css(".board"), origin.x + 110.0, origin.y + 50.0)
  tab.finger_move(css(".board"), origin.x + 70.0, origin.y + 110.0)
  tab.finger_up()
  expect tab.texts(css(".meadow .gold .trip")) == ["3.3 s"]
  tab.tap("Flick onto slide 8")
  expect tab.count(css(".meadow .rider")) == 1
}
