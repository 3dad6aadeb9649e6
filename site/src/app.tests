import test_tabs { css, open_tab, wait }
import ./reading { beads_in, flick, place_of, tray }

with test_tabs

test "each slide's button gives its time" {
  tab = open_tab("/")
  expect tab.texts(css(".ocean .trip")) == ["7.1 s", "4.1 s", "3.3 s"]
}

test "the hopper waits for the first flick, and then drops a bead on each beat" {
  tab = open_tab("/")
  line = beads_in(tab, ".waiting", "data-position")
  wait(10s)
  expect tray(tab) == line[..2]

  flick(tab, 1)
  expect beads_in(tab, ".ember .rider", "data-turn") == line[..1]
  wait(3500ms)
  expect tray(tab) == line[1..2]
  wait(200ms)
  expect tray(tab) == line[1..3]
}

test "a flick with nothing in the tray sends nothing" {
  tab = open_tab("/")
  for _ in 0..3 { flick(tab, 4) }
  expect tab.count(css(".rider")) == 2
}

test "a bead is drawn where gravity puts it" {
  tab = open_tab("/")
  flick(tab, 2)
  wait(2400ms)

  // After the hop it has had two seconds on a slope of 150 in 330, so it's gone 130 · sin · cos · 2
  // across, which is 98. The picture may be two frames behind.
  place = place_of(tab, ".rider")
  expect 94.5 < place.x < 98.5 and place.y.is_near(place.x * 150.0 / 330.0, 0.02)
}

test "a full tray gives a warning, and then spills" {
  tab = open_tab("/")
  flick(tab, 3)
  wait(7s)
  expect tab.count(css(".jammed")) == 0
  wait(1s)
  expect tab.count(css(".jammed")) == 1 and tab.count(css(".rider")) == 0
  front = tray(tab)[..1]
  wait(3s)
  expect beads_in(tab, ".rider", "data-turn") == front
}
