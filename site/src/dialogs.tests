import test_tabs { css, open_tab, wait }
import ./reading { flick, pick_up_bead, place_of, point_in, press_up, tray }

with test_tabs

test "nothing moves or can be flicked behind a dialog" {
  (opener, closer) = each(("Pause", "Carry on"), ("How to play", "Got it"))
  tab = open_tab("/")
  flick(tab, 2)
  wait(1s)
  tab.click(opener)
  place = place_of(tab, ".rider")
  tab.press("3")
  wait(1m)
  expect place_of(tab, ".rider") == place and tray(tab).size == 1

  tab.click(closer)
  wait(1s)
  expect tab.texts(css(".arrival[data-place='0']")) == ["2.1 s"]
}

test "Undo changes nothing behind a dialog, and the page says why" {
  (opener, closer) = each(("Pause", "Carry on"), ("How to play", "Got it"))
  tab = open_tab("/")
  press_up(tab)
  tab.click(opener)
  tab.press("ctrl+z")
  expect tab.is_visible("Undo can't act while a dialog is open.")
  tab.click(closer)
  expect tab.texts(css(".trip"))[0] == "7.9 s"
  tab.press("ctrl+z")
  expect tab.texts(css(".trip"))[0] == "7.1 s"
}

test "P pauses and carries on, and leaving the tab pauses" {
  tab = open_tab("/")
  flick(tab, 2)
  tab.press("p")
  expect tab.is_visible("Carry on")
  tab.press("p")
  expect not tab.is_visible("Carry on")
  tab.hide()
  tab.show()
  expect tab.is_visible("Carry on")
}

test "a key carries on from the pause just if it pauses" {
  key = each("p", "shift+p", "ctrl+p", "meta+p", "alt+p", "o")
  tab = open_tab("/")
  tab.press(key)
  does_pause = tab.is_visible("Carry on")
  if not does_pause { tab.click("Pause") }
  tab.press(key)
  expect tab.is_visible("Carry on") != does_pause
}

test "pausing drops a bead that's being carried back in the tray" {
  tab = open_tab("/")
  pick_up_bead(tab)
  point_in(tab, :ember, 190.0, 35.0)
  tab.press("p")
  tab.press("p")
  tab.pointer_up()
  expect tray(tab).size == 2 and tab.count(css(".carried")) == 0
}

test "starting over clears the slides and waits for a flick" {
  tab = open_tab("/")
  tab.press_in("Slide 1's upper handle", "down")
  flick(tab, 2)
  tab.click("Pause")
  tab.click("Start over")
  wait(10s)
  expect tray(tab).size == 2 and tab.count(css(".rider, .threaded")) == 0
  expect tab.texts(css(".trip"))[0] == "7.1 s"
}

test "the rules open at their beginning, with their button in sight" {
  (width, height) = each((760, 340), (568, 300), (320, 520), (1366, 650))
  tab = open_tab("/")
  tab.resize(width, height)
  tab.click("How to play")
  wait(1s)
  frame = tab.bounding_box(css("dialog"))
  for box in tab.bounding_boxes(css("dialog h2, dialog button")) {
    expect frame.y <= box.y and box.y + box.height <= frame.y + frame.height
  }
}

test "the rules say that the hopper shuts at nine necklaces, and that sliding beads still count" {
  tab = open_tab("/")
  tab.click("How to play")
  expect tab.texts(css(".rules dd")).last()
    == "A right bead earns 10, and 5 more for each bead that it overtook. A flawless necklace adds 50. The hopper shuts when 9 are hanging, and beads that are still sliding land and count."
}

test "the rules explain puzzles, and begin with them while one is open" {
  tab = open_tab("/")
  tab.click("How to play")
  expect tab.texts(css("dialog h3")) == ["The hopper game", "Puzzles"]
  expect tab.texts(css(".rules dt")) == ["Flick", "Overtake", "Bend", "Undo", "Keep up", "Score"]
  tab.click("Got it")
  tab.click("Puzzles")
  tab.click("How to play")
  expect tab.texts(css("dialog h3")) == ["Puzzles", "The hopper game"]
  expect tab.texts(css(".puzzle-rules dt")) == ["Choose", "Plan", "Undo", "Forecast", "Run"]
}
