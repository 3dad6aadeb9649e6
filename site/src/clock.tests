import test_tabs { BrowserTab, becomes_true, css, open_tab, wait }
import ./puzzles/playing { open_puzzle, result }
import ./reading { flick, threaded }

with test_tabs

test "a stalled frame costs the player only a quarter of a second" {
  tab = open_tab("/")
  tab.set_frame_rate(1)
  flick(tab, 1)

  // Four frames take one second off a trip of 7.1.
  wait(4s)
  expect tab.texts(css(".arrival[data-place='0']")) == ["6.1 s"]
}

test "a stalled frame counts for only a quarter of a second of a puzzle's run" {
  tab = open_puzzle(1)
  tab.set_frame_rate(1)
  tab.click("Run")
  wait(30s)
  expect threaded(tab, :ember) == ["star"]
  wait(10s)
  expect tab.texts(css(".results h2, .results dd"))[..2] == ["Not solved yet", "8.58 s"]
}

fn pauses_on_leaving(tab: BrowserTab) -> Bool {
  tab.hide()
  tab.show()
  has_paused = tab.is_visible("Carry on")
  if has_paused { tab.press("p") }
  has_paused
}

test "leaving the tab pauses the hopper game only from the first flick until nine necklaces hang" {
  set_time_limit(120s)
  tab = open_tab("/")
  tab.set_frame_rate(4)
  tab.click("Frantic")
  expect not pauses_on_leaving(tab)
  flick(tab, 2)
  expect pauses_on_leaving(tab)
  expect becomes_true(150s, () => tab.count(css(".board .hanging")) >= 9)
  expect tab.count(css("dialog")) == 0 and not pauses_on_leaving(tab)
}

test "leaving the tab pauses a puzzle only from Run until the last landing" {
  tab = open_puzzle(1)
  expect not pauses_on_leaving(tab)
  tab.click("Run")
  expect pauses_on_leaving(tab)
  expect becomes_true(10s, () => threaded(tab, :ember).size == 2)
  expect tab.count(css("dialog")) == 0 and not pauses_on_leaving(tab)
  expect result(tab) == ["Not solved yet", "8.58 s"]
}
