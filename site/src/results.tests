import test_tabs { BrowserTab, becomes_true, css, open_tab, wait }
import ./reading { attribute, beads_in, flick, flick_onto, lit_bay, place_of, tray }

with test_tabs

fn idle_to_the_end(tab: BrowserTab) {
  tab.set_frame_rate(4)
  tab.click("Frantic")
  flick(tab, 2)
  for _ in 0..15 {
    if tab.count(css(".results")) == 0 { wait(10s) }
  }
}

test "choosing a pace sets the hopper's rate, and keeps the slides as they were bent" {
  tab = open_tab("/")
  tab.press_in("Slide 1's upper handle", "down")
  times = tab.texts(css(".trip"))
  tab.click("Frantic")
  expect tab.texts(css("#rate")) == ["40"] and tab.texts(css(".trip")) == times
  flick(tab, 1)
  expect not tab.is_visible("Frantic")
  wait(1600ms)
  expect tray(tab).size == 2
}

test "swapping every pair makes a flawless first necklace" {
  set_time_limit(120s)
  tab = open_tab("/")
  tab.set_frame_rate(4)
  while tab.count(css(".hanging")) == 0 {
    expect becomes_true(8s, () => tab.count(css(".dropped")) == 2)
    flick_onto(tab, lit_bay(tab), :gold)
    flick_onto(tab, lit_bay(tab), :copper)
    wait(4500ms)
  }

  // Each pair is two right beads and one overtake.
  pairs = tab.count(css(".hung, .threaded")) / 2
  expect tab.texts(css(".hanging")) == ["flawless"]
  expect tab.texts(css("#score")) == ["{pairs * 25 + 50}"]
}

test "necklaces from different bays each keep their own hook and their own beads" {
  set_time_limit(120s)
  tab = open_tab("/")
  tab.set_frame_rate(4)
  tab.click("Frantic")
  var sent = List<Text>()
  for slide in [9, 3] {
    for _ in 0..6 {
      expect becomes_true(2s, () => tab.count(css(".dropped")) > 0)
      sent.push(tray(tab)[0])
      flick(tab, slide)
    }
  }

  wait(4s)
  for hook, bay in ["Meadow", "Ember"] {
    expect beads_in(tab, "[data-hook='{hook}'] .hung", "data-place") == sent[hook * 6..hook * 6 + 6]
    expect attribute(tab, "[data-hook='{hook}'] .hanging", "aria-label").starts_with(bay)
  }

  expect place_of(tab, "[data-hook='0']").x < place_of(tab, "[data-hook='1']").x
}

test "a full rail ends the game, and the score is kept for that pace alone" {
  set_time_limit(120s)
  tab = open_tab("/")
  idle_to_the_end(tab)

  // The results wait for the beads that were still sliding when the hopper shut.
  expect tab.count(css(".rider")) == 0

  // Every bead took a gold slide, so none overtook.
  right = tab.count(css(".board .hung, .threaded")) - tab.count(css(".board .mistake"))
  expect right > 0 and tab.count(css(".gallery .hanging")) == 9
  tab.press("ctrl+z")
  expect tab.is_visible("Undo can't act while a dialog is open.")
  expect tab.texts(css(".results dd")) == ["{right * 10}", "0 of 9", "{right * 10}"]

  tab.click("Play again")
  expect tab.count(css(".hanging")) == 0 and tab.texts(css("#score, #rate")) == ["40", "0"]
  tab.reload()
  expect tab.texts(css("#best")).is_empty()
  tab.click("Frantic")
  expect tab.texts(css("#best")) == ["Best {right * 10}"]
}

test "a better game raises the best score" {
  set_time_limit(120s)
  tab = open_tab("/")
  tab.store(:local, "best-scores", `{"by_pace":{"frantic":5}}`)
  idle_to_the_end(tab)
  figures = tab.texts(css(".results dd"))
  expect figures[2] == figures[0] and figures[2] != "5"
}

test "a worse game leaves the best score alone" {
  set_time_limit(120s)
  tab = open_tab("/")
  tab.store(:local, "best-scores", `{"by_pace":{"frantic":1200}}`)
  idle_to_the_end(tab)
  expect tab.texts(css(".results dd"))[2] == "1,200"
}
