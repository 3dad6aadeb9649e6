import test_tabs { BrowserTab, css, open_tab, wait }
import ./reading { flick }

with test_tabs

fn idle_to_the_end(tab: BrowserTab) {
  tab.set_frame_rate(4)
  tab.click("Frantic")
  flick(tab, 2)
  for _ in 0..15 {
    if tab.count(css(".results")) == 0 { wait(10s) }
  }
}

test "a full rail ends the game, and the score is kept for that pace alone" {
  set_time_limit(120s)
  tab = open_tab("/")
  idle_to_the_end(tab)

  // The results wait for the beads that were still sliding when the hopper shut.
  expect tab.count(css(".rider")) == 0

  // Every bead took a gold slide, so none overtook.
  right = tab.count(css(".board .hung, .threaded")) - tab.count(css(".board .mistake"))
  expect right > 0 and tab.count(css(".gallery .hanging")) == 9
  tab.press("ctrl+z")
  expect tab.is_visible("Undo can't act while a dialog is open.")
  expect tab.texts(css(".results dd")) == ["{right * 10}", "0 of 9", "{right * 10}"]

  tab.click("Play again")
  expect tab.count(css(".hanging")) == 0 and tab.texts(css("#score, #rate")) == ["40", "0"]
  tab.reload()
  expect tab.texts(css("#best")).is_empty()
  tab.click("Frantic")
  expect tab.texts(css("#best")) == ["Best {right * 10}"]
}

test "a better game raises the best score" {
  set_time_limit(120s)
  tab = open_tab("/")
  tab.store(:local, "best-scores", `{"by_pace":{"frantic":5}}`)
  idle_to_the_end(tab)
  figures = tab.texts(css(".results dd"))
  expect figures[2] == figures[0] and figures[2] != "5"
}

test "a worse game leaves the best score alone" {
  set_time_limit(120s)
  tab = open_tab("/")
  tab.store(:local, "best-scores", `{"by_pace":{"frantic":1200}}`)
  idle_to_the_end(tab)
  expect tab.texts(css(".results dd"))[2] == "1,200"
}
