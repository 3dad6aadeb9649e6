import test_tabs { open_tab, wait }
import ./reading { coaching, lit_bay }

with test_tabs

test "with nothing pointed at, the advice follows the clock" {
  tab = open_tab("/")
  first = Int(lit_bay(tab)) * 3 + 1
  tab.press("{first}")
  wait(3500ms)
  expect coaching(tab)[1] == "It has to overtake, so give it a quicker slide."
  wait(400ms)
  expect coaching(tab)[1] == "It has to overtake. None of these slides is quick enough now."
}

test "an early bead is to be held until the dial is under way, and then to be given time" {
  tab = open_tab("/")
  first = Int(lit_bay(tab)) * 3 + 1
  tab.press("{first}")
  tab.press("{first + 2}")
  wait(3700ms)
  expect coaching(tab)[1] == "It has come early. Hold this bead a moment."
  wait(500ms)
  expect coaching(tab)[1] == "It has come early, so buy it time on a slow slide."
}
