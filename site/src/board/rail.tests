import test_tabs { becomes_true, css, open_tab, wait }
import ../reading {
  attribute, beads_in, flick, flick_onto, lit_bay, pattern, place_of, threaded, tray,
}

with test_tabs

test "a finished necklace hangs on the rail with its mistakes, and a longer one takes its place" {
  tab = open_tab("/")
  tab.set_frame_rate(5)
  wanted = pattern(tab, :ember)
  var sent = List<Text>()
  for _ in wanted {
    expect becomes_true(4s, () => not tray(tab).is_empty())
    sent.push(tray(tab)[0])
    flick(tab, 3)
  }

  wait(5s)
  expect beads_in(tab, ".hung", "data-place") == sent
  wrong = [0, 1, 2, 3, 4, 5].filter(place => sent[place] != wanted[place])
  expect tab.texts(css(".hanging")) == ["{wrong.size} wrong"]
  for place in 0..6 {
    expect (tab.count(css(".hung[data-place='{place}'] .mistake")) == 1) == wrong.has(place)
  }

  expect place_of(tab, ".hung[data-place='0']").x < place_of(tab, ".hung[data-place='5']").x
  expect pattern(tab, :ember).size == 8 and threaded(tab, :ember).is_empty()
}

test "swapping every pair makes a flawless first necklace" {
  set_time_limit(120s)
  tab = open_tab("/")
  tab.set_frame_rate(4)
  while tab.count(css(".hanging")) == 0 {
    expect becomes_true(8s, () => tab.count(css(".dropped")) == 2)
    flick_onto(tab, lit_bay(tab), :gold)
    flick_onto(tab, lit_bay(tab), :copper)
    wait(4500ms)
  }

  // Each pair is two right beads and one overtake.
  pairs = tab.count(css(".hung, .threaded")) / 2
  expect tab.texts(css(".hanging")) == ["flawless"]
  expect tab.texts(css("#score")) == ["{pairs * 25 + 50}"]
}

test "necklaces from different bays each keep their own hook and their own beads" {
  set_time_limit(120s)
  tab = open_tab("/")
  tab.set_frame_rate(4)
  tab.click("Frantic")
  var sent = List<Text>()
  for slide in [9, 3] {
    for _ in 0..6 {
      expect becomes_true(2s, () => tab.count(css(".dropped")) > 0)
      sent.push(tray(tab)[0])
      flick(tab, slide)
    }
  }

  wait(4s)
  for hook, bay in ["Meadow", "Ember"] {
    expect beads_in(tab, "[data-hook='{hook}'] .hung", "data-place") == sent[hook * 6..hook * 6 + 6]
    expect attribute(tab, "[data-hook='{hook}'] .hanging", "aria-label").starts_with(bay)
  }

  expect place_of(tab, "[data-hook='0']").x < place_of(tab, "[data-hook='1']").x
}
