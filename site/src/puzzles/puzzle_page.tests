import test_tabs { css, open_tab, wait }
import ../reading { attribute, pattern, press_up, straight, tray }
import ../rules/point { Point }
import ./playing { choose, drag, forecast_words, foretold, open_puzzle, queued, run }

with test_tabs

test "puzzle 1 opens with its beat, its par and a forecast of two mistakes" {
  tab = open_tab("/")
  tab.click("Puzzles")
  wait(10s)
  expect tab.texts(css("h2, #beat, #par")) == ["Puzzle 1", "4.5 s", "8.2 s"]
  expect queued(tab) == ["star", "heart"] and tab.count(css(".queued.gold")) == 2
  expect pattern(tab, :ember) == ["heart", "star"] and foretold(tab) == ["star", "heart"]
  expect tab.texts(css(".foretold")) == ["4.08", "8.58"]
  expect tab.count(css(".foretold .mistake")) == 2 and tab.count(css(".tick, .threaded")) == 0
  expect forecast_words(tab) == [
    "The first mistake is in place 1.",
    "The heart is 4.50 s too late. The run finishes at 8.58 s.",
  ]
}

test "any puzzle can be chosen, and shows only its own bay" {
  tab = open_puzzle(9)
  expect tab.texts(css("h2, #beat, #par")) == ["Puzzle 9", "1.0 s", "13.9 s"]
  expect pattern(tab, :meadow).size == 9 and tab.count(css(".cushion")) == 1

  // AABBC against ABCBA is right in places 1 and 4.
  choose(tab, 5)
  expect foretold(tab) == ["drop", "drop", "pearl", "pearl", "diamond"]
  expect [0, 1, 2, 3, 4].filter(place => tab.count(css("[data-place='{place}'] .tick")) == 1)
    == [0, 3]
  expect forecast_words(tab) == [
    "The first mistake is in place 2.",
    "The pearl is 1.50 s too late. The run finishes at 10.08 s.",
  ]
}

test "a forecast leads with its mistake, and speaks of par only once every place is right" {
  tab = open_puzzle(1)
  tab.click("Hint")
  expect forecast_words(tab) == [
    "The first mistake is in place 1.",
    "The heart is 0.71 s too late. The run finishes at 7.79 s.",
  ]

  press_up(tab)
  expect forecast_words(tab) == ["It finishes at 7.86 s, within par.", "Every place is right."]
}

test "the example in README.md makes par in puzzle 1, just as it's told" {
  set_time_limit(120s)
  tab = open_tab("/")
  tab.set_frame_rate(10)
  tab.click("Puzzles")
  tab.click("Hint")
  expect forecast_words(tab)[1].starts_with("The heart is 0.71 s too late.")
  drag(tab, :silver, :upper, Point(0.0, 0.0))
  tab.press("up")
  expect forecast_words(tab)[0] == "It finishes at 7.86 s, within par."
  expect run(tab) == ["Solved, and you made par", "7.86 s"]
}

test "fixed and closed slides have signs on them" {
  tab = open_puzzle(2)
  expect tab.texts(css(".silver .sign, .copper .sign")) == ["fixed", "closed"]
  choose(tab, 3)
  expect tab.count(css(".sign")) == 0
}

test "the hopper game waits as it was, and doesn't hear the number keys meanwhile" {
  tab = open_tab("/")
  tab.click("Brisk")
  tab.press_in("Slide 2's upper handle", "down")
  (line, times) = (tray(tab), tab.texts(css(".trip")))
  tab.click("Puzzles")
  expect attribute(tab, ".gold .wire", "d") == straight
  tab.press("1")
  wait(10s)
  tab.click("Hopper game")
  expect tray(tab) == line and tab.texts(css(".trip")) == times
  expect tab.attribute("Brisk", "aria-pressed") == "true"
}

test "the largest puzzle is readable in a window of any shape, and fits all but the smallest" {
  set_time_limit(120s)
  tab = open_puzzle(9)
  tab.store(:local, "puzzle-hook/9", `{"solved":13800}`)
  for (width, height, must_fit) in [
    (320, 520, false), (568, 300, false), (760, 340, false),
    (390, 760, true), (820, 1180, true), (1366, 650, true),
  ] {
    tab.resize(width, height)
    expect not tab.overflows_horizontally(css("html"))
    bay = tab.bounding_box(css(".puzzle-bay"))
    expect bay.width >= F64(min(width - 30, 270))
    for box in tab.bounding_boxes(css(".heading > *, .forecast, .picker, .buttons")) {
      expect not box.overlaps(bay) and box.x + box.width <= F64(width)
      expect not must_fit or max(box.y + box.height, bay.y + bay.height) <= F64(height)
    }
  }
}

test "puzzles survive random use" {
  set_time_limit(120s)
  tab = open_puzzle(2)
  tab.set_frame_rate(4)
  tab.run_random_steps(40)
}
