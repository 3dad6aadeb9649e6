import test_tabs { css }
import ../reading { straight }
import ../rules/bay { Lane }
import ../rules/plan { shape_taking }
import ./playing {
  bend, drag, forecast_words, foretold, notice, open_puzzle, point, send, trip_times, unbent, wire,
}

with test_tabs

test "the forecast follows a drag, and explains a dead heat" {
  tab = open_puzzle(1)
  send(tab, [:silver, :copper])
  bend(tab, :silver, shape_taking(7785))
  expect foretold(tab) == ["star", "heart"]
  expect forecast_words(tab) == [
    "The first mistake is in place 1.",
    "The heart is 0.00 s too late. A dead heat goes to the earlier flick. The run finishes at 7.79 s.",
  ]

  tab.press_in("Silver's upper handle", "right")
  expect foretold(tab) == ["heart", "star"] and tab.count(css(".tick")) == 2
  expect forecast_words(tab)[1] == "Every place is right."
}

test "neither dragging nor the arrow keys bend a fixed slide or a closed one" {
  (lane, name, reason) = each(
    (Lane.silver, "Silver", "is fixed, so it can't be bent."),
    (Lane.copper, "Copper", "is closed, so it can't be bent or used."),
  )
  tab = open_puzzle(2)
  before = wire(tab, lane)
  drag(tab, lane, :upper, Point(10.0, 20.0))
  expect notice(tab) == "{name} {reason}"
  send(tab, [:silver])
  tab.press_in("{name}'s lower handle", "down")
  expect notice(tab) == "{name} {reason}"
  expect wire(tab, lane) == before and trip_times(tab) == unbent
  expect tab.count(css(".padlock")) == 4

  bend(tab, :gold, shape_taking(3700))
  expect tab.texts(css(".foretold")) == ["7.00", "7.08", "10.30"]
  expect forecast_words(tab) == ["It finishes at 10.30 s, over par.", "Every place is right."]
}

test "a handle that's dragged uphill stops short, and says why" {
  tab = open_puzzle(3)
  point(tab, Point(220.0, 100.0))
  tab.pointer_down()
  point(tab, Point(220.0, -60.0))
  expect wire(tab, :gold) == "M 0 0 C 110 50 220 -99 330 150"
  expect notice(tab) == "That would strand a bead." and tab.count(css(".refused")) == 1
  tab.pointer_up()
  expect tab.count(css(".refused, .refusal")) == 0
}

test "on a phone a finger bends a slide, and a second finger doesn't disturb it" {
  tab = open_puzzle(3)
  tab.resize(390, 760)
  tab.finger_down(css(".puzzle-bay"), 110.0, 50.0)
  tab.finger_down(css(".puzzle-bay"), 220.0, 100.0, finger: 2)
  tab.finger_move(css(".puzzle-bay"), 200.0, 140.0, finger: 2)
  tab.finger_up(finger: 2)
  expect wire(tab, :gold) == straight
  tab.finger_move(css(".puzzle-bay"), 70.0, 110.0)
  tab.finger_up()
  expect wire(tab, :gold) == "M 0 0 C 20 185 220 100 330 150"
}

test "a drag ends when the page pauses, or another puzzle is chosen" {
  tab = open_puzzle(3)
  point(tab, Point(110.0, 50.0))
  tab.pointer_down()
  if each(true, false) {
    tab.press("p")
    tab.press("p")
  } else {
    tab.press_in(css("[role='tab'][aria-selected='true']"), "right")
    expect tab.texts(css("h2")) == ["Puzzle 4"]
  }

  point(tab, Point(70.0, 110.0))
  expect wire(tab, :gold) == straight
}
