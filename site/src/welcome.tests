import test_tabs { BoundingBox, BrowserTab, css, open_blank_tab, open_tab, wait }
import ./reading { flick, place_of, tray }

with test_tabs

test "choosing a pace sets the hopper's rate, and keeps the slides as they were bent" {
  tab = open_tab("/")
  tab.press_in("Slide 1's upper handle", "down")
  times = tab.texts(css(".trip"))
  tab.click("Frantic")
  expect tab.texts(css("#rate")) == ["40"] and tab.texts(css(".trip")) == times
  flick(tab, 1)
  expect not tab.is_visible("Frantic")
  wait(1600ms)
  expect tray(tab).size == 2
}

fn open_phone(best_score: Int) -> BrowserTab {
  tab = open_blank_tab()
  tab.add_touch_screen()
  tab.store(:local, "best-scores", `{"by_pace":{"gentle":` + "{best_score}" + "}}")
  tab.visit("/")
  tab
}

// What the opening screen draws over the board, or beside it.
fn covers(tab: BrowserTab) -> List<BoundingBox> {
  tab.bounding_boxes(css("header, .welcome, .coach > *"))
}

test "on a phone the hopper is clear, a pace can be tapped, and a finger drags the front bead" {
  set_time_limit(120s)
  (width, height) = each((320, 520), (375, 553), (360, 640), (390, 664), (844, 340))
  tab = open_phone(each(0, 1235))
  tab.resize(width, height)
  others = covers(tab)
  for bead in tab.bounding_boxes(css(".waiting")) {
    expect not others.any(other => other.overlaps(bead))
  }

  buttons = tab.bounding_boxes(css(".welcome button"))
  for pace in ["Brisk", "Gentle"] {
    tab.tap(pace)
    expect tab.texts(css("[aria-pressed='true']")) == [pace]
    expect tab.bounding_boxes(css(".welcome button")) == buttons
  }

  (front, bay) = (tab.bounding_box(css(".front")), place_of(tab, ".bay.ember"))
  tab.finger_down(css(".front"), front.width / 2.0, front.height / 2.0)
  tab.finger_move(css(".board"), bay.x + 165.0, bay.y + 75.0)
  tab.finger_up()
  expect tray(tab).size == 1 and tab.count(css(".ember .gold.locked")) == 2
}

fn is_in_window(box: BoundingBox, width: Int, height: Int) -> Bool {
  0.0 <= box.x <= F64(width) - box.width and 0.0 <= box.y <= F64(height) - box.height
}

// The box, and all that a fingertip on its middle would cover.
fn with_fingertip(box: BoundingBox) -> BoundingBox {
  (width, height) = (max(box.width, 28.0), max(box.height, 28.0))
  BoundingBox {
    x: box.x + (box.width - width) / 2.0,
    y: box.y + (box.height - height) / 2.0,
    width,
    height,
  }
}

// What's wrong with the opening screen in a window of this size. More is asked of the touch screens
// that README.md promises.
fn faults_at(tab: BrowserTab, width: Int, height: Int, is_promised: Bool = false) -> List<Text> {
  tab.resize(width, height)
  var checks = hiding_checks(tab)
  if is_promised { checks.append(reaching_checks(tab, width, height)) }
  checks.filter(check => check.1).map(check => "{width} by {height}: {check.0}")
}

fn hiding_checks(tab: BrowserTab) -> List<(Text, Bool)> {
  (panel, bays) = (tab.bounding_box(css(".welcome")), tab.bounding_boxes(css(".cushion")))
  advice = tab.bounding_boxes(css(".coach > *"))
  needed = tab.bounding_boxes(css(".dropped")) + advice
  [
    ("the tray or the advice is cut off", needed.any(box => box.x < 0.0 or box.y < 0.0)),
    ("the tray or the advice is covered", needed.any(box => box.overlaps(panel))),
    ("the advice is on a bay", advice.any(words => bays.any(bay => bay.overlaps(words)))),
  ]
}

fn reaching_checks(tab: BrowserTab, width: Int, height: Int) -> List<(Text, Bool)> {
  (beads, others) = (tab.bounding_boxes(css(".waiting")), covers(tab))
  buttons = tab.bounding_boxes(css(".welcome button"))
  choices = tab.bounding_boxes(css(".welcome button, #best"))
  words = tab.bounding_boxes(css("header, .coach > *"))
  [
    ("a bead is out of view", beads.any(bead => not is_in_window(bead, width, height))),
    ("a bead is covered", beads.any(bead => others.any(other => other.overlaps(bead)))),
    ("the front bead is crowded", buttons.any(button => button.overlaps(with_fingertip(beads[0])))),
    ("a choice is out of view", choices.any(choice => not is_in_window(choice, width, height))),
    ("a choice covers words", choices.any(choice => words.any(other => other.overlaps(choice)))),
    ("a button is small", buttons.any(button => button.width < 44.0 or button.height < 36.0)),
    ("the page scrolls sideways", tab.overflows_horizontally(css("html"))),
  ]
}

test "in every window that's promised, the beads and the choices are in full view and in reach" {
  set_time_limit(240s)
  tab = open_phone(each(0, 1235))
  for height in [320, 340, 390, 450, 490, 520, 553, 640, 664, 800, 1180] {
    for width in [320, 360, 390, 417, 450, 515, 568, 600, 620, 667, 768, 770, 844, 1024, 1440] {
      if width < 667 and height < 520 { continue }
      expect faults_at(tab, width, height, is_promised: true) == []
    }
  }
}

test "on a phone that's held sideways, nothing hides the tray or the opening advice" {
  expect faults_at(open_tab("/"), 568, 300) == []
}

test "nothing hides the tray or the opening advice in a window of any shape" {
  set_time_limit(120s)
  tab = open_tab("/")
  tab.store(:local, "best-scores", `{"by_pace":{"gentle":1200}}`)
  for width in [360, 480, 568, 667, 760, 844, 1024, 1440] {
    for height in [300, 340, 390, 450, 520, 650, 900] { expect faults_at(tab, width, height) == [] }
  }
}
