import test_tabs { BoundingBox, BrowserTab, css, open_blank_tab }
import ./reading { place_of, tray }

with test_tabs

fn open_phone(best_score: Int) -> BrowserTab {
  tab = open_blank_tab()
  tab.add_touch_screen()
  tab.store(:local, "best-scores", `{"by_pace":{"gentle":` + "{best_score}" + "}}")
  tab.visit("/")
  tab
}

// What the opening screen draws over the board, or beside it.
fn covers(tab: BrowserTab) -> List<BoundingBox> {
  tab.bounding_boxes(css("header, .welcome, .coach > *"))
}

test "on a phone the hopper is clear, a pace can be tapped, and a finger drags the front bead" {
  set_time_limit(120s)
  (width, height) = each((320, 520), (375, 553), (360, 640), (390, 664), (844, 340))
  tab = open_phone(each(0, 1235))
  tab.resize(width, height)
  others = covers(tab)
  for bead in tab.bounding_boxes(css(".waiting")) {
    expect not others.any(other => other.overlaps(bead))
  }

  for pace in ["Brisk", "Gentle"] {
    tab.tap(pace)
    expect tab.texts(css("[aria-pressed='true']")) == [pace]
  }

  (front, bay) = (tab.bounding_box(css(".front")), place_of(tab, ".bay.ember"))
  tab.finger_down(css(".front"), front.width / 2.0, front.height / 2.0)
  tab.finger_move(css(".board"), bay.x + 165.0, bay.y + 75.0)
  tab.finger_up()
  expect tray(tab).size == 1 and tab.count(css(".ember .gold.locked")) == 2
}
