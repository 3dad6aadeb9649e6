import test_tabs { css, open_tab }

with test_tabs

test "each number key flicks onto the slide that shows it" {
  number = each(1, 2, 5, 7, 9)
  tab = open_tab("/")
  tab.press("{number}")
  expect tab.attribute("Slide {number}'s upper handle", "aria-disabled") == "true"
  expect tab.count(css(".locked")) == 2
}

test "a key that's held flicks once" {
  key = each("3", "enter", "space")
  tab = open_tab("/")
  tab.focus("Flick onto slide 3")
  tab.key_down(key)
  tab.key_repeat(key)
  expect tab.count(css(".rider")) == 1
}
