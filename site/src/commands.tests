import test_tabs { css, open_tab, wait }
import ./page_helpers { hold, line_of_guide, text_of }

with test_tabs

test "Space sends one tourist to the back, however long it's held" {
  tab = open_tab("/")
  tab.key_down("space")
  tab.key_repeat("space")
  tab.key_up("space")
  expect line_of_guide(tab) == ["You", "Kofi", "Priya", "Mabel", "Walt", "Otto"]
}

test "the button names who will go, and Space after a click sends just one more" {
  tab = open_tab("/")
  tab.click("Send Otto to the back")
  tab.press("space")
  expect line_of_guide(tab) == ["You", "Priya", "Mabel", "Walt", "Otto", "Kofi"]
  tab.press_in("Send Priya to the back", "space")
  expect line_of_guide(tab) == ["You", "Mabel", "Walt", "Otto", "Kofi", "Priya"]
}

test "reordering the line changes the forecast, and the trail leads to the right shop" {
  tab = open_tab("/")
  hold(tab, "right", 1s)
  expect text_of(tab, ".cut.wanders .name") == "Mabel"
  expect (tab.attribute(css(".wanders polyline"), "points") else "").ends_with(" 220.0,106.0")
  tab.press("space")
  expect text_of(tab, ".cut .name") == "Walt" and tab.count(css(".wanders")) == 0
  expect text_of(tab, ".advice") == "This door will cut the line, but they'll all come through."
  trail = tab.attribute(css(".cut-mark polyline"), "points") else ""
  expect trail.ends_with(" 540.0,300.0 780.0,106.0")
}

test "there's no room to reorder the line inside a door" {
  tab = open_tab("/")
  hold(tab, "right", 2200ms)
  wait(1s)
  expect tab.is_disabled("Send someone to the back")
  tab.press("space")
  expect line_of_guide(tab) == ["You", "Otto", "Kofi", "Priya"]
}
